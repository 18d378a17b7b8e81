// Arithmetic on chances, to a chosen number of decimal places.
//
// Everything here rounds down, so a weight is never more than the exact chance. With enough places,
// nothing is rounded at all, since the odds that are entered are decimals too.
import big { Nat }
import ./odds { Percent }

// A chance, as a share of its Scale's `whole`.
pub type Weight = Nat

// The chance of each value of K. One that rounds down to nothing is left out, which is what keeps
// a long list quick to work out.
pub type Weights<K> = Map<K, Weight>

// It takes six places to hold a Percent.
pub type Places = Size where it >= 6

pub type Scale { pub readonly whole: Weight, percent_unit: Weight }

pub fn Scale.new(places: Places) -> Scale {
  ten = Nat.from_u64(10)
  Scale { whole: ten.pow(places), percent_unit: ten.pow(places - 6) }
}

pub fn Scale.weight(self, percent: Percent) -> Weight {
  @percent_unit.mul(Nat.from_u64(u64(percent.units)))
}

// Returns the chance that two independent things both happen.
pub fn Scale.both(self, a: Weight, b: Weight) -> Weight { @round_down(a.mul(b)) }

fn Scale.round_down(self, product: Nat) -> Weight {
  product.div_rem(@whole)?.quotient else panic("a power of ten isn't zero")
}

// Adds up the ways to reach each value of K, and rounds each sum only once.
pub type Tally<K: Key> { products: Map<K, Nat> }

pub fn Tally.new<K: Key>() -> Tally<K> { Tally { products: Map() } }

// Counts a way to reach `key` that needs two independent things to happen.
pub fn Tally.add<K: Key + Copy>(edit self, key: K, a: Weight, b: Weight) {
  from key

  edit sum = @products.get_or_insert(key, Nat.zero())
  sum = sum.add(a.mul(b))
}

pub fn Tally.weights<K: Key + Copy>(self, scale: Scale) -> Weights<K> {
  var weights = Map<K, Weight>()
  for key, product in @products {
    weight = scale.round_down(product)
    if not weight.is_zero() { weights[key] = weight }
  }

  weights
}
