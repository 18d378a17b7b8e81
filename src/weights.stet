// Arithmetic on chances, to a chosen number of decimal places.
//
// Everything here rounds down, so a weight is never more than the exact chance. With enough places,
// nothing is rounded at all, since the odds that are entered are decimals too.
part proofs/weights

import big { Nat }
import ./odds { Percent }

// A chance, as a share of its Scale's `whole`.
pub type Weight = Nat

// The chance of each value of K. One that rounds down to nothing is left out, which is what keeps
// a long list quick to work out.
pub type Weights<K> = Map<K, Weight>

// It takes six places to hold a Percent.
pub type Places = Size where it >= 6

pub type Scale {
  pub readonly places: Places,
  pub readonly whole: Weight,
  pub readonly percent_unit: Weight,
}
  claim @whole.value() > 0
  claim @whole.value() == 1_000_000 * @percent_unit.value()

pub fn Scale.new(places: Places) -> Scale {
  ten = Nat.from_u64(10)
  prove big.power(10, 6) == 1_000_000
  Scale { places, whole: ten.pow(places), percent_unit: ten.pow(places - 6) }
}

pub fn Scale.weight(self, percent: Percent) -> Weight {
  // The odds that are entered aren't rounded at all.
  claim result.value() == percent.units * @percent_unit.value()
  claim 1_000_000 * result.value() == percent.units * @whole.value()

  @percent_unit.mul(Nat.from_u64(u64(percent.units)))
}

// Returns the chance that two independent things both happen.
pub fn Scale.both(self, a: Weight, b: Weight) -> Weight {
  claim @whole.value() * result.value() <= a.value() * b.value()

  @round_down(a.mul(b))
}

fn Scale.round_down(self, product: Nat) -> Weight {
  claim result.value() == product.value() / @whole.value()

  product.div_rem(@whole)?.quotient else panic("a power of ten isn't zero")
}

// Adds up the ways to reach each value of K, and rounds each sum only once.
pub type Tally<K: Key> { pub readonly products: Map<K, Nat> }

pub fn Tally.new<K: Key>() -> Tally<K> { Tally { products: Map() } }

// Counts a way to reach `key` that needs two independent things to happen.
pub fn Tally.add<K: Key + Copy>(edit self, key: K, a: Weight, b: Weight) {
  from key
  claim is_added_to(
    @products.entry_list(),
    (old @products).entry_list(),
    key,
    a.value() * b.value(),
  )

  edit sum = @products.get_or_insert(key, Nat.zero())
  sum = sum.add(a.mul(b))
}

pub fn Tally.weights<K: Key + Copy>(self, scale: Scale) -> Weights<K> {
  claim is_rounded_from(result.entry_list(), @products.entry_list(), scale.whole.value())

  var weights = Map<K, Weight>()
  spec var done = 0
  for key, product in @products {
    invariant 0 <= done <= @products.size
    invariant identical(_rest.entry_list(), @products.entry_list()[done..])
    invariant every other, _ in weights { not _rest.has(other) }
    invariant is_rounded_from(
      weights.entry_list(),
      @products.entry_list()[..done],
      scale.whole.value(),
    )

    spec done += 1
    weight = scale.round_down(product)
    if not weight.is_zero() { weights[key] = weight }
  }

  weights
}
