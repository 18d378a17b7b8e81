// How adding to a Tally, and rounding it, change a total that's weighted by its keys.
part of weights

// True if each weight is its key's product rounded down, though some keys may be left out.
pub spec fn is_rounded_from<K: Key>(
  weights: [MapEntry<K, Weight>],
  products: [MapEntry<K, Nat>],
  whole: Int,
) -> Bool {
  weight = weights.last() else return true
  product = products.last() else return false
  earlier = products[..products.size - 1]
  is_rounded_from(weights, earlier, whole)
    or (identical(weight.key, product.key)
      and whole * weight.value.value() <= product.value.value()
      and is_rounded_from(weights[..weights.size - 1], earlier, whole))
}

// Adds up what each key is worth, times its weight.
pub spec fn total<K: Key>(entries: [MapEntry<K, Nat>], worth: fn(K) -> Int) -> Int {
  entries.sum(entry => entry.value.value() * worth(entry.key))
}

pub proof fn rounding_adds_nothing<K: Key>(
  weights: [MapEntry<K, Weight>],
  products: [MapEntry<K, Nat>],
  whole: Int,
  worth: fn(K) -> Int,
) {
  require is_rounded_from(weights, products, whole)
  require every entry in products { worth(entry.key) >= 0 }
  claim whole * total(weights, worth) <= total(products, worth)

  if products.size > 0 {
    earlier = products[..products.size - 1]
    if is_rounded_from(weights, earlier, whole) {
      rounding_adds_nothing(weights, earlier, whole, worth)
    } else {
      rounding_adds_nothing(weights[..weights.size - 1], earlier, whole, worth)
    }
  }
}

pub proof fn total_at_most<K: Key>(
  entries: [MapEntry<K, Nat>],
  worth: fn(K) -> Int,
  factor: Int,
  limit: fn(K) -> Int,
) {
  require every entry in entries { worth(entry.key) <= factor * limit(entry.key) }
  claim total(entries, worth) <= factor * total(entries, limit)

  if entries.size > 0 {
    total_at_most(entries[..entries.size - 1], worth, factor, limit)
  }
}

// True if one key's number has grown by an amount, and the others are as they were.
pub spec fn is_added_to<K: Key>(
  after: [MapEntry<K, Nat>],
  before: [MapEntry<K, Nat>],
  key: K,
  amount: Int,
) -> Bool {
  opaque

  map_get(after, key) is some(sum)
    and identical(after, map_with_entry(before, key, sum))
    and sum.value() == amount + if map_get(before, key) is some(was) { was.value() } else { 0 }
}

pub proof fn total_after_adding<K: Key>(
  after: [MapEntry<K, Nat>],
  before: [MapEntry<K, Nat>],
  key: K,
  amount: Int,
  worth: fn(K) -> Int,
) {
  require is_added_to(after, before, key, amount)
  claim total(after, worth) == total(before, worth) + amount * worth(key)

  if map_get(after, key) is some(sum) {
    map_sum_with(before, key, sum, entry => entry.value.value() * worth(entry.key))
  }
}

// What's rounded down from an amount times a percentage's weight is at most that percentage of it.
pub proof fn share_of(share: Int, amount: Int, weight: Int, millionths: Int, whole: Int) {
  require whole > 0, whole * share <= amount * weight, 1_000_000 * weight == millionths * whole
  claim 1_000_000 * share <= millionths * amount
}
