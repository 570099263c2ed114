// Why sorting the keys puts their cards in order.

part of ranking

spec fn is_key(key: u64, scores: [u32]) -> Bool {
  position_of(key) < scores.size
    and key == (u32.max_value() - scores[position_of(key)]) * (1 << 32) + position_of(key)
}

proof fn sorting_ranks(unsorted: [u64], keys: [u64], found: [u32], scores: [u32], floor: u32) {
  require are_top(found, scores, floor), unsorted.size == found.size
  require every k, key in unsorted { is_key(key, scores) and position_of(key) == found[k] }
  require is_permutation(keys, unsorted), every i in 1..keys.size { keys[i - 1] <= keys[i] }

  claim are_best(keys, scores, floor)

  prove every key in keys { is_key(key, scores) and found.has(position_of(key)) }
  prove every k in 0..found.size {
    any i in 0..keys.size { position_of(keys[i]) == found[k] }
  }

  prove every j in 0..keys.size {
    every i in j..keys.size {
      not ranks_before(scores, position_of(keys[i]), position_of(keys[j]))
    }
  }
}
