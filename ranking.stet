// Finds the few highest scores in a long list, without sorting it.

must only panic explicitly

import masks

pub data Ranked { at: Size, score: u32 }

const group_size = 32

// The `count` highest scores that aren't 0, with the highest first. Ties keep their order.
//
// It collects whatever beats a cutoff, and raises the cutoff each time that it has twice as many as
// it needs. Soon most groups have nothing that high, and cost one vector comparison.
pub simd fn highest(scores: [u32], count: Size) -> List<Ranked> {
  require count > 0

  claim every item in result { item.at < scores.size }

  var found = List<Ranked>(), cutoff: u32 = 0, start: Size = 0
  while start + group_size <= scores.size {
    var hits = u64(masks.bitmask_x32(k => scores[start + k] > cutoff))
    while hits != 0 {
      at = start + masks.first_set_bit(hits)
      found.push(Ranked { at, score: scores[at] })
      hits = masks.clear_first_set_bit(hits)
    }

    if found.size >= 2 * count {
      keep_highest(edit found, count)
      cutoff = found[count - 1].score
    }

    start += group_size
  }

  for at in start..scores.size {
    if scores[at] > cutoff { found.push(Ranked { at, score: scores[at] }) }
  }

  keep_highest(edit found, count)
  found
}

// The sort is stable, and later finds are pushed after earlier ones, so ties stay in order.
fn keep_highest(edit found: List<Ranked>, count: Size) {
  claim found.size == min(old found.size, count)
  claim every item in found { (old found).has(item) }

  found.sort_by_int(item => -Int(item.score))
  found.truncate(count)
}
