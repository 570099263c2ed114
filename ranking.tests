import random

fn by_sorting(scores: [u32], count: Size) -> List<Ranked> {
  all = List.filled_by(scores.size, at => Ranked { at, score: scores[at] })
  copy all
    .filter(item => item.score > 0)
    .sorted_by(item => (-Int(item.score), item.at))
    .first_items(count)
}

test "it agrees with sorting, with few ties or many" (seed: u32, size: u8, count: u8) {
  var rng = random.new(seed)
  limit = each(2, 9, 1 << 32)
  scores = List.filled_by(3 * Int(size), _ => u32(rng.below(limit)))
  expect highest(scores, 1 + Int(count)) == by_sorting(scores, 1 + Int(count))
}

test "it agrees with sorting on scores that rise, fall or stay level" {
  step = each(1, -1, 0)
  scores = List.filled_by(each(31, 32, 33, 1000), at => u32(1000 + step * at))
  count = each(Size(1), 16, 2000)
  expect highest(scores, count) == by_sorting(scores, count)
}
