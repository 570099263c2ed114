import random

fn by_sorting(scores: [u32], floor: u32) -> List<Int> {
  List
    .filled_by(scores.size, at => at)
    .filter(at => scores[at] >= floor)
    .sorted_by(at => (-Int(scores[at]), at))
}

fn expect_best(scores: [u32], answer_ms: [AnswerMs], floor: u32, wanted_ms: Size) {
  var keys = List<u64>(), found = List<u32>()
  is_all = list_best(edit keys, edit found, scores, answer_ms, floor, wanted_ms)
  best = keys.map(key => Int(position_of(key)))
  all = by_sorting(scores, floor)
  expect all.starts_with(best)
  expect if is_all { best == all } else { best.sum(at => Int(answer_ms[at])) >= wanted_ms }
}

test "ranking agrees with sorting, with few ties or many" (seed: u32, size: u8, seconds: u8) {
  var rng = random.new(seed)
  limit = each(2, 9, score_limit)
  scores = List.filled_by(3 * Int(size), _ => u32(rng.below(limit)))
  answer_ms = scores.map(_ => AnswerMs(1 + rng.below(10_000)))
  expect_best(scores, answer_ms, u32(1 + rng.below(limit - 1)), 1 + 1000 * Int(seconds))
}

test "ranking agrees with sorting on scores that rise, fall or stay level" {
  step = each(1, -1, 0)
  scores = List.filled_by(each(31, 32, 33, 63, 64, 65, 1000, 3000), at => u32(3000 + step * at))
  expect_best(scores, scores.map(_ => AnswerMs(3_600_000)), 1, 3_600_000 * each(1, 16, 2000))
}

test "ranking lists few more cards than it needs, even if they all tie" {
  step = each(0, 1, 800)
  scores = List.filled_by(5000, at => u32(1 + step * at))
  var keys = List<u64>(), found = List<u32>()
  _ = list_best(edit keys, edit found, scores, scores.map(_ => AnswerMs(5000)), 1, 1_000_000)
  expect 200 <= keys.size <= 256
}
