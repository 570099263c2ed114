const monday = Moment.from_seconds(1_799_020_800)
const sample = Card { id: 7, difficulty: 5, strength: 24h, last_review: monday, answer_time: 6s }

test "a card's recall follows the curve" {
  expect sample.recall(monday - 1h) == 65_536 and sample.recall(monday + 59s) == 65_536
  expect sample.recall(monday + 24h) == 58_982
  expect sample.recall(monday + 24h * 9) == 32_768
}

test "times are rounded down to a minute, and answering times up to a millisecond" {
  card = Card { ..sample, strength: 24h + 59s, last_review: monday + 59s, answer_time: 6s - 999us }
  expect to_card(card.prompt(), to_memory(card)) == sample
}

test "numbers at their limits are accepted" {
  card = Card {
    id: each(Int.min_value(), Int.max_value()),
    difficulty: each(1, 10),
    strength: each(1m, 24h * 36_525),
    last_review: Moment.epoch() + each(0s, 1m * memory.last_minute),
    answer_time: each(1ms, 1h),
  }

  expect to_card(card.prompt(), to_memory(card)) == card
}

test "a difficulty that's out of range is refused" {
  difficulty = each(-1, 0, 11, 257)
  expect to_memory(Card { ..sample, difficulty }) fails :bad_difficulty(_)
}

test "a strength that's out of range is refused" {
  strength = each(-24h, 0s, 59s, 24h * 36_525 + 1m)
  expect to_memory(Card { ..sample, strength }) fails :bad_strength(_)
}

test "an answering time that's out of range is refused" {
  answer_time = each(-1us, 0s, 1h + 1us)
  expect to_memory(Card { ..sample, answer_time }) fails :bad_answer_time(_)
}

test "a time that's out of range is refused" {
  time = Moment.epoch() + each(-1us, 1m * (1 << 30))
  expect to_memory(Card { ..sample, last_review: time }) fails :bad_time(_)
  expect sample.recall(time) fails :bad_time(_)
}
