const monday = Moment.from_seconds(1_799_020_800)
const one_day = Card { id: 7, difficulty: 5, strength: 24h, last_review: monday, answer_time: 6s }

test "a card's recall follows the curve" {
  expect one_day.recall(monday - 1h) == 65_536 and one_day.recall(monday + 59s) == 65_536
  expect one_day.recall(monday + 24h) == 58_982
  expect one_day.recall(monday + 24h * 9) == 32_768
}

test "times are rounded down to a minute, and answering times up to a millisecond" {
  card = Card { ..one_day, strength: 24h + 59s, last_review: monday + 59s, answer_time: 6s - 999us }
  expect to_card(card.prompt(), to_memory(card)) == one_day
}

test "numbers at their limits are accepted" {
  card = Card {
    id: each(Int.min_value(), Int.max_value()),
    difficulty: each(1, 10),
    strength: each(1m, 24h * 36_525),
    last_review: Moment.epoch() + each(0s, 1m * memory.last_minute),
    answer_time: each(1ms, 1h),
  }

  expect to_card(card.prompt(), to_memory(card)) == card
}

test "a difficulty that's out of range is refused" {
  difficulty = each(-1, 0, 11, 257)
  expect to_memory(Card { ..one_day, difficulty }) fails :bad_difficulty(difficulty)
}

test "a strength that's out of range is refused" {
  strength = each(-24h, 0s, 59s, 24h * 36_525 + 1m)
  expect to_memory(Card { ..one_day, strength }) fails :bad_strength(strength)
}

test "an answering time that's out of range is refused" {
  answer_time = each(-1us, 0s, 1h + 1us)
  expect to_memory(Card { ..one_day, answer_time }) fails :bad_answer_time(answer_time)
}

test "a time that's out of range is refused" {
  time = Moment.epoch() + each(-1us, 1m * (1 << 30))
  expect to_memory(Card { ..one_day, last_review: time }) fails :bad_time(time)
  expect one_day.recall(time) fails :bad_time(time)
}

test "a problem's message says what was wrong" {
  expect "{Problem.bad_difficulty(0)}" == "a difficulty has to be from 1 to 10, but is 0"
  expect "{Problem.bad_strength(59s)}"
    == "a strength has to be from a minute to 100 years, but is 59s"
  expect "{Problem.bad_answer_time(-1s)}"
    == "an answering time has to be above 0 and at most an hour, but is -1s"
  expect "{Problem.bad_time(Moment.epoch() - 1s)}"
    == "a time has to be from 1970 to early 4011, but is 1969-12-31T23:59:59.000Z"
  expect "{Problem.negative_budget(-1s)}" == "a time budget can't be negative, but is -1s"
  expect "{Problem.unknown_card(one_day.prompt())}"
    == "the deck has no card 7 in the direction forward"
  expect "{Problem.before_last_review(monday)}"
    == "an answer at 2027-01-04T00:00:00.000Z is older than its card's last review"
  expect "{Problem.bad_learning_time(0s)}"
    == "a learning time has to be above 0 and at most an hour, but is 0s"
  expect "{Problem.already_studied(one_day.prompt())}"
    == "card 7 has already been studied in the direction forward"
}
