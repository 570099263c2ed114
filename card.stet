// Cards as an app gives them, and their conversion to and from the fixed-point model.

must not panic

import ./memory {
  Answer, AnswerMs, Chance, Difficulty, Memory, Minute, Strength, last_minute, max_answer_ms,
  max_strength,
}

pub type Direction = forward | backward

// One direction of one card. The id is the app's own, and both directions share it.
pub data Prompt { id: Int, direction: Direction = :forward }

// What's known about one direction of a card. Its times are rounded down to a minute, apart from
// `answer_time`, which is rounded up to a millisecond so that a session can't run over.
pub data Card {
  id: Int,
  direction: Direction = :forward,
  difficulty: Int,     // From 1, the easiest, to 10.
  strength: Duration,  // How long recall takes to fall to 90%.
  last_review: Moment,
  answer_time: Duration,
}

// One direction of a card that has never been shown. Its times are rounded up to a millisecond.
pub data UnseenCard {
  id: Int,
  direction: Direction = :forward,
  difficulty: Int,
  answer_time: Duration,
  learning_time: Duration,  // How long its first showing takes.
}

// An unseen card as the deck keeps it.
pub data Waiting {
  prompt: Prompt,
  difficulty: Difficulty,
  answer_ms: AnswerMs,
  learning_ms: AnswerMs,
}

pub type Problem =
  | bad_difficulty(Int)
  | bad_strength(Duration)
  | bad_answer_time(Duration)
  | bad_time(Moment)
  | negative_budget(Duration)
  | unknown_card(Prompt)
  | before_last_review(Moment)
  | bad_learning_time(Duration)
  | already_studied(Prompt)

Problem is Shown {
  fn text(self) -> Text {
    match self {
      :bad_difficulty(given) => "a difficulty has to be from 1 to 10, but is {given}"
      :bad_strength(given) => "a strength has to be from a minute to 100 years, but is {given}"
      :bad_answer_time(given) =>
        "an answering time has to be above 0 and at most an hour, but is {given}"
      :bad_time(given) => "a time has to be from 1970 to early 4011, but is {given}"
      :negative_budget(given) => "a time budget can't be negative, but is {given}"
      :unknown_card(prompt) =>
        "the deck has no card {prompt.id} in the direction {prompt.direction}"
      :before_last_review(given) => "an answer at {given} is older than its card's last review"
      :bad_learning_time(given) =>
        "a learning time has to be above 0 and at most an hour, but is {given}"
      :already_studied(prompt) =>
        "card {prompt.id} has already been studied in the direction {prompt.direction}"
    }
  }
}

const micros_per_ms = 1000
const micros_per_minute = 60_000_000

pub fn Card.prompt(self) -> Prompt { Prompt { id: @id, direction: @direction } }

pub fn UnseenCard.prompt(self) -> Prompt { Prompt { id: @id, direction: @direction } }

// The chance of recalling the card at a time, if it isn't reviewed before then.
pub fn Card.recall(self, now: Moment) -> Chance fails Problem {
  to_memory(self).recall(to_minute(now))
}

// These give README.md's limits and rounding in its own units, apart from the code's constants.
pub spec fn is_in_range(time: Moment) -> Bool { 0s <= time - Moment.epoch() < 1m * (1 << 30) }

pub spec fn Card.is_due(self, now: Moment) -> Bool { @last_review + @strength <= now }

pub spec fn Card.is_valid(self) -> Bool {
  1 <= @difficulty <= 10
    and 1m <= @strength < 24h * 36_525 + 1m
    and 0s < @answer_time <= 1h
    and is_in_range(@last_review)
}

pub spec fn Card.is_rounded_from(self, given: Card) -> Bool {
  @prompt() == given.prompt()
    and @difficulty == given.difficulty
    and 0s <= given.strength - @strength < 1m
    and 0s <= given.last_review - @last_review < 1m
    and 0s <= @answer_time - given.answer_time < 1ms
}

pub spec fn UnseenCard.is_valid(self) -> Bool {
  1 <= @difficulty <= 10 and 0s < @answer_time <= 1h and 0s < @learning_time <= 1h
}

pub spec fn UnseenCard.is_rounded_from(self, given: UnseenCard) -> Bool {
  @prompt() == given.prompt()
    and @difficulty == given.difficulty
    and 0s <= @answer_time - given.answer_time < 1ms
    and 0s <= @learning_time - given.learning_time < 1ms
}

pub spec fn Card.is_first_answer_to(
  self,
  unseen: UnseenCard,
  answer: Answer,
  time: Moment,
) -> Bool {
  strength = match answer {
    :forgot => 12h
    :hard => 24h
    :good => 48h
    :easy => 120h
  }

  @prompt() == unseen.prompt()
    and @difficulty == unseen.difficulty
    and @answer_time == unseen.answer_time
    and @strength == strength
    and 0s <= time - @last_review < 1m
}

// The others keep their order.
pub spec fn without(line: [UnseenCard], prompt: Prompt) -> [UnseenCard] {
  line.filter(other => other.prompt() != prompt)
}

pub spec fn replaced(line: [UnseenCard], card: UnseenCard) -> [UnseenCard] {
  line.map(other => if other.prompt() == card.prompt() { card } else { other })
}

// These test a number's range before they divide it, since an unsigned division is much quicker.
pub fn to_minute(time: Moment) -> Minute {
  micros = time.micros()
  if not 0 <= micros < (last_minute + 1) * micros_per_minute { fail Problem.bad_time(time) }
  Minute(micros / micros_per_minute)
}

inline fn to_answer_ms(time: Duration) -> AnswerMs? {
  micros = time.micros()
  if not 0 < micros <= max_answer_ms * micros_per_ms { return none }
  AnswerMs((micros + (micros_per_ms - 1)) / micros_per_ms)
}

pub fn to_memory(card: Card) -> Memory {
  claim succeeds == card.is_valid()
  claim if succeeds { to_card(card.prompt(), result).is_rounded_from(card) }

  strength = card.strength.micros()
  if not 1 <= card.difficulty <= 10 { fail Problem.bad_difficulty(card.difficulty) }
  if not micros_per_minute <= strength < (max_strength + 1) * micros_per_minute {
    fail Problem.bad_strength(card.strength)
  }

  answer_ms = to_answer_ms(card.answer_time) else fail Problem.bad_answer_time(card.answer_time)
  Memory {
    difficulty: Difficulty(card.difficulty),
    strength: Strength(strength / micros_per_minute),
    last_review: to_minute(card.last_review),
    answer_ms,
  }
}

pub fn to_card(prompt: Prompt, memory: Memory) -> Card {
  Card {
    id: prompt.id,
    direction: prompt.direction,
    difficulty: memory.difficulty,
    strength: 1m * memory.strength,
    last_review: Moment.epoch() + 1m * memory.last_review,
    answer_time: memory.answer_time(),
  }
}

pub fn to_waiting(card: UnseenCard) -> Waiting {
  claim succeeds == card.is_valid()
  claim if succeeds { to_unseen(result).is_rounded_from(card) }

  if not 1 <= card.difficulty <= 10 { fail Problem.bad_difficulty(card.difficulty) }
  answer_ms = to_answer_ms(card.answer_time) else fail Problem.bad_answer_time(card.answer_time)
  learning_ms =
    to_answer_ms(card.learning_time) else fail Problem.bad_learning_time(card.learning_time)
  Waiting { prompt: card.prompt(), difficulty: Difficulty(card.difficulty), answer_ms, learning_ms }
}

pub fn to_unseen(card: Waiting) -> UnseenCard {
  UnseenCard {
    id: card.prompt.id,
    direction: card.prompt.direction,
    difficulty: card.difficulty,
    answer_time: 1ms * card.answer_ms,
    learning_time: 1ms * card.learning_ms,
  }
}

pub fn Waiting.answered(self, answer: Answer, now: Minute) -> Memory {
  Memory {
    difficulty: @difficulty,
    strength: memory.first_strength(answer),
    last_review: now,
    answer_ms: @answer_ms,
  }
}

pub proof fn recall_never_rises(card: Card, earlier: Moment, later: Moment) {
  require earlier <= later

  claim if card.recall(earlier) returns before and card.recall(later) returns after {
    after <= before
  }

  if card.is_valid() and is_in_range(earlier) and is_in_range(later) {
    memory.recall_never_rises(to_memory(card), to_minute(earlier), to_minute(later))
  }
}

// An app can save a card that it was given and load it again, and nothing drifts.
pub proof fn cards_read_back(prompt: Prompt, state: Memory) {
  claim to_memory(to_card(prompt, state)) == state
}

pub proof fn unseen_cards_read_back(card: Waiting) { claim to_waiting(to_unseen(card)) == card }
