// A study service's morning: learners who are back from a two-week break are served in turn. It
// prints a digest of every answer, for comparing two builds, and logs the time of each kind of
// call.

import flashcast { Answer, Card, Day, Deck, Direction }
import random

const now = Moment.from_seconds(1_799_020_800)
const day = 24 * 60

table Stage {
  put
  estimates
  plan
  record
  forecast
}

type Morning { digest: u64 = 0, spent: [Duration; 5] = [0s; 5] }

fn Morning.note(edit self, n: Int) {
  @digest = (@digest.rotate_left(5) ^ u64.wrap(n)) *% 0x9e37_79b9
}

fn timed<R>(edit morning: Morning, stage: Stage, work: fn() -> R fails flashcast.Problem) -> R {
  start = Clock.monotonic()
  done = work()
  morning.spent[Int(stage)] += Clock.monotonic() - start
  done
}

// Strengths are from a day to 513 days, with most at the weak end. About two in three are due.
fn any_card(edit rng: random.Rng, id: Int, direction: Direction) -> Card {
  strength = day + rng.below(day << rng.below(10))
  Card {
    id,
    direction,
    difficulty: 1 + rng.below(10),
    strength: 1m * strength,
    last_review: now - 1m * (14 * day + rng.below(strength)),
    answer_time: 1ms * (2000 + rng.below(18_001)),
  }
}

// Nine ids in ten have both directions.
fn load_cards(edit rng: random.Rng, count: Size, edit cards: List<Card>) {
  cards.clear()
  while cards.size < count {
    id = rng.below(1 << 62)
    cards.push(any_card(edit rng, id, :forward))
    if cards.size < count and rng.below(10) > 0 { cards.push(any_card(edit rng, id, :backward)) }
  }
}

fn Morning.serve(edit self, cards: [Card], budget: Duration, edit rng: random.Rng) {
  var deck = Deck.new()
  timed(edit self, :put, () => {
    for card in cards { deck.put(card) }
  })

  estimates = timed(edit self, :estimates, () => deck.estimates(now))
  @note(estimates.recall.sum(chance => Int(chance)))
  @note(estimates.score.sum(score => Int(score)))

  session = timed(edit self, :plan, () => deck.plan(now, budget))
  answers = session.reviews.map(_ => Answer.all[rng.below(4)])
  saved = timed(edit self, :record, () => {
    List.filled_by(answers.size, i => deck.record(session.reviews[i].prompt, answers[i], now))
  })

  for card in saved {
    for n in [card.id, Int(card.direction), card.strength / 1m] { @note(n) }
  }

  for ahead in timed(edit self, :forecast, () => deck.forecast(now + 24h, 30, budget)) {
    @note_day(ahead)
  }
}

fn Morning.note_day(edit self, ahead: Day) {
  for n in [
    ahead.remembered,
    ahead.due,
    ahead.due_time.ms(),
    ahead.reviews,
    ahead.review_time.ms(),
  ] {
    @note(n)
  }
}

// With `shuffled`, a card's two directions aren't put one after the other.
fn main() {
  is_shuffled = Env.args() is ["shuffled"]
  var morning = Morning {}, rng = random.new(1), cards = List<Card>()
  for learner in 0..1000 {
    load_cards(
      edit rng,
      if learner % 10 == 9 { 100_000 } else { 2000 + rng.below(28_001) },
      edit cards,
    )
    if is_shuffled { rng.shuffle(edit cards) }
    morning.serve(cards, 1m * (10 + rng.below(51)), edit rng)
  }

  Console.print("digest {morning.digest.hex(16)}")
  for stage in Stage.all { Log.line("{stage}: {morning.spent[Int(stage)].ms()} ms") }

  Log.line("in all: {morning.spent.sum(time => time.ms())} ms")
}
