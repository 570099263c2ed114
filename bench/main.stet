// Times the package on a deck of the given size, which is a million unless an argument says so.

import flashcast { Card, Deck, Direction, Prompt, UnseenCard }
import random
import extra/timing

const now = Moment.from_seconds(1_799_020_800)

// Cards in both directions, of a learner who has just had a two-week break.
fn overdue_cards(count: Size) -> List<Card> {
  var rng = random.new(1)
  List.filled_by(count, n => {
    strength_hours = 24 + rng.below(24 << rng.below(9))
    Card {
      id: n / 2,
      direction: Direction.all[n % 2],
      difficulty: 1 + rng.below(10),
      strength: 1h * strength_hours,
      last_review: now - 24h * 14 - 1h * rng.below(strength_hours),
      answer_time: 1ms * (2000 + rng.below(18_000)),
    }
  })
}

// So many cards in ten have the same score, and none of the others has a higher one.
fn tied_deck(count: Size, in_ten: Int) -> Deck {
  var deck = Deck.new()
  for n, card in overdue_cards(count) {
    alike = Card { ..card, difficulty: 5, strength: 24h * 3, last_review: now - 24h * 14 }
    deck.put(if n % 10 < in_ten { Card { ..alike, answer_time: 2s } } else { alike })
  }

  deck
}

// No card is due for a month, and as many again are unseen.
fn course_deck(count: Size) -> Deck {
  var deck = Deck.new()
  for card in overdue_cards(count) {
    deck.put(Card { ..card, strength: now - card.last_review + 24h * 31 })
  }

  for id in count..2 * count {
    deck.add_unseen(UnseenCard { id, difficulty: 5, answer_time: 5s, learning_time: 20s })
  }

  deck
}

fn main() -> u8 {
  given = if Env.args() is [arg] { arg.to_int() } else { 1_000_000 }
  count = Size.of(given else -1) else {
    Log.line("usage: bench [CARDS]")
    return 2
  }

  var deck = Deck.new()
  for card in overdue_cards(count) { deck.put(card) }

  (all_tied, most_tied) = (tied_deck(count, 10), tied_deck(count, 9))
  course = course_deck(count)
  any_stars = List.filled_by(48, n => Prompt { id: n * count / 96 })

  // These would fill a shortlist that was only made for the time that they leave.
  best_stars = deck.plan(now, 20m).reviews.first_items(48).map(review => review.prompt)

  times = timing.inputs([now, now + 24h])
  report = timing.run(timing.Options { rounds: 10 }, (edit bench) => {
    bench.time("plain estimates", times, time => deck.plain_estimates(time))
    bench.time("SIMD estimates", times, time => deck.estimates(time))
    bench.time("20-minute session", times, time => deck.plan(time, 20m).time)
    bench.time("with 48 stars", times, time => deck.plan(time, 20m, stars: any_stars).time)
    bench.time(
      "2 minutes, mostly stars",
      times,
      time => deck.plan(time, 2m, stars: best_stars).time,
    )
    bench.time("unlimited session", times, time => deck.plan(time, 24h * 36_525).time)
    bench.time("30-day forecast", times, time => deck.forecast(time, 30, 20m))
    bench.time("all tied: session", times, time => all_tied.plan(time, 20m).time)
    bench.time("all tied: forecast", times, time => all_tied.forecast(time, 30, 20m))
    bench.time("90% tied: session", times, time => most_tied.plan(time, 20m).time)
    bench.time("90% tied: forecast", times, time => most_tied.forecast(time, 30, 20m))
    bench.time("course: session", times, time => course.plan(time, 20m, :due_cards, 15).time)
    bench.time("course: practice", times, time => course.plan(time, 20m, :all_cards, 15).time)
    bench.time("course: practice, limit 0", times, time => course.plan(time, 20m, :all_cards).time)
    bench.time("course: forecast", times, time => course.forecast(time, 30, 20m, 15))
  })

  Console.print("{count.with_commas()} cards")
  Console.print(report.text())
  0
}
