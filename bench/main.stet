// Times the package on a deck of the given size, which is a million unless an argument says so.

import flashcast { Card, Deck, Direction, Prompt }
import random
import extra/timing

const now = Moment.from_seconds(1_799_020_800)

// Cards in both directions, of a learner who has just had a two-week break.
fn overdue_cards(count: Size) -> List<Card> {
  var rng = random.new(1)
  List.filled_by(count, n => {
    strength_hours = 24 + rng.below(24 << rng.below(9))
    Card {
      id: n / 2,
      direction: Direction.all[n % 2],
      difficulty: 1 + rng.below(10),
      strength: 1h * strength_hours,
      last_review: now - 24h * 14 - 1h * rng.below(strength_hours),
      answer_time: 1ms * (2000 + rng.below(18_000)),
    }
  })
}

fn main() -> u8 {
  given = if Env.args() is [arg] { arg.to_int() } else { 1_000_000 }
  count = Size.of(given else -1) else {
    Log.line("usage: bench [CARDS]")
    return 2
  }

  var deck = Deck.new()
  for card in overdue_cards(count) { deck.put(card) }

  any_stars = List.filled_by(48, n => Prompt { id: n * count / 96 })

  // These would fill a shortlist that was only made for the time that they leave.
  best_stars = deck.plan(now, 20m).reviews.first_items(48).map(review => review.prompt)

  times = timing.inputs([now, now + 24h])
  report = timing.run(timing.Options { rounds: 10 }, (edit bench) => {
    bench.time("plain estimates", times, time => deck.plain_estimates(time))
    bench.time("SIMD estimates", times, time => deck.estimates(time))
    bench.time("20-minute session", times, time => deck.plan(time, 20m).time)
    bench.time("with 48 stars", times, time => deck.plan(time, 20m, stars: any_stars).time)
    bench.time(
      "2 minutes, mostly stars",
      times,
      time => deck.plan(time, 2m, stars: best_stars).time,
    )
    bench.time("unlimited session", times, time => deck.plan(time, 24h * 36_525).time)
    bench.time("30-day forecast", times, time => deck.forecast(time, 30, 20m))
  })

  Console.print("{count.with_commas()} cards")
  Console.print(report.text())
  0
}
