// Compares sessions and forecasts with the plain versions, on decks of many shapes.

import flashcast { Card, Deck, Direction, Pool, Prompt, UnseenCard }
import random
import ./compare { expect_plain_forecast, expect_plain_sessions }
import ./decks { deck_of, monday, ten_day }
import ./scales { any_scale }

// `usual` is like a real learner's. `extreme` has numbers from the smallest to the largest, and
// reviews in the future. `alike` is mostly ties. `weak` has cards whose scores move quickly.
// `stragglers` has a few strong cards that score far below the rest, but fit where no other does.
type Shape = usual | extreme | alike | weak | stragglers

fn any_card(edit rng: random.Rng, shape: Shape, id: Int, direction: Direction) -> Card {
  (strength, age, answer_ms) = match shape {
    :usual => {
      minutes = 1440 + rng.below(1440 << rng.below(10))
      (minutes, 14 * 1440 + rng.below(minutes), 2000 + rng.below(18_001))
    }
    :extreme => (
      any_scale(edit rng, 36_525 * 1440),
      any_scale(edit rng, 50 * 365 * 1440) - any_scale(edit rng, 10_000),
      any_scale(edit rng, 3_600_000),
    )
    :alike => (1440 << rng.below(2), 3 * 1440, 3000 + 4000 * rng.below(2))
    :weak => (any_scale(edit rng, 4000), any_scale(edit rng, 4000) - 1, 500 + rng.below(9000))
    :stragglers => if rng.below(50) == 0 {
      (300 * 1440, 295 * 1440 + rng.below(10 * 1440), 4000 + rng.below(2000))
    } else {
      (3 * 1440, 14 * 1440, 6000 + 1000 * rng.below(5))
    }
  }

  Card {
    id,
    direction,
    difficulty: if shape is :alike { 5 } else { 1 + rng.below(10) },
    strength: 1m * strength,
    last_review: monday - 1m * age,
    answer_time: 1ms * answer_ms,
  }
}

// Some of its cards are replaced or removed, and a card's two directions may be far apart.
fn any_deck(edit rng: random.Rng, shape: Shape, puts: Int) -> Deck {
  var deck = Deck.new()
  for _ in 0..puts {
    id = rng.below(puts) * 1_000_000_007
    deck.put(any_card(edit rng, shape, id, Direction.all[rng.below(2)]))
    if rng.below(10) == 0 {
      _ = deck.remove(ten_day(rng.below(puts) * 1_000_000_007).prompt())
    }
  }

  deck
}

test "generated decks get the plain sessions and forecasts" (seed: u32, shape: Shape, puts: u8) {
  var rng = random.new(seed)
  deck = any_deck(edit rng, shape, puts)
  (days, budget) = (Size(rng.below(14)), 1ms * any_scale(edit rng, 1_000_000))
  expect_plain_sessions(deck, monday, budget)
  expect_plain_forecast(deck, monday, days, budget)
}

test "generated decks get the plain answers at any time" (seed: u32, shape: Shape, puts: u8) {
  var rng = random.new(seed)
  deck = any_deck(edit rng, shape, puts)
  now = monday + 1us * (any_scale(edit rng, 1 << 55) - any_scale(edit rng, 1 << 50))
  budget = 1us * any_scale(edit rng, 1 << 34)
  expect_plain_sessions(deck, now, budget)
  expect_plain_forecast(deck, now, 12, budget)
}

test "large decks get the plain sessions, and the plain forecast for a month" {
  set_time_limit(120s)
  var rng = random.new(1)
  deck = any_deck(edit rng, each(Shape.all), 3000)
  budget = each(5s, 5m, 24h)
  expect_plain_sessions(deck, monday, budget)
  expect_plain_forecast(deck, monday, 30, budget)
}

// A session's last seconds are where it may need a card that isn't on its shortlist.
test "every short budget gets the plain sessions and forecasts" (seed: u32) {
  var rng = random.new(seed)
  deck = any_deck(edit rng, :stragglers, 200)
  for seconds in 3..=12 {
    budget = 1s * seconds - 1ms * rng.below(2)
    expect_plain_sessions(deck, monday, budget)
    expect_plain_forecast(deck, monday, 2, budget)
  }
}

// Only one card fits, and all the others score more. So the shortlist has to grow to a thousand
// times its usual length, and to remember that card whichever run of the deck it was in.
test "a deck whose only card that fits is its worst gets the plain answers" {
  var cards = List.filled_by(2500, id => Card {
    ..ten_day(id),
    strength: 24h * 3,
    last_review: monday - 24h * 14,
    answer_time: 11m + 10ms * id,
  })

  at = each(0, 1250, 2499)
  cards[at] = Card {
    ..ten_day(at),
    strength: 24h * 300,
    last_review: monday - 24h * 301,
    answer_time: 10m,
  }

  deck = deck_of(cards)
  expect deck.forecast(monday, 3, 10m).map(day => day.reviews) == [1, 0, 0]
  expect_plain_sessions(deck, monday, 10m)
  expect_plain_forecast(deck, monday, 3, 10m)
}

// Many of its unseen cards are the other direction of a studied or an unseen one.
fn any_course(edit rng: random.Rng, shape: Shape, puts: Int, adds: Int) -> Deck {
  var deck = any_deck(edit rng, shape, puts)
  for _ in 0..adds {
    like =
      any_card(edit rng, shape, rng.below(puts + adds) * 1_000_000_007, Direction.all[rng.below(2)])
    if rng.below(10) == 0 {
      _ = deck.remove(like.prompt())
    } else if deck.get(like.prompt()) is none {
      deck.add_unseen(UnseenCard {
        id: like.id,
        direction: like.direction,
        difficulty: like.difficulty,
        answer_time: like.answer_time,
        learning_time: if rng.below(2) == 0 { 20s } else { 1ms * any_scale(edit rng, 3_600_000) },
      })
    }
  }

  deck
}

test "decks with unseen cards get the plain answers" (seed: u32, shape: Shape, puts: u8, adds: u8) {
  var rng = random.new(seed)
  deck = any_course(edit rng, shape, puts / 4, adds)
  budget = 1us * any_scale(edit rng, 1 << 20) * (1 + rng.below(4000))
  now = monday + 1us * any_scale(edit rng, 1 << 42)
  limit = any_scale(edit rng, 300) - rng.below(2)
  expect_plain_sessions(deck, now, budget, limit)
  expect_plain_forecast(deck, now, 14, budget, limit)
}

test "any limit on unseen cards gets the plain answers" (seed: u32, shape: Shape, drawn: Int) {
  var rng = random.new(seed)
  deck = any_course(edit rng, shape, 5, 10)
  for limit in [drawn, Int.min_value(), Int.max_value()] {
    expect_plain_sessions(deck, monday, 1h, limit)
    expect_plain_forecast(deck, monday, 3, 1h, limit)
  }
}

// With ten minutes a day, she falls behind and catches up again.
test "a long course gets the plain sessions and forecasts" {
  set_time_limit(120s)
  var rng = random.new(1)
  deck = any_course(edit rng, each(Shape.all), each(0, 300), 600)
  expect_plain_sessions(deck, monday, 10m, 40)
  expect_plain_forecast(deck, monday, 40, 10m, 40)
}

// Half are on either direction of a card that she'd have had anyway. The rest may be on any card,
// or on none.
fn any_stars(edit rng: random.Rng, deck: Deck, budget: Duration, count: Size) -> List<Prompt> {
  usual = deck.plan(monday, budget, unseen_limit: 5).reviews
  List.filled_by(count, _ => {
    id = if usual.size > 0 and rng.below(2) == 0 {
      usual[rng.below(usual.size)].prompt.id
    } else {
      rng.below(2 * deck.size() + 1) * 1_000_000_007
    }

    Prompt { id, direction: Direction.all[rng.below(2)] }
  })
}

test "stars get the plain sessions" (seed: u32, shape: Shape, puts: u8, count: u8) {
  var rng = random.new(seed)
  deck = any_course(edit rng, shape, puts, 20)
  budget = 1us * any_scale(edit rng, 1 << 20) * (1 + rng.below(4000))
  now = monday + 1us * any_scale(edit rng, 1 << 42)
  expect_plain_sessions(deck, now, budget, 5, any_stars(edit rng, deck, budget, count / 4))
}

test "stars in large decks get the plain sessions" {
  var rng = random.new(1)
  deck = any_course(edit rng, each(Shape.all), 3000, 100)
  for budget in [20s, 5m, 20m, 24h] {
    expect_plain_sessions(deck, monday, budget, 5, any_stars(edit rng, deck, budget, 48))
  }
}

// She first catches up, since extra reviews only follow an ordinary session with a first showing.
test "days of practice in a large course get the plain sessions, whose cards she can all answer" {
  set_time_limit(120s)
  var rng = random.new(1), days_with_extras = 0
  var deck = any_course(edit rng, each(Shape.all), 3000, 300)
  for card in deck.cards() {
    if card.last_review + card.strength <= monday + 24h * 3 and rng.below(200) > 0 {
      deck.put(Card { ..card, strength: monday + 24h * 4 - card.last_review })
    }
  }

  for day, budget in [20m, 5m, 2h, 24h] {
    now = monday + 24h * day
    stars = any_stars(edit rng, deck, budget, 4)
    expect_plain_sessions(deck, now, budget, 5, stars)

    ordinary = deck.plan(now, budget, :due_cards, 5, stars).reviews
    reviews = deck.plan(now, budget, :all_cards, 5, stars).reviews
    if ordinary.any(review => review.is_first_showing) and reviews.size > ordinary.size {
      days_with_extras += 1
    }

    for review in reviews { _ = deck.record(review.prompt, :good, now) }
  }

  expect days_with_extras > 0
}
