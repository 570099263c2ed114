import random
import ./tests/decks { deck_of, due, monday, ten_day }

test "an answer updates one direction of one card" {
  var deck = deck_of([ten_day(1), ten_day(1, 6s, :backward), ten_day(2)])
  updated = deck.record(Prompt { id: 1 }, :good, monday)
  expect updated == Card { ..ten_day(1), strength: 24h * 26, last_review: monday }
  expect deck.cards() == [updated, ten_day(1, 6s, :backward), ten_day(2)]
}

test "a refused call changes nothing" {
  var deck = deck_of([ten_day(1)])
  expect deck.put(Card { ..ten_day(each(1, 2)), difficulty: 0 }) fails :bad_difficulty(0)
  (missing, stale) = (Prompt { id: 1, direction: :backward }, monday - 241h)
  expect deck.record(missing, :good, monday) fails :unknown_card(missing)
  expect deck.record(Prompt { id: 1 }, :good, stale) fails :before_last_review(stale)
  expect deck.record(Prompt { id: 1 }, :good, Moment.epoch() - 1s) fails :bad_time(_)
  expect deck.cards() == [ten_day(1)]
}

test "an answer in the same minute as the last one is accepted" {
  var deck = deck_of([ten_day(1)])
  expect deck.record(Prompt { id: 1 }, :forgot, monday + 10s).strength == 60h
  expect deck.record(Prompt { id: 1 }, :good, monday + 20s).strength == 60h
}

test "an answer that's sent again counts again" {
  var deck = deck_of([ten_day(1)])
  for strength in [60h, 15h, 12h] {
    expect deck.record(Prompt { id: 1 }, :forgot, monday).strength == strength
  }
}

test "answers within one minute count in the order that they're sent" {
  var deck = deck_of([due(1, 6s), due(2, 6s)])
  _ = deck.record(Prompt { id: 1 }, :forgot, monday + 10s)
  expect deck.record(Prompt { id: 1 }, :good, monday + 50s).strength == 18h

  _ = deck.record(Prompt { id: 2 }, :good, monday + 50s)
  expect deck.record(Prompt { id: 2 }, :forgot, monday + 10s).strength == 116h + 20m
  expect deck.record(Prompt { id: 2 }, :good, monday - 1us) fails :before_last_review(_)
}

type FewIds = Int where 0 <= it < 8

type Step =
  | put(FewIds, Direction, u8)
  | remove(FewIds, Direction)
  | record(FewIds, Direction, Answer)

test "a deck behaves like a Map of cards" (steps: List<Step>) {
  var deck = Deck.new(), model = Map<Prompt, Card>()
  for step in steps {
    match step {
      :put(id, direction, hours) => {
        given = Card { ..ten_day(id, 6s, direction), strength: 1h + 1h * hours }
        deck.put(given)
        model[Prompt { id, direction }] = given
      }
      :remove(id, direction) => {
        prompt = Prompt { id, direction }
        expect deck.remove(prompt) == (model.swap_remove(prompt) is not none)
        expect deck.get(prompt) is none
      }
      :record(id, direction, answer) => {
        prompt = Prompt { id, direction }
        if model.has(prompt) {
          model[prompt] = deck.record(prompt, answer, monday)
        } else {
          expect deck.record(prompt, answer, monday) fails :unknown_card(_)
        }
      }
    }

    expect deck.size() == model.size and deck.cards() == model.values()
    for id in 0..8 {
      for direction in Direction.all {
        expect deck.get(Prompt { id, direction }) == model.get(Prompt { id, direction })
      }
    }
  }
}

test "a large deck with scattered ids behaves like a Map of cards" {
  var deck = Deck.new(), model = Map<Prompt, Card>(), rng = random.new(1)
  ids = List.filled_by(1500, _ => rng.below(Int.max_value()) - rng.below(Int.max_value()))
  for step in 0..10_000 {
    given = Card {
      ..ten_day(ids[rng.below(ids.size)], 6s, Direction.all[rng.below(2)]),
      strength: 1h + 1m * step,
    }

    expect deck.get(given.prompt()) == model.get(given.prompt())
    if rng.below(3) == 0 {
      expect deck.remove(given.prompt()) == (model.swap_remove(given.prompt()) is not none)
    } else {
      deck.put(given)
      model[given.prompt()] = given
    }
  }

  expect deck.cards() == model.values()
}

test "the estimates are in the deck's order, and agree with each card's own recall" {
  var deck =
    deck_of([ten_day(1), ten_day(2), Card { ..ten_day(3), strength: 24h, answer_time: 12s }])
  _ = deck.remove(Prompt { id: 1 })
  found = deck.estimates(monday)
  expect found.recall == deck.cards().map(given => u32(given.recall(monday)))
  expect found.recall == [31_043, 58_982] and found.score == [76_925, 97_160]
  expect found == deck.plain_estimates(monday)
  expect deck.estimates(Moment.epoch() - 1s) fails :bad_time(_)
}
