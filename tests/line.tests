// The line of unseen cards: adding to it, and the ways that a card leaves it.

import flashcast { Answer, Card, Deck, Direction, Prompt, UnseenCard }
import random
import ./decks { deck_of, monday, ten_day, unseen }

test "unseen cards keep their places, and aren't counted as studied" {
  var deck = deck_of([], [unseen(1), unseen(2), unseen(3), unseen(4), unseen(1, 30s)])
  expect deck.remove(Prompt { id: 2 }) and not deck.remove(Prompt { id: 2 })
  expect deck.unseen_cards() == [unseen(1, 30s), unseen(3), unseen(4)]
  expect deck.size() == 0 and deck.get(Prompt { id: 3 }) is none
  expect deck.cards().is_empty() and deck.estimates(monday).recall.is_empty()

  deck.add_unseen(unseen(2))
  expect deck.unseen_cards().map(card => card.id) == [1, 3, 4, 2]
}

test "a studied card can't be added as unseen, but its other direction can" {
  var deck = deck_of([ten_day(1)])
  expect deck.add_unseen(unseen(1)) fails :already_studied(Prompt { id: 1, direction: :forward })
  deck.add_unseen(unseen(1, 20s, :backward))
  expect deck.cards() == [ten_day(1)] and deck.unseen_cards() == [unseen(1, 20s, :backward)]
}

test "putting a card takes it out of the line, unless it's refused" {
  var deck = deck_of([], [unseen(1), unseen(1, 20s, :backward), unseen(2)])
  expect deck.put(Card { ..ten_day(2), strength: 0s }) fails :bad_strength(_)
  deck.put(ten_day(1))
  expect deck.cards() == [ten_day(1)]
  expect deck.unseen_cards() == [unseen(1, 20s, :backward), unseen(2)]
}

test "an unseen card that's out of range is refused, and changes nothing" {
  var deck = deck_of([ten_day(3)], [unseen(1)])
  given = unseen(each(1, 2, 3))
  for time in [-1us, 0s, 1h + 1us] {
    expect deck.add_unseen(UnseenCard { ..given, learning_time: time }) fails :bad_learning_time(
      time
    )
    expect deck.add_unseen(UnseenCard { ..given, answer_time: time }) fails :bad_answer_time(time)
  }

  for difficulty in [0, 11, 257] {
    expect deck.add_unseen(UnseenCard { ..given, difficulty }) fails :bad_difficulty(difficulty)
  }

  expect deck.cards() == [ten_day(3)] and deck.unseen_cards() == [unseen(1)]
}

test "an unseen card's times are rounded up to a millisecond" {
  (given, listed) = each((1h, 1h), (1s + 100us, 1s + 1ms), (1us, 1ms))
  deck = deck_of([], [unseen(1, given), UnseenCard { ..unseen(2), answer_time: given }])
  expect deck.unseen_cards() == [unseen(1, listed), UnseenCard { ..unseen(2), answer_time: listed }]
}

test "a first answer makes a card the last studied one" {
  var deck = deck_of([], [unseen(1), unseen(2), unseen(3), unseen(4), unseen(1, 30s)])
  _ = deck.remove(Prompt { id: 2 })
  third = deck.record(Prompt { id: 3 }, :good, monday + 9h + 30s)
  expect third
    == Card { id: 3, difficulty: 5, strength: 48h, last_review: monday + 9h, answer_time: 5s }

  expect deck.add_unseen(unseen(3)) fails :already_studied(_)
  expect deck.cards() == [third] and deck.unseen_cards() == [unseen(1, 30s), unseen(4)]

  deck.add_unseen(unseen(3, 20s, :backward))
  deck.put(ten_day(1))
  expect deck.cards() == [third, ten_day(1)]
  expect deck.unseen_cards() == [unseen(4), unseen(3, 20s, :backward)]
}

test "a first strength depends on the answer alone" {
  difficulty = each(1, 5, 10)
  time = Moment.epoch() + each(0s, 1m * ((1 << 30) - 1))
  var deck = deck_of([], List.filled_by(4, id => UnseenCard { ..unseen(id), difficulty }))
  for id, answer in Answer.all { _ = deck.record(Prompt { id }, answer, time) }
  expect deck.cards().map(card => card.strength) == [12h, 24h, 48h, 120h]
  expect deck.cards().all(card => card.difficulty == difficulty and card.last_review == time)
}

test "a first answer that's refused leaves its card in its place" {
  var deck = deck_of([], [unseen(1), unseen(2)])
  expect deck.record(Prompt { id: 1 }, :good, Moment.epoch() - 24h) fails :bad_time(_)
  expect deck.record(Prompt { id: 1, direction: :backward }, :good, monday) fails :unknown_card(_)
  expect deck.size() == 0 and deck.unseen_cards() == [unseen(1), unseen(2)]
}

type Action = add | put | remove | record

// A deck, and plain lists of what it should have.
type Model {
  deck: Deck = Deck.new(),
  studied: Map<Prompt, Card> = Map(),
  line: List<UnseenCard> = [],
}

fn Model.act(edit self, action: Action, given: UnseenCard) {
  prompt = given.prompt()
  place = @line.find_where(card => card.prompt() == prompt)
  match action {
    :add => if @studied.has(prompt) {
      expect @deck.add_unseen(given) fails :already_studied(prompt)
    } else {
      @deck.add_unseen(given)
      if place is some(at) { @line[at] = given } else { @line.push(given) }
    }
    :put => {
      @deck.put(ten_day(prompt.id, 6s, prompt.direction))
      @studied[prompt] = ten_day(prompt.id, 6s, prompt.direction)
    }
    :remove => {
      was_studied = @studied.swap_remove(prompt) is not none
      expect @deck.remove(prompt) == (was_studied or place is not none)
    }
    :record => if @studied.has(prompt) or place is not none {
      @studied[prompt] = @deck.record(prompt, :good, monday)
    } else {
      expect @deck.record(prompt, :good, monday) fails :unknown_card(_)
    }
  }

  if action is not :add and place is some(at) { _ = @line.remove(at) }
  expect @deck.unseen_cards() == @line and @deck.cards() == @studied.values()
}

type FewIds = Int where 0 <= it < 4

test "the line behaves like a List" (steps: List<(Action, FewIds, Direction, u8)>) {
  var model = Model {}
  for (action, id, direction, seconds) in steps {
    model.act(action, unseen(id, 1s + 1s * seconds, direction))
  }
}

test "a long line that fills and empties behaves like a List" {
  var model = Model {}, rng = random.new(1)
  for step in 0..2400 {
    is_filling = step % 800 < 200
    action: Action = if is_filling { :add } else { Action.all[rng.below(Action.all.size)] }
    model.act(action, unseen(rng.below(60), 1s + 1ms * step, Direction.all[rng.below(2)]))
  }
}
