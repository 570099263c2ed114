// The unseen cards, in the order that they were added.

must only panic explicitly

import ./card { Prompt, UnseenCard, Waiting, replaced, to_unseen, without }

// A card that leaves only empties its slot, so that those behind it needn't move.
pub type Line { pub readonly slots: List<Waiting?>, places: Map<Prompt, Size> }
  claim every prompt, at in @places {
    at < @slots.size and @slots[at] is some(card) and card.prompt == prompt
  }
  claim every at, slot in @slots {
    if slot is some(card) { @places.get(card.prompt) == at }
  }
  claim @places.size == cards_in(@slots).size

pub fn Line.new() -> Line {
  claim result.size() == 0 and result.cards().is_empty()

  Line { slots: [], places: Map() }
}

pub fn Line.size(self) -> Size { @places.size }

pub spec fn Line.get(self, prompt: Prompt) -> Waiting? { try @slots.get(try @places.get(prompt)) }

pub fn Line.cards(self) -> List<UnseenCard> {
  claim result == cards_in(@slots)
  claim every card in result { @get(card.prompt()).map(to_unseen) == card }
  claim every prompt: Prompt {
    if @get(prompt) is some(card) {
      result.has(to_unseen(card))
    } else {
      without(result, prompt) == result
    }
  }

  @slots.filter_map(slot => slot.map(to_unseen))
}

pub spec fn cards_in(slots: [Waiting?]) -> [UnseenCard] {
  slots.filter_map(slot => slot.map(to_unseen))
}

// Adds a card at the back, or replaces the one that has its prompt.
pub fn Line.put(edit self, card: Waiting) {
  spec is_new = (old self).get(card.prompt) is none

  claim @get(card.prompt) == card and @size() == old @size() + Int(is_new)
  claim every other: Prompt { other == card.prompt or @get(other) == (old self).get(other) }
  claim cards_in(@slots)
    == if is_new {
      cards_in(old @slots) + [to_unseen(card)]
    } else {
      replaced(cards_in(old @slots), to_unseen(card))
    }

  if @places.get(card.prompt) is some(at) {
    @slots[at] = card
    proof changing_a_slot(old @slots, @slots, card.prompt, card)
  } else {
    @places[card.prompt] = @slots.size
    @slots.push(card)
  }
}

pub fn Line.remove(edit self, prompt: Prompt) -> Waiting? {
  claim result == (old self).get(prompt) and @get(prompt) is none
  claim if result is none { identical(self, old self) } else { @size() == old @size() - 1 }
  claim every other: Prompt { other == prompt or @get(other) == (old self).get(other) }
  claim cards_in(@slots) == without(cards_in(old @slots), prompt)

  at = try @places.swap_remove(prompt)
  card = @slots[at].take()
  proof changing_a_slot(old @slots, @slots, prompt, none)

  // Waiting until most slots are empty costs each removal only a step or two.
  if @slots.size > 2 * @size() { @close_gaps() }
  card
}

fn Line.close_gaps(edit self) {
  claim cards_in(@slots) == cards_in(old @slots) and @size() == old @size()
  claim every prompt: Prompt { @get(prompt) == (old self).get(prompt) }

  var packed = Line.new()
  for at, slot in @slots {
    invariant cards_in(packed.slots) == cards_in(@slots[..at])
    invariant every prompt: Prompt {
      packed.get(prompt)
        == if @places.get(prompt) is some(place) and place < at { @get(prompt) } else { none }
    }

    if slot is some(card) { packed.put(card) }
  }

  self = packed
}

// Refilling or emptying a prompt's slot replaces or removes its card, and moves no other.
proof fn changing_a_slot(before: [Waiting?], after: [Waiting?], prompt: Prompt, now: Waiting?) {
  require after.size == before.size, now is none or now?.prompt == prompt
  require every at, slot in before {
    after[at] == if slot is some(card) and card.prompt == prompt { now } else { slot }
  }

  claim cards_in(after)
    == if now is some(card) {
      replaced(cards_in(before), to_unseen(card))
    } else {
      without(cards_in(before), prompt)
    }

  if before.size > 0 {
    changing_a_slot(before[..before.size - 1], after[..after.size - 1], prompt, now)
  }
}
