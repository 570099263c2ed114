// The unseen cards, in the order that they were added.

must only panic explicitly

import ./card { Prompt, Waiting }

// A card that leaves only empties its slot, so that those behind it needn't move.
pub type Line { pub readonly slots: List<Waiting?>, places: Map<Prompt, Size> }

pub fn Line.new() -> Line { Line { slots: [], places: Map() } }

pub fn Line.size(self) -> Size { @places.size }

pub fn Line.cards(self) -> List<Waiting> { @slots.filter_map(slot => slot) }

// Adds a card at the back, or replaces the one that has its prompt.
pub fn Line.put(edit self, card: Waiting) {
  if @places.get(card.prompt) is some(at) {
    @slots[at] = card
  } else {
    @places[card.prompt] = @slots.size
    @slots.push(card)
  }
}

pub fn Line.remove(edit self, prompt: Prompt) -> Waiting? {
  at = try @places.swap_remove(prompt)
  card = @slots[at].take()

  // Waiting until most slots are empty costs each removal only a step or two.
  if @slots.size > 2 * @size() { @close_gaps() }
  card
}

fn Line.close_gaps(edit self) {
  @slots.retain(slot => slot is not none)
  for at, slot in @slots {
    if slot is some(card) { @places[card.prompt] = at }
  }
}
