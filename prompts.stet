// The prompts of a deck, in order. A card's two directions share one entry in a hash table.

must only panic explicitly

import ./card { Prompt }
import ./chains { absent }
import ./pairs { Pair, Pairs, deck_is_full, max_cards }

pub type Prompts { pairs: Pairs, pub readonly pair_numbers: List<u32> }
  where pair_numbers.size <= max_cards
  claim agree(@pairs.entries, @pair_numbers)
  claim every pair in @pairs.entries { pair.positions[0] != pair.positions[1] }

// Each position has the number of its pair, and that pair has the position.
spec fn agree(entries: [Pair], numbers: [u32]) -> Bool {
  (every at, number in numbers {
    number < entries.size
      and (entries[number].positions[0] == at or entries[number].positions[1] == at)
  })
    and every number, pair in entries {
      points_back(numbers, pair.positions[0], number)
        and points_back(numbers, pair.positions[1], number)
    }
}

spec fn points_back(numbers: [u32], at: u32, number: Int) -> Bool {
  at == absent or (at < numbers.size and numbers[at] == number)
}

pub fn Prompts.new() -> Prompts { Prompts { pairs: Pairs.new(), pair_numbers: [] } }

pub fn Prompts.size(self) -> Size { @pair_numbers.size }

pub fn Prompts.pair_count(self) -> Size { @pairs.entries.size }

pub fn Prompts.prompt_at(self, at: Size) -> Prompt {
  require at < @size()

  claim never panics

  pair = @pairs.entry(@pair_numbers[at])
  Prompt { id: pair.id, direction: if pair.positions[0] == at { :forward } else { :backward } }
}

pub fn Prompts.position(self, prompt: Prompt) -> Size? {
  claim if result is some(at) { at < @size() }
  claim every at in 0..@size() { (@prompt_at(at) == prompt) == (result == at) }

  at = @pairs.entry(try @pairs.find(prompt.id)).positions[Int(prompt.direction)]
  if at < @size() { Size(at) } else { none }
}

// The number that a card's studied directions share.
pub fn Prompts.pair_number(self, id: Int) -> u32? {
  claim if result is some(number) { number < @pair_count() }
  claim every at, number in @pair_numbers { (@prompt_at(at).id == id) == (result == number) }

  @pairs.find(id)
}

// Returns the prompt's position, after adding it at the end if it's new.
pub inline fn Prompts.position_or_add(edit self, prompt: Prompt) -> Size {
  claim result < max_cards and result <= old @size() and @size() == max(old @size(), result + 1)
  claim @prompt_at(result) == prompt
  claim every at in 0..old @size() { @prompt_at(at) == (old self).prompt_at(at) }

  end = @pair_numbers.size
  if end >= max_cards { deck_is_full(end) }
  if @pairs.find(prompt.id) is some(number) {
    at = @pairs.entry(number).positions[Int(prompt.direction)]
    prove points_back(@pair_numbers, at, number)
    if at < end { return Size(at) }
    @pairs.set_position(number, prompt.direction, u32(end))
    @pair_numbers.push(number)
  } else {
    number = @pairs.add(prompt.id)
    @pairs.set_position(number, prompt.direction, u32(end))
    @pair_numbers.push(number)
  }

  end
}

// Removes the prompt at a position, and moves the last one into the gap.
pub fn Prompts.swap_remove(edit self, at: Size) {
  require at < @size()

  claim @size() == old @size() - 1
  claim every other in 0..@size() {
    @prompt_at(other) == (old self).prompt_at(if other == at { @size() } else { other })
  }

  last = @size() - 1
  number = @pair_numbers[at]
  (removed, moved) = (@prompt_at(at), @prompt_at(last))
  @pairs.set_position(@pair_numbers[last], moved.direction, u32(at))
  @pairs.set_position(number, removed.direction, absent)
  @pair_numbers.swap_remove(at)
  prove agree(@pairs.entries, @pair_numbers)
  if @pairs.entry(number).positions == [absent; 2] {
    remove_pair(edit @pairs, edit @pair_numbers, number)
  }
}

fn remove_pair(edit pairs: Pairs, edit numbers: [u32], number: u32) {
  require number < pairs.entries.size
  proved require agree(pairs.entries, numbers), numbers.size <= max_cards
  proved require pairs.entries[number].positions == [absent; 2]

  claim agree(pairs.entries, numbers)
  claim every at, before in old numbers {
    pairs.entries[numbers[at]].is_like((old pairs).entries[before])
  }

  claim pairs.entries.size == old pairs.entries.size - 1
  claim every other, pair in pairs.entries {
    pair.is_like((old pairs).entries[if other == number { pairs.entries.size } else { other }])
  }

  pairs.swap_remove(number)
  moved = pairs.entries.get(number) else return
  for at in moved.positions {
    if at < numbers.size { numbers[at] = number }
  }
}

// So there's room for another pair whenever there's room for another prompt.
pub proof fn pairs_are_no_more_than_prompts(prompts: Prompts) {
  claim prompts.pair_count() <= prompts.size()

  pigeonhole_in_range(
    prompts.pairs.entries,
    pair => Int(min(pair.positions[0], pair.positions[1])),
    0,
    prompts.size(),
  )
}

pub proof fn pairs_go_by_id(prompts: Prompts) {
  claim every a, one in prompts.pair_numbers {
    every b, other in prompts.pair_numbers {
      (one == other) == (prompts.prompt_at(a).id == prompts.prompt_at(b).id)
    }
  }
}
