// The prompts of a deck, in order. A card's two directions share one entry in a hash table.

must only panic explicitly

import ./card { Prompt }
import ./chains { absent }
import ./pairs { Pairs }

// Each position has the number of its pair, and that pair has the position.
pub type Prompts { pairs: Pairs, pub readonly pair_numbers: List<u32> }

pub fn Prompts.new() -> Prompts { Prompts { pairs: Pairs.new(), pair_numbers: [] } }

pub fn Prompts.size(self) -> Size { @pair_numbers.size }

pub fn Prompts.pair_count(self) -> Size { @pairs.entries.size }

pub fn Prompts.prompt_at(self, at: Size) -> Prompt {
  require at < @size()

  pair = @pairs.entry(@pair_numbers[at])
  Prompt { id: pair.id, direction: if pair.positions[0] == at { :forward } else { :backward } }
}

pub fn Prompts.position(self, prompt: Prompt) -> Size? {
  claim if result is some(at) { at < @size() }

  at = @pairs.entry(try @pairs.find(prompt.id)).positions[Int(prompt.direction)]
  if at < @size() { Size(at) } else { none }
}

// Returns the prompt's position, after adding it at the end if it's new.
pub inline fn Prompts.position_or_add(edit self, prompt: Prompt) -> Size {
  claim result < absent and result <= old @size() and @size() == max(old @size(), result + 1)

  end = @pair_numbers.size
  if end >= absent { panic("a deck has fewer than 2^32 cards") }
  if @pairs.find(prompt.id) is some(number) {
    at = @pairs.entry(number).positions[Int(prompt.direction)]
    if at < end { return Size(at) }
    @pairs.set_position(number, prompt.direction, u32(end))
    @pair_numbers.push(number)
  } else {
    number = @pairs.add(prompt.id)
    @pairs.set_position(number, prompt.direction, u32(end))
    @pair_numbers.push(number)
  }

  end
}

// Removes the prompt at a position, and moves the last one into the gap.
pub fn Prompts.swap_remove(edit self, at: Size) {
  require at < @size()

  claim @size() == old @size() - 1

  last = @size() - 1
  number = @pair_numbers[at]
  @move(at, to: absent)
  if at < last {
    @move(last, to: u32.of(at) else panic("a position fits in 32 bits"))
  }

  @pair_numbers.swap_remove(at)
  if @pairs.entry(number).positions == [absent; 2] { @remove_pair(number) }
}

fn Prompts.move(edit self, from: Size, to: u32) {
  require from < @size()

  @pairs.set_position(@pair_numbers[from], @prompt_at(from).direction, to)
}

fn Prompts.remove_pair(edit self, number: u32) {
  require number < @pairs.entries.size

  claim @size() == old @size()

  @pairs.swap_remove(number)
  moved = @pairs.entries.get(number) else return
  for at in moved.positions {
    if at < @pair_numbers.size { @pair_numbers[at] = number }
  }
}
