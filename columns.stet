// A list of memories that's laid out for vector code, with each field in a column of its own.

must only panic explicitly

import ./memory { AnswerMs, Difficulty, Memory, Minute, Strength }

pub const block_size = 128

// Lanes past the end of the list hold valid numbers that mean nothing. So vector code can always
// work on a whole block, and needs no second loop for what's left over.
pub data Block {
  strength: [Strength; block_size] = [1; block_size],
  last_review: [Minute; block_size] = [0; block_size],
  answer_ms: [AnswerMs; block_size] = [1; block_size],
  difficulty: [Difficulty; block_size] = [1; block_size],
}

pub type Columns { pub readonly blocks: List<Block> = [], pub readonly size: Size = 0 }
  where blocks.size == size.ceil_div(block_size)

pub fn Columns.new() -> Columns { Columns {} }

pub fn Columns.get(self, at: Size) -> Memory {
  require at < @size

  block = @blocks[at / block_size]
  lane = at % block_size
  Memory {
    difficulty: block.difficulty[lane],
    strength: block.strength[lane],
    last_review: block.last_review[lane],
    answer_ms: block.answer_ms[lane],
  }
}

pub fn Columns.set(edit self, at: Size, state: Memory) {
  require at < @size

  claim @size == old @size and @get(at) == state
  claim every other in 0..@size { other == at or @get(other) == (old self).get(other) }

  edit block = @blocks[at / block_size]
  lane = at % block_size
  block.difficulty[lane] = state.difficulty
  block.strength[lane] = state.strength
  block.last_review[lane] = state.last_review
  block.answer_ms[lane] = state.answer_ms
}

pub fn Columns.push(edit self, state: Memory) {
  claim @size == old @size + 1 and @get(old @size) == state
  claim every other in 0..old @size { @get(other) == (old self).get(other) }

  if @size % block_size == 0 { @blocks.push(Block {}) }
  @size += 1
  @set(@size - 1, state)
}

// Removes a memory, and moves the last one into the gap.
pub fn Columns.swap_remove(edit self, at: Size) {
  require at < @size

  claim @size == old @size - 1

  @set(at, @get(@size - 1))
  @size -= 1
  @blocks.truncate(@size.ceil_div(block_size))
}
