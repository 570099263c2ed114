// A list of memories that's laid out for vector code, with each field in a column of its own.

must only panic explicitly

import ./memory { AnswerMs, Difficulty, Memory, Minute, Strength }

pub const block_size = 64

// Borrowed columns of one length. A forecast puts its own copies of the first two in one of these.
pub data Sheet {
  strength: [Strength],
  last_review: [Minute],
  answer_ms: [AnswerMs],
  difficulty: [Difficulty],
}
  where last_review.size == strength.size,
    answer_ms.size == strength.size,
    difficulty.size == strength.size

pub inline fn Sheet.size(self) -> Size { @strength.size }

pub inline fn Sheet.block(self, start: Size) -> Sheet {
  require start + block_size <= @size()

  claim result.size() == block_size

  end = start + block_size
  Sheet {
    strength: @strength[start..end],
    last_review: @last_review[start..end],
    answer_ms: @answer_ms[start..end],
    difficulty: @difficulty[start..end],
  }
}

// Each column is padded to a whole number of blocks, with valid numbers that mean nothing. So
// vector code needs no second loop for what's left over.
pub type Columns {
  strength: List<Strength> = [],
  last_review: List<Minute> = [],
  answer_ms: List<AnswerMs> = [],
  difficulty: List<Difficulty> = [],
  pub readonly size: Size = 0,
}
  where strength.size == size.ceil_div(block_size) * block_size,
    last_review.size == strength.size,
    answer_ms.size == strength.size,
    difficulty.size == strength.size

pub fn Columns.new() -> Columns { Columns {} }

// The columns with their padding.
pub inline fn Columns.sheet(self) -> Sheet {
  claim result.size() == @size.ceil_div(block_size) * block_size

  Sheet {
    strength: @strength,
    last_review: @last_review,
    answer_ms: @answer_ms,
    difficulty: @difficulty,
  }
}

pub fn Columns.get(self, at: Size) -> Memory {
  require at < @size

  Memory {
    difficulty: @difficulty[at],
    strength: @strength[at],
    last_review: @last_review[at],
    answer_ms: @answer_ms[at],
  }
}

// Replaces the memory at a position, or adds one at the end.
pub inline fn Columns.put(edit self, at: Size, state: Memory) {
  require at <= @size

  claim @size == max(old @size, at + 1) and @get(at) == state
  claim every other in 0..old @size { other == at or @get(other) == (old self).get(other) }

  if at == @strength.size {
    @strength.grow_by(block_size, 1)
    @last_review.grow_by(block_size, 0)
    @answer_ms.grow_by(block_size, 1)
    @difficulty.grow_by(block_size, 1)
  }

  @size = max(@size, at + 1)
  @difficulty[at] = state.difficulty
  @strength[at] = state.strength
  @last_review[at] = state.last_review
  @answer_ms[at] = state.answer_ms
}

// Removes a memory, and moves the last one into the gap.
pub fn Columns.swap_remove(edit self, at: Size) {
  require at < @size

  claim @size == old @size - 1

  @put(at, @get(@size - 1))
  @size -= 1
  padded_size = @size.ceil_div(block_size) * block_size
  @strength.truncate(padded_size)
  @last_review.truncate(padded_size)
  @answer_ms.truncate(padded_size)
  @difficulty.truncate(padded_size)
}
