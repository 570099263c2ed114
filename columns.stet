// A list of memories that's laid out for vector code, with each field in a column of its own.

must only panic explicitly

import ./memory { AnswerMs, Difficulty, Memory, Minute, Strength }

// A position fits in 32 bits.
pub const max_size = 1 << 32

// Borrowed columns of one length.
pub data Sheet {
  strength: [Strength],
  last_review: [Minute],
  answer_ms: [AnswerMs],
  difficulty: [Difficulty],
}
  where strength.size <= max_size,
    last_review.size == strength.size,
    answer_ms.size == strength.size,
    difficulty.size == strength.size

pub inline fn Sheet.size(self) -> Size { @strength.size }

pub inline fn Sheet.get(self, at: Size) -> Memory {
  require at < @size()

  Memory {
    difficulty: @difficulty[at],
    strength: @strength[at],
    last_review: @last_review[at],
    answer_ms: @answer_ms[at],
  }
}

pub inline fn Sheet.part(self, start: Size, end: Size) -> Sheet {
  require start <= end <= @size()

  claim result.size() == end - start
  claim every at in start..end { result.get(at - start) == @get(at) }

  Sheet {
    strength: @strength[start..end],
    last_review: @last_review[start..end],
    answer_ms: @answer_ms[start..end],
    difficulty: @difficulty[start..end],
  }
}

// The columns have spare items past `size`, so that adding a memory only has to test for room once.
pub type Columns {
  strength: List<Strength> = [],
  last_review: List<Minute> = [],
  answer_ms: List<AnswerMs> = [],
  difficulty: List<Difficulty> = [],
  pub readonly size: Size = 0,
}
  where size <= max_size,
    size <= strength.size,
    last_review.size == strength.size,
    answer_ms.size == strength.size,
    difficulty.size == strength.size

pub fn Columns.new() -> Columns { Columns {} }

pub inline fn Columns.sheet(self) -> Sheet {
  claim result.size() == @size

  Sheet {
    strength: @strength[..@size],
    last_review: @last_review[..@size],
    answer_ms: @answer_ms[..@size],
    difficulty: @difficulty[..@size],
  }
}

pub fn Columns.get(self, at: Size) -> Memory {
  require at < @size

  @sheet().get(at)
}

// Replaces the memory at a position, or adds one at the end.
pub inline fn Columns.put(edit self, at: Size, state: Memory) {
  require at <= @size, at < max_size

  claim @size == max(old @size, at + 1) and @get(at) == state
  claim every other in 0..old @size { other == at or @get(other) == (old self).get(other) }

  if at == @strength.size { @add_room(min(at + 16, 512)) }
  @size = max(@size, at + 1)
  @difficulty[at] = state.difficulty
  @strength[at] = state.strength
  @last_review[at] = state.last_review
  @answer_ms[at] = state.answer_ms
}

// `simd` widens the fills, and keeps this out of the code of `put`, which is then faster.
simd fn Columns.add_room(edit self, more: Size) {
  claim @strength.size == old @strength.size + more and @size == old @size

  @strength.grow_by(more, 1)
  @last_review.grow_by(more, 0)
  @answer_ms.grow_by(more, 1)
  @difficulty.grow_by(more, 1)
}

// Adds the memories that are at these positions of a sheet.
pub fn Columns.push_from(edit self, from: Sheet, positions: [u32]) {
  require @size + positions.size <= max_size

  claim @size == old @size + positions.size
  claim every at in 0..old @size { @get(at) == (old self).get(at) }
  claim every i, at in positions { at < from.size() and @get(old @size + i) == from.get(at) }

  (start, end) = (@size, @size + positions.size)
  if end > @strength.size { @add_room(end - @strength.size) }
  edit strength = @strength[start..end]
  edit last_review = @last_review[start..end]
  edit answer_ms = @answer_ms[start..end]
  edit difficulty = @difficulty[start..end]
  for i, at in positions {
    if at >= from.size() { panic("a position is in its sheet") }
    strength[i] = from.strength[at]
    last_review[i] = from.last_review[at]
    answer_ms[i] = from.answer_ms[at]
    difficulty[i] = from.difficulty[at]
  }

  @size = end
}

pub inline fn Columns.review(edit self, at: Size, strength: Strength, now: Minute) {
  require at < @size

  @strength[at] = strength
  @last_review[at] = now
}

// Lends the two columns that reviews change.
pub inline fn Columns.edit_reviews(edit self, change: fn(edit [Strength], edit [Minute])) {
  change(edit @strength[..@size], edit @last_review[..@size])
}

pub fn Columns.clear(edit self) {
  claim @size == 0

  @size = 0
}

// Removes a memory, and moves the last one into the gap.
pub fn Columns.swap_remove(edit self, at: Size) {
  require at < @size

  claim @size == old @size - 1
  claim every other in 0..@size {
    @get(other) == (old self).get(if other == at { @size } else { other })
  }

  @put(at, @get(@size - 1))
  @size -= 1
}
