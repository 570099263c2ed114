fn numbered(n: Int) -> Memory {
  Memory {
    difficulty: Difficulty(1 + n % 10),
    strength: Strength(1 + n),
    last_review: Minute(2 * n),
    answer_ms: AnswerMs(1 + 3 * n),
  }
}

test "columns behave like a List while they grow and shrink several times" {
  var columns = Columns.new(), model = List<Memory>()
  for _ in 0..2 {
    for n in 0..385 {
      columns.put(n, numbered(n))
      model.push(numbered(n))
    }

    while not model.is_empty() {
      expect List.filled_by(columns.size, at => columns.get(at)) == model
      at = 1000 % model.size
      columns.swap_remove(at)
      _ = model.swap_remove(at)
    }

    expect columns.size == 0
  }
}
