test "the slots of cards that have left don't pile up" {
  var line = Line.new()
  for id in 0..1000 {
    line.put(Waiting { prompt: Prompt { id }, difficulty: 5, answer_ms: 1, learning_ms: 1 })
    if id > 10 { _ = line.remove(Prompt { id: id - 10 }) }
    expect line.slots.size <= 22
  }
}
