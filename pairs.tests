import random

// These share a bucket in any table of up to 1,024 buckets.
fn colliding_ids(count: Size) -> List<Int> {
  var ids = List<Int>(), id = 0
  while ids.size < count {
    if (chains.hash(id) >> 32) % 1024 == 0 { ids.push(id) }
    id += 1
  }

  ids
}

fn Pairs.longest_chain(self) -> Int {
  var longest = 0
  for bucket in @table.chains.buckets {
    var length = 0, number = bucket.first
    while number != absent { (length, number) = (length + 1, @entry(number).next) }
    longest = max(longest, length)
  }

  longest
}

// Adds and removes the ids at random.
fn expect_like_a_set(ids: [Int], seed: u32) {
  var pairs = Pairs.new(), model = Set<Int>(), rng = random.new(seed)
  for _ in 0..4 * ids.size {
    id = ids[rng.below(ids.size)]
    if pairs.find(id) is some(number) {
      expect model.position(id) == Int(number)
      pairs.swap_remove(number)
      model.swap_remove(id)
    } else {
      expect model.add(id) and pairs.add(id) == model.size - 1
    }
  }

  expect pairs.entries.map(pair => pair.id) == model.keys()
  for id in ids {
    expect pairs.find(id).map(number => Int(number)) == model.position(id)
  }
}

test "the table of pairs behaves like a Set" (ids: List<Int>, seed: u32) {
  expect_like_a_set(ids, seed)
}

test "a growing table of pairs behaves like a Set, for ids that follow a pattern" {
  step = each(1, -1, 1 << 20, 1 << 50)
  expect_like_a_set(List.filled_by(3000, n => n * step), 1)
}

test "the table of pairs behaves like a Set for ids that collide" {
  expect_like_a_set(colliding_ids(200), each(1, 2))
}

test "ids that collide don't make a long chain" {
  var pairs = Pairs.new()
  for id in colliding_ids(300) { _ = pairs.add(id) }
  expect pairs.longest_chain() <= long_chain + 32 and pairs.table.spilled.size > 0
}

test "the table grows, so that ordinary ids seldom need the Map" {
  var pairs = Pairs.new()
  for id in 0..5000 { _ = pairs.add(id) }
  expect pairs.table.spilled.size < 50
}
