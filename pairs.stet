// A list with an entry for each card id, and a hash table that finds an id's entry.

must only panic explicitly

// This is neither a position nor an entry's number, so there's room for as many as a Set has.
pub const absent: u32 = 0xffff_ffff

// Where a card's two directions are in the deck. `next` is the next entry in its bucket's chain.
pub type Pair { pub readonly id: Int, pub positions: [u32; 2], next: u32 }

// The filter has three bits set for each id that has been in the bucket. So a new id is nearly
// always known to be new from one load, and is added with no branch that's hard to predict.
data Bucket { filter: u32 = 0, first: u32 = absent }

// A chain stops growing at about this length, and its other ids go to a Map, whose hash is secret.
// So ids that were chosen to collide can't make a deck slow.
const long_chain = 8

pub type Pairs { pub readonly entries: List<Pair>, buckets: List<Bucket>, spilled: Map<Int, u32> }
  where buckets.size > 0, entries.size <= absent

pub fn Pairs.new() -> Pairs {
  Pairs { entries: [], buckets: List.filled(4, Bucket {}), spilled: Map() }
}

pub inline fn Pairs.entry(self, number: u32) -> edit Pair {
  @entries.get(number) else panic("a number is of one of the entries")
}

inline fn hash(id: Int) -> u64 {
  golden_ratio: u64 = 0x9e37_79b9_7f4a_7c15
  u64.wrap(id).mul_high(golden_ratio) ^ (u64.wrap(id) *% golden_ratio)
}

inline fn filter_bits(id: Int) -> u32 {
  bits = hash(id)
  (u32(1) << Int(bits & 31))
    | (u32(1) << Int((bits >> 5) & 31))
    | (u32(1) << Int((bits >> 10) & 31))
}

inline fn Bucket.may_have(self, id: Int) -> Bool { (@filter & filter_bits(id)) == filter_bits(id) }

// The number of buckets is a power of two.
inline fn Pairs.home(self, id: Int) -> Size { Int(hash(id) >> 32) & (@buckets.size - 1) }

pub inline fn Pairs.find(self, id: Int) -> u32? {
  // Apps usually put a card's two directions one after the other.
  if @entries.last() is some(last) and last.id == id { return u32(@entries.size - 1) }

  bucket = @buckets[@home(id)]
  if not bucket.may_have(id) { return none }

  var number = bucket.first
  while @entries.get(number) is some(pair) {
    if pair.id == id { return number }
    number = pair.next
  }

  @spilled.get(id)
}

// Adds an entry for an id that has none, and returns its number.
pub inline fn Pairs.add(edit self, id: Int) -> u32 {
  if @entries.size >= absent { panic("a deck has fewer than 2^32 cards") }
  number = u32(@entries.size)
  @entries.push(Pair { id, positions: [absent; 2], next: @link(id, number) })
  if @entries.size > @buckets.size { @grow() }
  number
}

// Removes an entry, and moves the last one into the gap.
pub fn Pairs.swap_remove(edit self, number: u32) {
  require number < @entries.size

  last = u32(@entries.size - 1)
  @unlink(number)
  if number < last {
    @unlink(last)
    moved = @entry(last)
    next = @link(moved.id, number)
    @entry(number) = Pair { ..moved, next }
  }

  @entries.pop()
}

// Lets the table find an entry, and returns what that entry's `next` has to be.
inline fn Pairs.link(edit self, id: Int, number: u32) -> u32 {
  at = @home(id)
  before = @buckets[at]

  // Any other id sets a new bit of the filter, so only 32 of those can lengthen one chain.
  if before.may_have(id) and @try_to_spill(id, number, before.first) { return absent }
  @buckets[at] = Bucket { filter: before.filter | filter_bits(id), first: number }
  before.first
}

fn Pairs.try_to_spill(edit self, id: Int, number: u32, first: u32) -> Bool {
  var next = first
  for _ in 0..long_chain {
    pair = @entries.get(next) else return false
    next = pair.next
  }

  @spilled[id] = number
  true
}

fn Pairs.unlink(edit self, number: u32) {
  Pair { id, next, .. } = @entry(number)
  if @spilled.swap_remove(id) is not none { return }

  at = @home(id)
  var before = @buckets[at].first
  if before == number {
    @buckets[at].first = next
    return
  }

  while @entry(before).next != number { before = @entry(before).next }
  @entry(before).next = next
}

// Growing means linking every entry again, so a table grows fourfold until it's large.
// `simd` widens the fill, and keeps this out of the code of `put`, which is then faster.
simd fn Pairs.grow(edit self) {
  @buckets = List.filled(@buckets.size * if @buckets.size < 1 << 16 { 4 } else { 2 }, Bucket {})
  @entries.reserve_exact(@buckets.size + 1 - @entries.size)
  @spilled.clear()
  for number in 0..@entries.size {
    @entries[number].next = @link(@entries[number].id, u32(number))
  }
}
