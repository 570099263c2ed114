// A list with an entry for each card id, and a hash table that finds an id's entry.

must only panic explicitly

import ./card { Direction }
import ./chains { Chains, absent }

// A deck's capacity. Positions and entries' numbers are below it, so none is taken for `absent`.
pub const max_cards = (1 << 32) - 1

// Where a card's two directions are in the deck. `next` is the next entry in its bucket's chain.
pub type Pair { pub readonly id: Int, pub readonly positions: [u32; 2], next: u32 }

pub spec fn Pair.is_like(self, other: Pair) -> Bool {
  @id == other.id and @positions == other.positions
}

// A chain stops growing at about this length, and its other ids go to a Map, whose hash is secret.
// So ids that were chosen to collide can't make a deck slow.
const long_chain = 8

type Table { chains: Chains, spilled: Map<Int, u32> }

// The table leads to this entry, by a chain or by the Map.
spec fn Table.leads_to(self, number: u32, pair: Pair) -> Bool {
  @chains.links.has(number) or @spilled.get(pair.id) == number
}

// All that the table has is true of these entries, though it may not have them all.
spec fn Table.is_true_of(self, entries: [Pair]) -> Bool {
  (every number: u32 {
    if @chains.links.has(number) {
      number < entries.size and @chains.holds(number, entries[number].id, entries[number].next)
    }
  })
    and every id, number in @spilled {
      number < entries.size
        and entries[number].id == id
        and not @chains.links.has(number)
        and @chains.admits(id)
    }
}

spec fn ids_differ(entries: [Pair]) -> Bool {
  every a in 0..entries.size {
    every b in 0..entries.size { a == b or entries[a].id != entries[b].id }
  }
}

pub type Pairs { pub readonly entries: List<Pair>, table: Table } where entries.size <= max_cards
  claim ids_differ(@entries)
  claim @table.is_true_of(@entries)
  claim every number, pair in @entries { @table.leads_to(u32(number), pair) }

pub fn Pairs.new() -> Pairs {
  claim result.entries.is_empty()

  Pairs { entries: [], table: Table { chains: Chains.new(4), spilled: Map() } }
}

pub inline fn Pairs.entry(self, number: u32) -> read Pair { entry(@entries, number) }

inline fn entry(entries: [Pair], number: u32) -> read Pair {
  entries.get(number) else panic("a number is of one of the entries")
}

pub inline fn Pairs.set_position(edit self, number: u32, direction: Direction, at: u32) {
  claim @entries.size == old @entries.size
  claim every other, pair in old @entries {
    @entries[other].id == pair.id and every side in 0..2 {
      @entries[other].positions[side]
        == if other == number and side == Int(direction) { at } else { pair.positions[side] }
    }
  }

  edit pair = @entries.get(number) else panic("a number is of one of the entries")
  pair.positions[Int(direction)] = at
}

pub inline fn Pairs.find(self, id: Int) -> u32? {
  claim never panics
  claim terminates
  claim if result is some(number) { number < @entries.size and @entries[number].id == id }
  claim if result is none {
    every pair in @entries { pair.id != id }
  }

  // Apps usually put a card's two directions one after the other.
  if @entries.last() is some(last) and last.id == id { return u32(@entries.size - 1) }

  bucket = @table.chains.bucket(id)
  if not bucket.may_have(id) { return none }

  spec links = @table.chains.links
  var number = bucket.first
  while @entries.get(number) is some(pair) {
    invariant number == absent
      or (links.has(number) and links[number].home == @table.chains.home(id))
    invariant every wanted, link in links {
      if @entries[wanted].id == id { links.has(number) and link.stamp <= links[number].stamp }
    }

    decreases if links.has(number) { links[number].stamp } else { 0 }

    if pair.id == id { return number }
    number = pair.next
  }

  @table.spilled.get(id)
}

// This is the only panic that `put` can reach.
pub fn deck_is_full(size: Size) -> never {
  proved require size >= (1 << 32) - 1

  panic("a deck has fewer than 2^32 cards")
}

// Adds an entry for an id that has none, and returns its number.
pub inline fn Pairs.add(edit self, id: Int) -> u32 {
  proved require every pair in @entries { pair.id != id }

  claim result == old @entries.size and @entries.size == result + 1
  claim @entries[result].id == id and @entries[result].positions == [absent; 2]
  claim every number, pair in old @entries { @entries[number].is_like(pair) }

  if @entries.size >= max_cards { deck_is_full(@entries.size) }
  number = u32(@entries.size)
  next = @table.link(@entries, id, number)
  @entries.push(Pair { id, positions: [absent; 2], next })
  if @entries.size > @table.chains.buckets.size { @grow() }
  number
}

// Removes an entry, and moves the last one into the gap.
pub fn Pairs.swap_remove(edit self, number: u32) {
  require number < @entries.size

  claim @entries.size == old @entries.size - 1
  claim every other, pair in @entries {
    pair.is_like((old @entries)[if other == number { @entries.size } else { other }])
  }

  last = u32(@entries.size - 1)
  @table.unlink(edit @entries, number)
  if number < last { @table.unlink(edit @entries, last) }
  @entries.swap_remove(number)
  if number < last { @table.relink(edit @entries, number) }
}

// Lets the table find an entry, and returns what that entry's `next` has to be.
inline fn Table.link(edit self, entries: [Pair], id: Int, number: u32) -> u32 {
  proved require number != absent, not @chains.links.has(number)

  // Any other id sets a new bit of the filter, so only 32 of those can lengthen one chain.
  bucket = @chains.bucket(id)
  if bucket.may_have(id) and is_long(entries, bucket.first) {
    spill(edit @spilled, id, number)
    return absent
  }

  @chains.push(id, number)
}

inline fn Table.relink(edit self, edit entries: [Pair], number: u32) {
  require number < entries.size
  proved require entries.size <= max_cards, ids_differ(entries)
  proved require @is_true_of(entries), not @leads_to(number, entries[number])

  claim every other, pair in old entries { entries[other].is_like(pair) }
  claim @is_true_of(entries)
  claim every other, pair in old entries {
    @leads_to(u32(other), pair) == (other == number or (old self).leads_to(u32(other), pair))
  }

  entries[number].next = @link(entries, entries[number].id, number)
}

// This keeps the Map's code out of `put`.
fn spill(edit spilled: Map<Int, u32>, id: Int, number: u32) { spilled[id] = number }

fn is_long(entries: [Pair], first: u32) -> Bool {
  var next = first
  for _ in 0..long_chain {
    pair = entries.get(next) else return false
    next = pair.next
  }

  true
}

fn Table.unlink(edit self, edit entries: [Pair], number: u32) {
  proved require number < entries.size <= max_cards, ids_differ(entries)
  proved require @is_true_of(entries), @leads_to(number, entries[number])

  claim every other, pair in old entries { entries[other].is_like(pair) }
  claim @is_true_of(entries)
  claim every other, pair in old entries {
    @leads_to(u32(other), pair) == (other != number and (old self).leads_to(u32(other), pair))
  }

  Pair { id, next, .. } = entry(entries, number)
  if @spilled.swap_remove(id) is not none { return }

  var before = @chains.bucket(id).first
  if before == number {
    @chains.remove_first(id, next)
    return
  }

  spec links = @chains.links
  while entry(entries, before).next != number {
    invariant links.has(before)
      and links[before].home == links[number].home
      and links[before].stamp > links[number].stamp
    decreases links[before].stamp

    before = entry(entries, before).next
  }

  entries[before].next = next
  @chains.remove_after(before, number)
}

// Growing means linking every entry again, so a table grows fourfold until it's large.
// `simd` widens the fill, and keeps this out of the code of `put`, which is then faster.
simd fn Pairs.grow(edit self) {
  claim @entries.size == old @entries.size
  claim every number, pair in old @entries { @entries[number].is_like(pair) }

  count = @table.chains.buckets.size
  @table.chains = Chains.new(count * if count < 1 << 16 { 4 } else { 2 })
  @entries.reserve_exact(@table.chains.buckets.size + 1 - @entries.size)
  @table.spilled.clear()
  for number in 0..@entries.size {
    invariant every other, pair in old @entries { @entries[other].is_like(pair) }
    invariant every other, pair in @entries {
      @table.leads_to(u32(other), pair) == (other < number)
    }

    @table.relink(edit @entries, u32(number))
  }
}
