// The buckets of a hash table. Each has a chain of numbered entries, whose owner stores each one's
// `next`. The claims here say that following those from an id's bucket passes over no entry.

must only panic explicitly

// This marks a position or an entry's number that's missing.
pub const absent: u32 = 0xffff_ffff

// The filter has three bits set for each id that has been in the bucket. So a new id is nearly
// always known to be new from one load, and is added with no branch that's hard to predict.
pub data Bucket { filter: u32 = 0, first: u32 = absent }

// What proofs know of an entry. One that was pushed later has a higher stamp.
pub spec data Link { home: Int, bits: u32, next: u32, stamp: Int }
pub spec data Stamp { value: Int }

pub type Chains {
  pub readonly buckets: List<Bucket>,
  pub readonly links: ProofOnly<SpecMap<u32, Link>>,
  latest: ProofOnly<Stamp>,
} where buckets.size > 0
  claim not @links.has(absent) and @latest.value >= 0

  // A chain starts at the newest entry of its bucket.
  claim every at, bucket in @buckets {
    bucket.first == absent or (@links.has(bucket.first) and @links[bucket.first].home == at)
  }
  claim every _, link in @links {
    0 <= link.home < @buckets.size
      and has_all(@buckets[link.home].filter, link.bits)
      and @links.has(@buckets[link.home].first)
      and link.stamp <= @links[@buckets[link.home].first].stamp
      and link.stamp <= @latest.value
      and link.stamp > 0
  }

  // Each entry leads to the newest of the older ones in its bucket.
  claim every _, link in @links {
    link.next == absent
      or (@links.has(link.next)
        and @links[link.next].home == link.home
        and @links[link.next].stamp < link.stamp)
  }
  claim every number, link in @links {
    every other, older in @links {
      if other != number and older.home == link.home and older.stamp <= link.stamp {
        @links.has(link.next) and older.stamp <= @links[link.next].stamp
      }
    }
  }

  // A filter never loses a bit.
  claim every method {
    every seen: Int {
      if (old self).admits(seen) { @admits(seen) }
    }
  }

// The count should be a power of two.
pub inline fn Chains.new(count: Size) -> Chains {
  require count > 0

  claim every number: u32 { not result.links.has(number) }

  Chains {
    buckets: List.filled(count, Bucket {}),
    links: proof_only(SpecMap<u32, Link>()),
    latest: proof_only(Stamp { value: 0 }),
  }
}

pub inline fn hash(id: Int) -> u64 {
  golden_ratio: u64 = 0x9e37_79b9_7f4a_7c15
  u64.wrap(id).mul_high(golden_ratio) ^ (u64.wrap(id) *% golden_ratio)
}

inline fn filter_bits(id: Int) -> u32 {
  bits = hash(id)
  (u32(1) << Int(bits & 31))
    | (u32(1) << Int((bits >> 5) & 31))
    | (u32(1) << Int((bits >> 10) & 31))
}

spec fn has_all(filter: u32, bits: u32) -> Bool {
  opaque
  (filter & bits) == bits
}

pub inline fn Bucket.may_have(self, id: Int) -> Bool {
  claim result == has_all(@filter, filter_bits(id))

  (@filter & filter_bits(id)) == filter_bits(id)
}

pub inline fn Chains.home(self, id: Int) -> Size { Int(hash(id) >> 32) & (@buckets.size - 1) }

pub inline fn Chains.bucket(self, id: Int) -> Bucket { @buckets[@home(id)] }

// Whether the id gets past its bucket's filter.
pub spec fn Chains.admits(self, id: Int) -> Bool { has_all(@bucket(id).filter, filter_bits(id)) }

// Whether an entry is in this id's chain, and leads to `next`.
pub spec fn Chains.holds(self, number: u32, id: Int, next: u32) -> Bool {
  @links.has(number)
    and @links[number].home == @home(id)
    and @links[number].bits == filter_bits(id)
    and @links[number].next == next
}

// Puts an entry at the start of its chain, and returns what its `next` has to be.
pub inline fn Chains.push(edit self, id: Int, number: u32) -> u32 {
  proved require number != absent, not @links.has(number)

  claim @buckets.size == old @buckets.size and @holds(number, id, result)
  claim every other: u32 {
    other == number or @links.get(other) == (old @links).get(other)
  }

  at = @home(id)
  before = @buckets[at]
  bits = filter_bits(id)
  proof adding_keeps_bits(before.filter, bits)
  @buckets[at] = Bucket { filter: before.filter | bits, first: number }
  @latest = proof_only(Stamp { value: @latest.value + 1 })
  @links = proof_only(
    @links.with_entry(number, Link { home: at, bits, next: before.first, stamp: @latest.value })
  )
  before.first
}

proof fn adding_keeps_bits(filter: u32, added: u32) {
  claim has_all(filter | added, added)
  claim every bits: u32 {
    if has_all(filter, bits) { has_all(filter | added, bits) }
  }
}

pub fn Chains.remove_first(edit self, id: Int, next: u32) {
  spec number = (old self).bucket(id).first

  proved require @holds(number, id, next)

  claim @buckets.size == old @buckets.size
  claim every other: u32 { @links.get(other) == (old @links).without(number).get(other) }

  at = @home(id)
  @links = proof_only(@links.without(@buckets[at].first))
  @buckets[at].first = next
}

// Notes that the owner has made `before` lead past the entry that followed it. No bucket changes.
pub inline fn Chains.remove_after(edit self, before: u32, number: u32) {
  proved require @links.has(before), @links.has(number), @links[before].next == number

  spec joined = Link { ..(old @links)[before], next: (old @links)[number].next }

  claim @buckets.size == old @buckets.size and before != number
  claim every other: u32 {
    @links.get(other) == (old @links).with_entry(before, joined).without(number).get(other)
  }

  @links = proof_only(
    @links.with_entry(before, Link { ..@links[before], next: @links[number].next }).without(number)
  )
}
