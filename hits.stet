// Finds the positions of the values that reach a cutoff.

must only panic explicitly

part proofs/hits

import masks
import cpu/simd512

// `found[from..to]` has the position of each hit in `values[..end]`, in order, and nothing else.
pub spec fn lists_hits<T: Ordered + Plain>(
  found: [u32],
  from: Size,
  to: Size,
  values: [T],
  end: Size,
  first: Size,
  cutoff: T,
) -> Bool {
  from <= to <= found.size
    and end <= values.size
    and (every j in from..to {
      first <= found[j] < first + end and values[found[j] - first] >= cutoff
    })
    and (every j in from..to {
      every i in from..j { found[i] < found[j] }
    })
    and every at in 0..end {
      if values[at] >= cutoff {
        any j in from..to { found[j] == first + at }
      }
    }
}

// Appends the position of each value that's at least `cutoff`. The first value's position is
// `first`.
pub simd fn find_from<T: Ordered + Plain>(
  edit found: List<u32>,
  values: [T],
  first: Size,
  cutoff: T,
) {
  require first + values.size <= 1 << 32

  claim old found.size <= found.size <= old found.size + values.size
  claim every i, at in old found { found[i] == at }
  claim lists_hits(found, old found.size, found.size, values, values.size, first, cutoff)

  simd512.enable()
  var count = found.size, start: Size = 0
  while start + 64 <= values.size {
    invariant lists_hits(found, old found.size, count, values, start, first, cutoff)

    mask = masks.bitmask_x64(k => values[start + k] >= cutoff)
    prove every at in start..start + 64 { has_bit(mask, at - start) == (values[at] >= cutoff) }
    if mask != 0 {
      if found.size < count + 64 { found.grow_to(count + min(values.size - start, 512), 0) }
      write_bits(edit found, count, mask, first + start)
      count += mask.count_ones()
    }

    start += 64
  }

  found.truncate(count)
  for at in start..values.size {
    if values[at] >= cutoff { found.push(u32(first + at)) }
  }
}

// `found[from..to]` has `base` plus each bit below `end` that's set, in order, and nothing else.
spec fn lists_bits(found: [u32], from: Int, to: Int, mask: u64, end: Int, base: Int) -> Bool {
  0 <= from <= to <= found.size
    and (every j in from..to {
      base <= found[j] < base + end and has_bit(mask, found[j] - base)
    })
    and (every j in from..to {
      every i in from..j { found[i] < found[j] }
    })
    and every bit in 0..end {
      if has_bit(mask, bit) {
        any j in from..to { found[j] == base + bit }
      }
    }
}

// The hits are scattered, so a branch on each would often be mispredicted. Instead, each byte of a
// mask stores eight positions, and the next byte's overwrite those that weren't hits.
inline fn write_bits(edit found: [u32], from: Size, mask: u64, base: Size) {
  require from + 64 <= found.size, base + 64 <= 1 << 32

  claim every i in 0..from { found[i] == (old found)[i] }
  claim lists_bits(found, from, from + mask.count_ones(), mask, 64, base)

  for part in 0..8 {
    // The bytes so far are listed, whatever spare positions were written after them.
    invariant lists_bits(found, from, from + ones_before(mask, part), mask, 8 * part, base)

    proof byte_is_next(mask, part)
    spec earlier = found
    at = from + ones_before(mask, part)
    byte = u8.wrap(mask >> (8 * part))
    write_byte(edit found, at, byte, u32(base + 8 * part))
    proof lists_join(earlier, found, from, at, at + byte.count_ones(), mask, byte, 8 * part, base)
  }
}

// How many bits are set in the mask's first bytes.
inline fn ones_before(mask: u64, bytes: Int) -> Int {
  require 0 <= bytes <= 8

  claim 0 <= result <= 8 * bytes

  if bytes == 8 { mask.count_ones() } else { (mask & ((u64(1) << (8 * bytes)) - 1)).count_ones() }
}

inline fn write_byte(edit found: [u32], at: Size, byte: u8, base: u32) {
  require at + 8 <= found.size
  proved require base + 8 <= 1 << 32

  claim every i in 0..at { found[i] == (old found)[i] }
  claim lists_bits(found, at, at + byte.count_ones(), byte, 8, base)

  bits = set_bits.rows[byte]
  var row = [u32(0); 8]
  for k in 0..8 { row[k] = base +% bits[k] }
  for k in 0..8 { found[at + k] = row[k] }
  proof row_lists_bits(found, at, byte, base, bits)
}

spec fn is_row_for(row: [u8; 8], byte: u8) -> Bool {
  count = byte.count_ones()
  count <= 8
    and (every j in 0..count { row[j] < 8 and has_bit(byte, row[j]) })
    and (every j in 0..count {
      every i in 0..j { row[i] < row[j] }
    })
    and every bit in 0..8 {
      if has_bit(byte, bit) {
        any j in 0..count { row[j] == bit }
      }
    }
}

fn check_row(row: [u8; 8], byte: u8) -> Bool {
  claim if result { is_row_for(row, byte) }

  count = byte.count_ones()
  count <= 8
    and (every j in 0..count { row[j] < 8 and (u64(byte) >> row[j]) & 1 == 1 })
    and (every j in 0..count {
      every i in 0..j { row[i] < row[j] }
    })
    and every bit in 0..8 {
      (u64(byte) >> bit) & 1 != 1 or any j in 0..count { row[j] == bit }
    }
}

// The positions of the bits that are set in each byte. The build checks the rows, for the proofs.
type BitTable { rows: [[u8; 8]; 256], checked: Size } where checked <= 256
  claim every byte in 0..@checked { is_row_for(@rows[byte], u8(byte)) }

const set_bits = set_bits_table()

fn set_bits_table() -> BitTable {
  var rows = [[u8(0); 8]; 256]
  for byte in 0..256 {
    var rest = u64(byte)
    for edit bit in rows[byte] {
      bit = u8(masks.first_set_bit(rest))
      rest = masks.clear_first_set_bit(rest)
    }
  }

  var checked: Size = 0
  while checked < 256 and check_row(rows[checked], u8(checked)) { checked += 1 }

  BitTable { rows, checked }
}
