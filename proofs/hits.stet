// Why writing a mask's bytes one after another lists its bits.

part of hits

proof fn row_lists_bits(found: [u32], at: Size, byte: u8, base: u32, row: [u8; 8]) {
  require at + 8 <= found.size, base + 8 <= 1 << 32, is_row_for(row, byte)
  require every k in 0..8 { found[at + k] == base +% row[k] }

  claim lists_bits(found, at, at + byte.count_ones(), byte, 8, base)

  prove every j in at..at + byte.count_ones() { found[j] == base + row[j - at] }
  prove every k in 0..byte.count_ones() { found[at + k] == base + row[k] }
}

proof fn byte_is_next(mask: u64, part: Int) {
  require 0 <= part < 8

  spec byte = u8.wrap(mask >> (8 * part))

  claim ones_before(mask, part + 1) == ones_before(mask, part) + byte.count_ones()
  claim every bit in 0..8 { has_bit(byte, bit) == has_bit(mask, 8 * part + bit) }
}

proof fn lists_join(
  earlier: [u32],
  found: [u32],
  from: Int,
  at: Int,
  to: Int,
  mask: u64,
  byte: u64,
  end: Int,
  base: Int,
) {
  require end >= 0,
    lists_bits(earlier, from, at, mask, end, base),
    lists_bits(found, at, to, byte, 8, base + end)
  require every i in 0..at { found[i] == earlier[i] }
  require every bit in 0..8 { has_bit(byte, bit) == has_bit(mask, end + bit) }

  claim lists_bits(found, from, to, mask, end + 8, base)
}
