// Why list_bits finds every set bit.
part of sieve

proof fn table_lists_bits(byte: u8) {
  claim set_bits.size == 256 and lists_bits(set_bits[byte], byte)

  prove is_table_right
}

proof fn next_byte_is_listed(bytes: [u8], at: Int, before: [i32], row: [i32; 8], after: [i32]) {
  require 0 <= at < bytes.size, are_listed(bytes, before, at), lists_bits(row, bytes[at])
  require after.size == before.size + bytes[at].count_ones(), after[..before.size] == before
  require every lane in 0..bytes[at].count_ones() {
    after[before.size + lane] == row[lane] + 8 * at
  }

  claim are_listed(bytes, after, at + 1)
}
