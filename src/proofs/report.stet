// Lemmas that show why the report's text is as wording.stet says.
part of report

// A number's hex digit, counting from the lowest.
spec fn nibble(number: u64, k: Int) -> Int {
  require 0 <= k < 16
  claim 0 <= result < 16

  Int((number >> (4 * k)) & 15)
}

proof fn eight_bytes(word: u64) {
  claim every i in 0..8 {
    big_endian_bytes(Int(word), 8)[i] == u8.wrap(word >> (8 * (7 - i)))
  }

  unfold big_endian_bytes(Int(word), 8) 9
}

proof fn halves(word: u64, k: Int) {
  require 0 <= k < 16
  claim nibble(word, k)
    == if k < 8 { nibble(u32.wrap(word), k) } else { nibble(u32(word >> 32), k - 8) }
}

spec fn has_digits(number: u64, count: Int) -> Bool {
  1 <= count <= 16
    and (number >> (4 * (count - 1))) < 16
    and (count == 1 or (number >> (4 * (count - 1))) > 0)
}

proof fn counts_digits(number: u64, count: Int) {
  require count == (number | 1).bit_width().ceil_div(4)
  claim has_digits(number, count)
}

proof fn digits_in_hex(number: u64, count: Int) {
  require has_digits(number, count)
  decreases count
  claim in_hex(number).size == count
  claim every i in 0..count {
    in_hex(number)[i] == hex_digit(nibble(number, count - 1 - i))
  }

  if count > 1 {
    prove number >= 16 and number >> 4 == number / 16 and nibble(number, 0) == number % 16
    prove every k in 0..15 { nibble(number >> 4, k) == nibble(number, k + 1) } by bits
    digits_in_hex(number >> 4, count - 1)
  }
}

proof fn moves_to_top(number: u64, count: Int, i: Int) {
  require has_digits(number, count), 0 <= i < count
  claim nibble(number <<% (64 - 4 * count), 15 - i) == nibble(number, count - 1 - i) by bits
}
