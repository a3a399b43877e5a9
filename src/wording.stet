// What the report has to say, written plainly for report.stet's claims. The tool never runs these.

pub spec fn hex_digit(value: Int) -> u8 {
  require 0 <= value < 16

  "0123456789abcdef"[value]
}

// A number in hex, with no leading zeros.
pub spec fn in_hex(number: Int) -> [u8] {
  if number < 16 {
    [hex_digit(max(number, 0))]
  } else {
    in_hex(number / 16) + [hex_digit(number % 16)]
  }
}

// The number that someone would read from these hex digits.
spec fn hex_value(digits: [u8]) -> Int {
  last = digits.last() else return 0
  16 * hex_value(digits[..digits.size - 1]) + if last <= '9' { last - '0' } else { last - 'a' + 10 }
}

pub proof fn hex_reads_back(number: Int) {
  require number >= 0
  claim hex_value(in_hex(number)) == number
}

pub spec fn offset_text(raw_offset: Int) -> [u8] { " 0x" + in_hex(raw_offset) }
