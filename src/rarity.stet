// A search is fastest if it looks first for the bytes of a marker that are rare in a dump.

// A guess at how often these bytes occur in a dump. It only affects the speed. Blank flash is
// commonest, then lowercase text, and then capitals, digits and most punctuation.
pub fn commonness(bytes: [u8]) -> Int {
  bytes.sum(byte => match byte {
    0 | 0xff => 4
    ' ' | 'a'..='z' => 2
    '!'..='`' => 1
    else => 0
  })
}
