// A first filter for a short marker list, whose tables fit in registers. It's the Teddy algorithm.
//
// Each anchor is put in one of eight buckets. For each of a gram's four bytes, a table gives the
// buckets in which some anchor has the same low six bits there. A gram can only be an anchor if all
// four tables agree on a bucket.
import masks
import ./anchors { gram_size, row_reach }
import ./rows { row_size }

const bucket_count = 8

pub type Buckets {
  tables: [[u8; 64]; gram_size] = [[0; 64]; gram_size],
  // For each bucket and table, how many entries have the bucket's bit.
  counts: [[Size; gram_size]; bucket_count] = [[0; gram_size]; bucket_count],
}

// Whether all four tables agree on a bucket for these four bytes.
pub spec fn Buckets.accepts(self, a: u8, b: u8, c: u8, d: u8) -> Bool {
  (@tables[0][a & 63] & @tables[1][b & 63] & @tables[2][c & 63] & @tables[3][d & 63]) != 0
}

pub spec fn Buckets.accepts_at(self, bytes: [u8], at: Int) -> Bool {
  0 <= at <= bytes.size - gram_size
    and @accepts(bytes[at], bytes[at + 1], bytes[at + 2], bytes[at + 3])
}

pub spec fn Buckets.accepts_all_of(self, other: Buckets) -> Bool {
  every i in 0..gram_size {
    every k in 0..64 { (@tables[i][k] & other.tables[i][k]) == other.tables[i][k] }
  }
}

pub proof fn still_accepts(earlier: Buckets, later: Buckets, bytes: [u8], at: Int) {
  require later.accepts_all_of(earlier), earlier.accepts_at(bytes, at)
  claim later.accepts_at(bytes, at)
}

pub fn Buckets.new() -> Buckets { Buckets {} }

// Puts the anchor in the bucket where it lets the fewest other grams through.
pub fn Buckets.add(edit self, anchor: [u8]) {
  require anchor.size == gram_size
  claim @accepts_at(anchor, 0)
  claim @accepts_all_of(old self)

  var best = 0, least_growth = Int.max_value()
  for bucket in 0..bucket_count {
    growth = product(@counts_with(bucket, anchor)) - product(@counts[bucket])
    if growth < least_growth { (best, least_growth) = (bucket, growth) }
  }

  @counts[best] = @counts_with(best, anchor)
  for i, byte in anchor { @tables[i][byte & 63] |= u8(1) << best }
}

// Returns what the bucket's counts would be with the anchor in it.
fn Buckets.counts_with(self, bucket: Int, anchor: [u8]) -> [Size; gram_size] {
  var counts = @counts[bucket]
  for i, byte in anchor {
    counts[i] += Int(((@tables[i][byte & 63] >> bucket) & 1) == 0)
  }

  counts
}

fn product(counts: [Size; gram_size]) -> Int { counts[0] * counts[1] * counts[2] * counts[3] }

// Returns whether at most about half of the rows of random bytes would pass.
pub fn Buckets.is_selective(self) -> Bool {
  2 * row_size * @counts.sum(counts => product(counts)) <= 64.pow(gram_size)
}

pub spec fn Buckets.rejects_row(self, group: [u8], row: Int) -> Bool {
  every at in row * row_size..(row + 1) * row_size { not @accepts_at(group, at) }
}

// Returns a bit for each of the group's rows, which is set if an anchor may start in it.
pub simd fn Buckets.pick_rows(self, group: [u8]) -> u64 {
  claim every row in 0..64 {
    if row * row_size + row_reach <= group.size and not has_bit(result, row) {
      @rejects_row(group, row)
    }
  }

  (first, second, third, fourth) = (@tables[0], @tables[1], @tables[2], @tables[3])
  var picked: u64 = 0, bit: u64 = 1, at: Size = 0
  while at + row_reach <= group.size {
    invariant at % row_size == 0
    invariant at >= 64 * row_size or bit == 1 << (at / row_size)
    invariant every done in 0..64 {
      if done * row_size < at and not has_bit(picked, done) { @rejects_row(group, done) }
    }

    row = group[at..at + row_reach]
    group.prefetch(at + 8 * row_size)
    var agreed = [u8(0); row_size]
    for k in 0..row_size {
      agreed[k] = first[row[k] & 63]
        & second[row[k + 1] & 63]
        & third[row[k + 2] & 63]
        & fourth[row[k + 3] & 63]
    }

    picked |= if masks.bitmask_x64(k => agreed[k] != 0) != 0 { bit } else { 0 }
    bit <<%= 1
    at += row_size
  }

  picked
}
