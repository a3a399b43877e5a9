// The sieve and the probes both go through a text in rows, which vector instructions take whole,
// and in groups of rows. A u64 has a bit for each of a row's bytes, or for each of a group's rows.
import masks

pub const row_size = 64
pub const group_rows = 64

// Returns whether all of the group's bytes are the same.
pub simd fn is_one_byte(group: [u8]) -> Bool {
  require group.size >= row_size
  claim if result {
    every byte in group { byte == group[0] }
  }

  first = group[0]
  last_row = group.last_items(row_size)
  if masks.bitmask_x64(k => last_row[k] != first) != 0 { return false }

  var differences = [u8(0); row_size], at: Size = 0
  while at + row_size <= group.size {
    invariant if every k in 0..row_size { differences[k] == 0 } {
      every i in 0..at { group[i] == first }
    }

    spec earlier = differences
    for k in 0..row_size {
      invariant every j in 0..row_size {
        differences[j] == if j < k { earlier[j] | (group[at + j] ^ first) } else { earlier[j] }
      }

      differences[k] |= group[at + k] ^ first
    }

    prove if every k in 0..row_size { differences[k] == 0 } {
      (every k in 0..row_size { earlier[k] == 0 })
        and every i in at..at + row_size { group[i] == first }
    }

    at += row_size
  }

  masks.bitmask_x64(k => differences[k] != 0) == 0
}
