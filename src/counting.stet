// Counting how many vectors of lane sets have each lane, without transposing them.
import ./packed { LaneSet, lanes }
import ./squares { Vector, side, vector_words, zeros }

// Vectors are added up in nibbles, and those sums in bytes. With this many, neither can carry.
const per_nibble = 15
const per_byte = 255

// `set` gives each word of each of the vectors.
pub inline fn count_lanes(vectors: Size, set: fn(Size, Size) -> LaneSet) -> [Size; side] {
  var counts = [zeros; lanes]
  for batch in 0..vectors by per_byte {
    // A byte has four lanes, so each of those has its own sums.
    var sums = [zeros; 4]
    for first in batch..min(batch + per_byte, vectors) by per_nibble {
      var even = zeros, odd = zeros
      for vector in first..min(first + per_nibble, vectors) {
        for word in 0..vector_words {
          members = set(vector, word)
          even[word] +%= members & 0x1111_1111_1111_1111
          odd[word] +%= (members >> 2) & 0x1111_1111_1111_1111
        }
      }

      for word in 0..vector_words {
        sums[0][word] +%= even[word] & 0x0f0f_0f0f_0f0f_0f0f
        sums[1][word] +%= odd[word] & 0x0f0f_0f0f_0f0f_0f0f
        sums[2][word] +%= (even[word] >> 4) & 0x0f0f_0f0f_0f0f_0f0f
        sums[3][word] +%= (odd[word] >> 4) & 0x0f0f_0f0f_0f0f_0f0f
      }
    }

    for lane in 0..lanes {
      for word in 0..vector_words {
        counts[lane][word] += (sums[lane % 4][word] >> (8 * (lane / 4))) & 0xff
      }
    }
  }

  var in_order: [Size; side] = [0; side]
  for lane in 0..side { in_order[lane] = Size(counts[lane % lanes][lane / lanes]) }
  in_order
}

test "full batches don't carry into the next lane" {
  vectors = each(0, 15, 16, 255, 256, 510)
  counts = count_lanes(vectors, (_, word) => if word == 1 { 0b01_00_01 } else { 0 })
  for lane, count in counts {
    expect count == if lane is 32 | 34 { vectors } else { 0 }
  }
}
