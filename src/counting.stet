// Counting how many vectors of lane sets have each lane, without transposing them.
import ./grid { block }
import ./packed { LaneSet, lanes }
import ./tiles { vector_words }

// A batch is counted in bytes.
pub const max_batch = 255

pub type LaneCounter { pub readonly counts: [Size; block] }

pub fn LaneCounter.new() -> LaneCounter { LaneCounter { counts: [0; block] } }

// `set` gives each word of each of the batch's vectors.
pub inline fn LaneCounter.add(edit self, batch_size: Size, set: fn(Size, Size) -> LaneSet) {
  require batch_size <= max_batch

  // A byte has four lanes, so each of those has its own sums, with a byte to count in.
  var sums = [[u64(0); vector_words]; 4]
  for vector in 0..batch_size {
    for lane in 0..4 {
      for word in 0..vector_words {
        sums[lane][word] +%= (set(vector, word) >> (2 * lane)) & 0x0101_0101_0101_0101
      }
    }
  }

  for word in 0..vector_words {
    for lane in 0..lanes {
      @counts[word * lanes + lane] += Int((sums[lane % 4][word] >> (8 * (lane / 4))) & 0xff)
    }
  }
}

test "full batches don't carry into the next lane" {
  var counter = LaneCounter()
  for _ in 0..2 {
    counter.add(max_batch, (_, word) => if word == 1 { 0b01_00_01 } else { 0 })
  }

  for lane, count in counter.counts {
    expect count == if lane is 32 | 34 { 510 } else { 0 }
  }
}
