// Counting how many vectors of lane sets have each lane, without transposing them.
import ./packed { Lane, LaneSet, lanes }
import ./squares { Vector, Word, side, vector_words, zeros }

// Vectors are added up in nibbles, and those sums in bytes. With this many, neither can carry.
const per_nibble = 15
const per_byte = 255

// `set` gives each word of an item's vector.
pub inline fn count_lanes<T>(items: [T], set: fn(T, Word) -> LaneSet) -> [Size; side] {
  claim every lane in 0..side {
    result[lane] == having(items, set, lane / lanes, lane % lanes)
  }

  var counts = [zeros; lanes]
  for batch in 0..items.size.ceil_div(per_byte) {
    invariant every lane in 0..lanes {
      every word in 0..vector_words {
        counts[lane][word] == having(items[..min(batch * per_byte, items.size)], set, word, lane)
      }
    }

    (first, end) = (batch * per_byte, min((batch + 1) * per_byte, items.size))
    add_bytes(edit counts, count_in_bytes(items[first..end], set))
  }

  var in_order: [Size; side] = [0; side]
  for lane in 0..side { in_order[lane] = Size(counts[lane % lanes][lane / lanes]) }
  in_order
}

// How many of the items have a lane.
pub spec fn having<T>(items: [T], set: fn(T, Word) -> LaneSet, word: Word, lane: Lane) -> Int {
  items.count(item => packed.has(set(item, word), lane))
}

proof fn counts_add_up<T>(items: [T], set: fn(T, Word) -> LaneSet, first: Size, end: Size) {
  require first <= end <= items.size

  claim every lane in 0..lanes {
    every word in 0..vector_words {
      having(items[..end], set, word, lane)
        == having(items[..first], set, word, lane) + having(items[first..end], set, word, lane)
    }
  }
}

type Byte = Int where 0 <= it < 8
type Nibble = Int where 0 <= it < 16
type Half = Int where 0 <= it < 2

inline fn byte(sums: u64, index: Byte) -> u64 { (sums >> (8 * index)) & 0xff }

spec fn nibble(sums: u64, index: Nibble) -> u64 { (sums >> (4 * index)) & 0xf }

inline fn add_bytes(edit counts: [Vector; lanes], sums: [Vector; 4]) {
  claim every lane in 0..lanes {
    every word in 0..vector_words {
      counts[lane][word] == old counts[lane][word] + byte(sums[lane % 4][word], lane / 4)
    }
  }

  for lane in 0..lanes {
    for word in 0..vector_words { counts[lane][word] += byte(sums[lane % 4][word], lane / 4) }
  }
}

// A byte has four lanes, so each of those has its own sums.
inline fn count_in_bytes<T>(items: [T], set: fn(T, Word) -> LaneSet) -> [Vector; 4] {
  proved require items.size <= per_byte

  claim every lane in 0..lanes {
    every word in 0..vector_words {
      byte(result[lane % 4][word], lane / 4) == having(items, set, word, lane)
    }
  }

  var sums = [zeros; 4]
  for batch in 0..items.size.ceil_div(per_nibble) {
    invariant every lane in 0..lanes {
      every word in 0..vector_words {
        byte(sums[lane % 4][word], lane / 4)
          == having(items[..min(batch * per_nibble, items.size)], set, word, lane)
      }
    }

    (first, end) = (batch * per_nibble, min((batch + 1) * per_nibble, items.size))
    add_nibbles(edit sums, count_in_nibbles(items[first..end], set))
    proof counts_add_up(items, set, first, end)
  }

  sums
}

inline fn add_nibbles(edit sums: [Vector; 4], more: [Vector; 2]) {
  proved require every lane in 0..lanes {
    every word in 0..vector_words { byte(sums[lane % 4][word], lane / 4) <= 240 }
  }

  claim every lane in 0..lanes {
    every word in 0..vector_words {
      byte(sums[lane % 4][word], lane / 4)
        == byte(old sums[lane % 4][word], lane / 4) + nibble(more[lane % 2][word], lane / 2)
    }
  } by {
    prove every i in 0..8 { byte(old sums[lane % 4][word], i) <= 240 }

    bytes_add(old sums[lane % 4][word], more[lane % 2][word], lane % 4 / 2, lane / 4)
  }

  for part in 0..4 {
    for word in 0..vector_words {
      sums[part][word] = plus_nibbles(sums[part][word], more[part % 2][word], part / 2)
    }
  }
}

// Adds the low or the high nibble of each byte of `more`.
inline fn plus_nibbles(sums: u64, more: u64, half: Half) -> u64 {
  sums +% ((more >> (4 * half)) & 0x0f0f_0f0f_0f0f_0f0f)
}

proof fn bytes_add(sums: u64, more: u64, half: Half, index: Byte) {
  require every i in 0..8 { byte(sums, i) <= 240 }

  claim byte(plus_nibbles(sums, more, half), index)
    == byte(sums, index) + nibble(more, 2 * index + half) by bits
}

// A nibble has two lanes.
inline fn count_in_nibbles<T>(items: [T], set: fn(T, Word) -> LaneSet) -> [Vector; 2] {
  proved require items.size <= per_nibble

  claim every lane in 0..lanes {
    every word in 0..vector_words {
      nibble(result[lane % 2][word], lane / 2) == having(items, set, word, lane)
    }
  }

  var sums = [zeros; 2]
  for done, item in items {
    invariant every lane in 0..lanes {
      every word in 0..vector_words {
        nibble(sums[lane % 2][word], lane / 2) == having(items[..done], set, word, lane)
      }
    }

    var members = zeros
    for word in 0..vector_words { members[word] = set(item, word) }
    add_lanes(edit sums, members)
  }

  sums
}

inline fn add_lanes(edit sums: [Vector; 2], members: Vector) {
  proved require every lane in 0..lanes {
    every word in 0..vector_words { nibble(sums[lane % 2][word], lane / 2) < 15 }
  }

  claim every lane in 0..lanes {
    every word in 0..vector_words {
      nibble(sums[lane % 2][word], lane / 2)
        == nibble(old sums[lane % 2][word], lane / 2) + Int(packed.has(members[word], lane))
    }
  } by {
    prove every i in 0..16 { nibble(old sums[lane % 2][word], i) < 15 } by {
      prove nibble(old sums[(2 * i + lane % 2) % 2][word], (2 * i + lane % 2) / 2) < 15
    }

    nibbles_add(old sums[lane % 2][word], members[word], lane)
  }

  for half in 0..2 {
    for word in 0..vector_words {
      sums[half][word] = plus_lanes(sums[half][word], members[word], half)
    }
  }
}

// Adds the even or the odd lanes of `members`.
inline fn plus_lanes(sums: u64, members: LaneSet, half: Half) -> u64 {
  sums +% ((members >> (2 * half)) & 0x1111_1111_1111_1111)
}

proof fn nibbles_add(sums: u64, members: LaneSet, lane: Lane) {
  require every i in 0..16 { nibble(sums, i) < 15 }

  claim nibble(plus_lanes(sums, members, lane % 2), lane / 2)
    == nibble(sums, lane / 2) + Int(packed.has(members, lane)) by bits
}

test "full batches don't carry into the next lane" {
  vectors = each(0, 15, 16, 255, 256, 510)
  counts = count_lanes(List.filled(vectors, u64(0b01_00_01)), (set, word) => if word == 1 {
    set
  } else {
    0
  })

  for lane, count in counts {
    expect count == if lane is 32 | 34 { vectors } else { 0 }
  }
}
