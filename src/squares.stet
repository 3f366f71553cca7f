// Transposing squares of 256 by 256 results, with one vector to a row.
import hint
import ./packed { lanes }

pub const vector_words = 8
pub const vector_bytes = 8 * vector_words

// The results in one vector, and the vectors in one square.
pub const side = vector_words * lanes

pub type Vector = [u64; vector_words]
pub const zeros: Vector = [0; vector_words]

// Whether a vector of lane sets has a lane.
pub fn has(sets: Vector, lane: Size) -> Bool { packed.has(sets[lane / lanes], lane % lanes) }

pub fn add(edit sets: Vector, lane: Size) { sets[lane / lanes] |= u64(1) << (2 * (lane % lanes)) }

// Copies a vector from each of the rows that begin `stride` bytes apart. A row that ends sooner is
// followed by whatever comes next, so `bytes` needs room for that after its last.
pub simd fn load(edit vectors: [Vector], bytes: [u8], stride: Size) {
  for i in 0..vectors.size {
    bytes.prefetch(i * stride + 2 * vector_bytes)
    row = bytes[i * stride..i * stride + vector_bytes]
    for word in 0..vector_words { vectors[i][word] = row.load_le64(8 * word) }
  }
}

// Does the same for the rows that have these numbers.
pub simd fn load_picked(edit vectors: [Vector], bytes: [u8], stride: Size, rows: [Size]) {
  require vectors.size == rows.size

  for i, number in rows {
    row = bytes[number * stride..number * stride + vector_bytes]
    for word in 0..vector_words { vectors[i][word] = row.load_le64(8 * word) }
  }
}

// Stores the start of each vector as the row that has its number.
pub simd fn store_rows(vectors: [Vector], edit bytes: [u8], row_size: Size, rows: [Size]) {
  require vectors.size == rows.size

  for i, row in rows {
    if row_size == vector_bytes {
      store(vectors[i], edit bytes.chunk(row, vector_bytes))
    } else {
      store_start(vectors[i], edit bytes.chunk(row, row_size))
    }
  }
}

// Stores as much as fits of each of the picked vectors, `skipped` bytes into the next row.
pub simd fn store_picked(
  vectors: [Vector],
  picked: [Size],
  edit bytes: [u8],
  row_size: Size,
  skipped: Size,
) {
  if skipped + vector_bytes > row_size {
    for row, i in picked {
      store_start(vectors[i], edit bytes.chunk(row, row_size)[skipped..])
    }

    return
  }

  for row, i in picked {
    at = row * row_size + skipped
    store(vectors[i], edit bytes[at..at + vector_bytes])
  }
}

pub inline fn store(vector: Vector, edit bytes: [u8]) {
  require bytes.size == vector_bytes

  for word in 0..vector_words { bytes.store_le64(8 * word, vector[word]) }
}

// Stores as much of the vector as fits.
pub fn store_start(vector: Vector, edit bytes: [u8]) {
  require bytes.size <= vector_bytes

  var whole = [u8(0); vector_bytes]
  store(vector, edit whole)
  bytes.copy_from(whole[..bytes.size])
}

// Swaps the square's upper right and lower left quarters, and does the same inside every quarter,
// and so on down to single results. The swaps can be made in any order, so each group of rows gets
// four of them while it's in registers.
pub fn transpose(edit square: [Vector]) {
  transpose_while(edit square, _ => {})
}

// Also calls `prefetch` for each row's number, a few at a time, so that memory isn't left idle.
pub inline fn transpose_while(edit square: [Vector], prefetch: fn(Size)) {
  require square.size == side

  for step in 0..2 * group_rows {
    for row in 8 * step..8 * step + 8 { prefetch(row) }
    if step < group_rows {
      swap_near_rows(edit square.chunk(step, group_rows))
    } else {
      swap_far_rows(edit square, step - group_rows)
    }
  }
}

const group_rows = 16
type Group = [Vector; group_rows]

simd fn swap_near_rows(edit rows: [Vector]) {
  require rows.size == group_rows

  hint.no_inline()
  var group: Group = [zeros; group_rows]
  for row in 0..group_rows {
    for word in 0..vector_words { group[row][word] = rows[row][word] }
  }

  swapped = swap_lanes(swap_lanes(swap_lanes(swap_lanes(group, 8, 8), 4, 4), 2, 2), 1, 1)
  for row in 0..group_rows {
    for word in 0..vector_words { rows[row][word] = swapped[row][word] }
  }
}

// Works on every sixteenth row, from `first`.
simd fn swap_far_rows(edit square: [Vector], first: Size) {
  require square.size == side, first < group_rows

  hint.no_inline()
  var group: Group = [zeros; group_rows]
  for row in 0..group_rows {
    for word in 0..vector_words { group[row][word] = square[first + group_rows * row][word] }
  }

  swapped = swap_words(swap_words(swap_words(swap_lanes(group, 1, 16), 4), 2), 1)
  for row in 0..group_rows {
    for word in 0..vector_words { square[first + group_rows * row][word] = swapped[row][word] }
  }
}

// The bits of the quarters on the left, if each is this many lanes wide.
table left_quarters(width: Int) -> u64 {
  16   => 0x0000_0000_ffff_ffff
  8    => 0x0000_ffff_0000_ffff
  4    => 0x00ff_00ff_00ff_00ff
  2    => 0x0f0f_0f0f_0f0f_0f0f
  else => 0x3333_3333_3333_3333
}

// Trades runs of `width` lanes between the rows that are `distance` apart.
inline fn swap_lanes(group: Group, distance: Int, width: Int) -> Group {
  left = left_quarters(width)
  var out: Group = [zeros; group_rows]
  for row in 0..group_rows {
    for word in 0..vector_words {
      (upper, lower) = (group[row & ~distance][word], group[row | distance][word])
      out[row][word] = if (row & distance) == 0 {
        (upper & left) | ((lower <<% (2 * width)) & ~left)
      } else {
        ((upper >> (2 * width)) & left) | (lower & ~left)
      }
    }
  }

  out
}

// Trades runs of `width` words between the rows that are twice as far apart.
inline fn swap_words(group: Group, width: Int) -> Group {
  var out: Group = [zeros; group_rows]
  for row in 0..group_rows {
    for word in 0..vector_words {
      out[row][word] =
        group[(row & ~(2 * width)) | (2 * (word & width))][(word & ~width) | ((row / 2) & width)]
    }
  }

  out
}
