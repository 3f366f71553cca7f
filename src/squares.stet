// Transposing squares of 256 by 256 results, with one vector to a row.
import ./bed { byte_at }
import ./packed { Genotype, Lane, lanes }

pub const vector_words = 8
pub const vector_bytes = 8 * vector_words

// The results in one vector, and the vectors in one square.
pub const side = vector_words * lanes

pub type Vector = [u64; vector_words]
pub const zeros: Vector = [0; vector_words]

// Whether a vector of lane sets has a lane.
pub fn has(sets: Vector, lane: Index) -> Bool { packed.has(sets[lane / lanes], lane % lanes) }

pub fn add(edit sets: Vector, lane: Index) {
  claim every other in 0..side { has(sets, other) == (other == lane or has(old sets, other)) }

  sets[lane / lanes] = packed.adding(sets[lane / lanes], lane % lanes)
}

pub fn set_of(members: [Size]) -> Vector {
  claim every lane in 0..side { has(result, lane) == members.has(lane) }

  var sets = zeros
  for lane in members { add(edit sets, lane) }
  sets
}

// Copies a vector from each of the rows that begin `stride` bytes apart. A row that ends sooner is
// followed by whatever comes next, so `bytes` needs room for that after its last.
pub simd fn load(edit vectors: [Vector], bytes: [u8], stride: Size) {
  claim every i, vector in vectors {
    every index in 0..vector_bytes { byte_of(vector, index) == byte_at(bytes, stride, i, index) }
  }

  for i in 0..vectors.size {
    bytes.prefetch(i * stride + 2 * vector_bytes)
    vectors[i] = loaded(bytes[i * stride..i * stride + vector_bytes])
  }
}

inline fn loaded(bytes: [u8]) -> Vector {
  require bytes.size == vector_bytes

  claim every i, byte in bytes { byte_of(result, i) == byte }

  var vector = zeros
  for word in 0..vector_words { vector[word] = bytes.load_le64(8 * word) }
  vector
}

// Does the same for the rows that have these numbers.
pub simd fn load_picked(edit vectors: [Vector], bytes: [u8], stride: Size, rows: [Size]) {
  require vectors.size == rows.size

  claim every i, vector in vectors {
    every index in 0..vector_bytes {
      byte_of(vector, index) == byte_at(bytes, stride, rows[i], index)
    }
  }

  for i, number in rows {
    vectors[i] = loaded(bytes[number * stride..number * stride + vector_bytes])
  }
}

// Stores the start of each vector as the row that has its number.
pub simd fn store_rows(vectors: [Vector], edit bytes: [u8], row_size: Size, rows: [Size]) {
  require vectors.size == rows.size, 0 < row_size <= vector_bytes

  claim if are_distinct(rows) {
    every i, row in rows {
      every index in 0..row_size {
        byte_at(bytes, row_size, row, index) == byte_of(vectors[i], index)
      }
    }
  }

  claim every other: Size {
    every index in 0..row_size {
      rows.has(other)
        or byte_at(bytes, row_size, other, index) == byte_at(old bytes, row_size, other, index)
    }
  }

  for i, row in rows { store_in_row(vectors[i], edit bytes, row_size, row, 0) }
}

pub spec fn are_distinct(rows: [Size]) -> Bool {
  every j in 0..rows.size {
    every i in 0..j { rows[i] != rows[j] }
  }
}

// Stores as much as fits of each of the picked vectors, `skipped` bytes into the next row.
pub simd fn store_picked(
  vectors: [Vector],
  picked: [Size],
  edit bytes: [u8],
  row_size: Size,
  skipped: Size,
) {
  require skipped < row_size

  claim every i in picked { i < vectors.size }
  claim every row, i in picked {
    every index in 0..row_size {
      byte_at(bytes, row_size, row, index)
        == if skipped <= index < skipped + vector_bytes {
          byte_of(vectors[i], index - skipped)
        } else {
          byte_at(old bytes, row_size, row, index)
        }
    }
  }

  for row, i in picked {
    invariant every done in 0..row { picked[done] < vectors.size }
    invariant every other in 0..picked.size {
      every index in 0..row_size {
        byte_at(bytes, row_size, other, index)
          == if other < row and skipped <= index < skipped + vector_bytes {
            byte_of(vectors[picked[other]], index - skipped)
          } else {
            byte_at(old bytes, row_size, other, index)
          }
      }
    }

    store_in_row(vectors[i], edit bytes, row_size, row, skipped)
  }
}

// Stores as much of the vector as fits in the row, after its first `skipped` bytes.
pub inline fn store_in_row(
  vector: Vector,
  edit bytes: [u8],
  row_size: Size,
  row: Size,
  skipped: Size,
) {
  proved require skipped < row_size

  claim every other: Size {
    every index in 0..row_size {
      byte_at(bytes, row_size, other, index)
        == if other == row and skipped <= index < skipped + vector_bytes {
          byte_of(vector, index - skipped)
        } else {
          byte_at(old bytes, row_size, other, index)
        }
    }
  }

  at = row * row_size + skipped
  if skipped + vector_bytes <= row_size {
    store(vector, edit bytes[at..at + vector_bytes])
  } else {
    store_start(vector, edit bytes[at..at + row_size - skipped])
  }
}

pub inline fn store(vector: Vector, edit bytes: [u8]) {
  require bytes.size == vector_bytes

  claim every i, byte in bytes { byte == byte_of(vector, i) }

  for word in 0..vector_words { bytes.store_le64(8 * word, vector[word]) }
}

// Stores as much of the vector as fits.
pub fn store_start(vector: Vector, edit bytes: [u8]) {
  require bytes.size <= vector_bytes

  claim every i, byte in bytes { byte == byte_of(vector, i) }

  var whole = [u8(0); vector_bytes]
  store(vector, edit whole)
  bytes.copy_from(whole[..bytes.size])
}

pub spec fn byte_of(vector: Vector, index: Int) -> u8 {
  require 0 <= index < vector_bytes

  u8((vector[index / 8] >> (8 * (index % 8))) & 0xff)
}

// The two bits that `cell` reads.
pub spec fn code(vector: Vector, column: Index) -> Int { Int(cell(vector, column)) }

pub proof fn code_is_in_byte(vector: Vector, column: Index) {
  claim code(vector, column) == bed.code_in(byte_of(vector, column / 4), column)
}

pub type Index = Int where 0 <= it < side

// One of a vector's results.
pub spec fn cell(vector: Vector, column: Index) -> Genotype {
  packed.at(vector[column / lanes], column % lanes)
}

// Swaps the square's upper right and lower left quarters, and does the same inside every quarter,
// and so on down to single results. The swaps can be made in any order, so each group of rows gets
// four of them while it's in registers.
pub fn transpose(edit square: [Vector]) {
  require square.size == side

  claim every row in 0..side {
    every column in 0..side { cell(square[row], column) == cell(old square[column], row) }
  }

  transpose_while(edit square, _ => {})
}

// Also calls `prefetch` for each row's number, a few at a time, so that memory isn't left idle.
pub inline fn transpose_while(edit square: [Vector], prefetch: fn(Size)) {
  require square.size == side

  claim every row in 0..side {
    every column in 0..side { cell(square[row], column) == cell(old square[column], row) }
  }

  for group in 0..group_rows {
    invariant every row in 0..group * group_rows {
      every column in 0..side {
        cell(square[row], column) == cell(old square[near(row, column)], near(column, row))
      }
    }

    invariant every row in group * group_rows..side { square[row] == old square[row] }

    for row in 8 * group..8 * group + 8 { prefetch(row) }
    swap_near_rows(edit square, group * group_rows)
  }

  for first in 0..group_rows {
    invariant every row in 0..side {
      every column in 0..side {
        cell(square[row], column)
          == if row % group_rows < first {
            cell(old square[column], row)
          } else {
            cell(old square[near(row, column)], near(column, row))
          }
      }
    }

    for row in 8 * first..8 * first + 8 { prefetch(side / 2 + row) }
    swap_far_rows(edit square, first)
  }
}

const group_rows = 16
type Member = Int where 0 <= it < group_rows
pub type Word = Int where 0 <= it < vector_words
type Group = [Vector; group_rows]

// The index in the same group as `index`, that has the place of `other` in its own.
spec fn near(index: Index, other: Index) -> Index {
  index / group_rows * group_rows + other % group_rows
}

// Works on sixteen rows together, from `first`.
simd fn swap_near_rows(edit square: [Vector], first: Size) {
  require square.size == side, first < side, first % group_rows == 0

  claim every row in first..first + group_rows {
    every column in 0..side {
      cell(square[row], column) == cell(old square[near(row, column)], near(column, row))
    }
  }

  claim every row in 0..side {
    if row < first or row >= first + group_rows { square[row] == old square[row] }
  }

  var group: Group = [zeros; group_rows]
  for row in 0..group_rows { group[row] = square[first + row] }
  swapped = near_swaps(group)
  for row in 0..group_rows { square[first + row] = swapped[row] }
}

// Works on every sixteenth row, from `first`.
simd fn swap_far_rows(edit square: [Vector], first: Member) {
  require square.size == side

  claim every row in 0..side {
    every column in 0..side {
      cell(square[row], column)
        == if row % group_rows == first {
          cell(old square[near(column, row)], near(row, column))
        } else {
          cell(old square[row], column)
        }
    }
  }

  var group: Group = [zeros; group_rows]
  for row in 0..group_rows { group[row] = square[first + group_rows * row] }
  swapped = far_swaps(group)
  for row in 0..group_rows { square[first + group_rows * row] = swapped[row] }
}

inline fn near_swaps(group: Group) -> Group {
  claim every row in 0..group_rows {
    every column in 0..side {
      cell(result[row], column) == cell(group[column % group_rows], near(column, row))
    }
  } by {
    near_swaps_move(group, row, column / lanes, column % lanes)
  }

  swap_lanes(swap_lanes(swap_lanes(swap_lanes(group, 8), 4), 2), 1)
}

inline fn far_swaps(group: Group) -> Group {
  claim every row in 0..group_rows {
    every column in 0..side {
      cell(result[row], column) == cell(group[column / group_rows], near(row * group_rows, column))
    }
  } by {
    far_swaps_move(group, row, column / lanes, column % lanes)
  }

  swap_words(swap_words(swap_words(swap_lanes(group, 16), 4), 2), 1)
}

// How many lanes or words wide a quarter is.
type Width = Int where it is 1 | 2 | 4 | 8 | 16

// The bits of the quarters on the left.
table left_quarters(width: Width) -> u64 {
  16   => 0x0000_0000_ffff_ffff
  8    => 0x0000_ffff_0000_ffff
  4    => 0x00ff_00ff_00ff_00ff
  2    => 0x0f0f_0f0f_0f0f_0f0f
  else => 0x3333_3333_3333_3333
}

// How far apart in their group two rows are that trade runs of `width` lanes.
inline fn distance(width: Width) -> Width {
  if width == group_rows { 1 } else { width }
}

inline fn swap_lanes(group: Group, width: Width) -> Group {
  claim every row in 0..group_rows {
    every word in 0..vector_words { result[row][word] == swapped_word(group, row, word, width) }
  }

  var out: Group = [zeros; group_rows]
  for row in 0..group_rows {
    for word in 0..vector_words { out[row][word] = swapped_word(group, row, word, width) }
  }

  out
}

inline fn swapped_word(group: Group, row: Member, word: Word, width: Width) -> u64 {
  (upper, lower) = (group[row & ~distance(width)][word], group[row | distance(width)][word])
  traded(upper, lower, (row & distance(width)) == 0, width)
}

// What one of two words holds once they've traded runs of `width` lanes.
inline fn traded(upper: u64, lower: u64, is_upper: Bool, width: Width) -> u64 {
  left = left_quarters(width)
  if is_upper {
    (upper & left) | ((lower <<% (2 * width)) & ~left)
  } else {
    ((upper >> (2 * width)) & left) | (lower & ~left)
  }
}

// Trades runs of `width` words between the rows that are twice as far apart.
inline fn swap_words(group: Group, width: Width) -> Group {
  require width <= 4

  claim every row in 0..group_rows {
    every word in 0..vector_words {
      result[row][word] == group[source_row(row, word, width)][source_word(row, word, width)]
    }
  }

  var out: Group = [zeros; group_rows]
  for row in 0..group_rows {
    for word in 0..vector_words {
      out[row][word] = group[source_row(row, word, width)][source_word(row, word, width)]
    }
  }

  out
}

inline fn source_row(row: Member, word: Word, width: Width) -> Member {
  (row & ~(2 * width)) | (2 * (word & width))
}

inline fn source_word(row: Member, word: Word, width: Width) -> Word {
  (word & ~width) | ((row / 2) & width)
}

// A swap exchanges one bit of a result's row with one bit of its column.
spec fn row_before(row: Member, lane: Lane, width: Width) -> Member {
  if (lane & width) == 0 { row & ~distance(width) } else { row | distance(width) }
}

spec fn lane_before(row: Member, lane: Lane, width: Width) -> Lane {
  if (row & distance(width)) == 0 { lane & ~width } else { lane | width }
}

proof fn lanes_move(group: Group, width: Width, row: Member, word: Word, lane: Lane) {
  claim packed.at(swap_lanes(group, width)[row][word], lane)
    == packed.at(group[row_before(row, lane, width)][word], lane_before(row, lane, width))

  (upper, lower) = (group[row & ~distance(width)][word], group[row | distance(width)][word])
  trade_moves(upper, lower, (row & distance(width)) == 0, width, lane)
}

proof fn trade_moves(upper: u64, lower: u64, is_upper: Bool, width: Width, lane: Lane) {
  claim packed.at(traded(upper, lower, is_upper, width), lane) == packed.at(
    if (lane & width) == 0 { upper } else { lower },
    if is_upper { lane & ~width } else { lane | width },
  ) by bits
}

proof fn near_swaps_move(group: Group, row: Member, word: Word, lane: Lane) {
  claim packed.at(
    swap_lanes(swap_lanes(swap_lanes(swap_lanes(group, 8), 4), 2), 1)[row][word],
    lane,
  ) == packed.at(group[lane % 16][word], lane / 16 * 16 + row)

  g8 = swap_lanes(group, 8)
  g4 = swap_lanes(g8, 4)
  g2 = swap_lanes(g4, 2)
  (r1, l1) = (row_before(row, lane, 1), lane_before(row, lane, 1))
  (r2, l2) = (row_before(r1, l1, 2), lane_before(r1, l1, 2))
  (r4, l4) = (row_before(r2, l2, 4), lane_before(r2, l2, 4))
  prove row_before(r4, l4, 8) == lane % 16
    and lane_before(r4, l4, 8) == lane / 16 * 16 + row by bits
  lanes_move(g2, 1, row, word, lane)
  lanes_move(g4, 2, r1, word, l1)
  lanes_move(g8, 4, r2, word, l2)
  lanes_move(group, 8, r4, word, l4)
}

proof fn far_swaps_move(group: Group, row: Member, word: Word, lane: Lane) {
  claim packed.at(
    swap_words(swap_words(swap_words(swap_lanes(group, 16), 4), 2), 1)[row][word],
    lane,
  ) == packed.at(group[2 * word + lane / 16][row / 2], row % 2 * 16 + lane % 16)

  g16 = swap_lanes(group, 16)
  g4 = swap_words(g16, 4)
  g2 = swap_words(g4, 2)
  (r1, w1) = (source_row(row, word, 1), source_word(row, word, 1))
  (r2, w2) = (source_row(r1, w1, 2), source_word(r1, w1, 2))
  (r4, w4) = (source_row(r2, w2, 4), source_word(r2, w2, 4))
  prove w4 == row / 2 and row_before(r4, lane, 16) == 2 * word + lane / 16 by bits
  prove lane_before(r4, lane, 16) == row % 2 * 16 + lane % 16 by bits
  prove g2[r1][w1] == g4[r2][w2]
  lanes_move(group, 16, r4, w4, lane)
}
