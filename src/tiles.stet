// Transposing squares of 32 by 32 results in vector registers.
import ./packed { Genotype, Lane, lanes }

// The words in one vector.
pub const vector_words = 4

// Four squares side by side, with one vector to a row.
pub type Tile = [[u64; vector_words]; lanes]

// Swaps each square's upper right and lower left quarters, then does the same inside every quarter,
// and so on down to single results.
pub inline fn transposed_squares(tile: Tile) -> Tile {
  claim every square in 0..vector_words {
    every row in 0..lanes {
      every column in 0..lanes {
        cell(result, square, row, column) == cell(tile, square, column, row)
      }
    }
  } by {
    five_swaps_transpose(tile, square, row, column)
  }

  swap_quarters(swap_quarters(swap_quarters(swap_quarters(swap_quarters(tile, 16), 8), 4), 2), 1)
}

proof fn five_swaps_transpose(tile: Tile, square: Int, row: Lane, column: Lane) {
  require 0 <= square < vector_words

  claim cell(
    swap_quarters(swap_quarters(swap_quarters(swap_quarters(swap_quarters(tile, 16), 8), 4), 2), 1),
    square,
    row,
    column,
  ) == cell(tile, square, column, row)

  t16 = swap_quarters(tile, 16)
  t8 = swap_quarters(t16, 8)
  t4 = swap_quarters(t8, 4)
  t2 = swap_quarters(t4, 2)
  (r1, c1) = (with_bit_of(row, column, 1), with_bit_of(column, row, 1))
  (r2, c2) = (with_bit_of(r1, c1, 2), with_bit_of(c1, r1, 2))
  (r4, c4) = (with_bit_of(r2, c2, 4), with_bit_of(c2, r2, 4))
  (r8, c8) = (with_bit_of(r4, c4, 8), with_bit_of(c4, r4, 8))
  prove with_bit_of(r8, c8, 16) == column and with_bit_of(c8, r8, 16) == row by bits
  swap_moves(t2, 1, square, row, column)
  swap_moves(t4, 2, square, r1, c1)
  swap_moves(t8, 4, square, r2, c2)
  swap_moves(t16, 8, square, r4, c4)
  swap_moves(tile, 16, square, r8, c8)
}

pub spec fn cell(tile: Tile, square: Int, row: Lane, column: Lane) -> Genotype {
  require 0 <= square < vector_words

  packed.at(tile[row][square], column)
}

// The side of a quarter.
type QuarterSide = Int where it is 1 | 2 | 4 | 8 | 16

// The bits of the quarters on the left.
table left_quarters(side: QuarterSide) -> u64 {
  16   => 0x0000_0000_ffff_ffff
  8    => 0x0000_ffff_0000_ffff
  4    => 0x00ff_00ff_00ff_00ff
  2    => 0x0f0f_0f0f_0f0f_0f0f
  else => 0x3333_3333_3333_3333
}

// A swap exchanges one bit of a result's row with the same bit of its column.
spec fn with_bit_of(index: Lane, other: Lane, side: QuarterSide) -> Lane {
  (index & ~side) | (other & side)
}

proof fn swap_moves(tile: Tile, side: QuarterSide, square: Int, row: Lane, column: Lane) {
  require 0 <= square < vector_words

  claim cell(swap_quarters(tile, side), square, row, column)
    == cell(tile, square, with_bit_of(row, column, side), with_bit_of(column, row, side))

  word_moves(tile[row & ~side][square], tile[row | side][square], row, column, side)
  prove with_bit_of(row, column, side)
    == if (column & side) == 0 { row & ~side } else { row | side } by bits
}

proof fn word_moves(upper: u64, lower: u64, row: Lane, column: Lane, side: QuarterSide) {
  claim packed.at(swapped_word(upper, lower, row, side), column) == packed.at(
    if (column & side) == 0 { upper } else { lower },
    with_bit_of(column, row, side),
  ) by bits
}

inline fn swap_quarters(tile: Tile, side: QuarterSide) -> Tile {
  claim every row in 0..lanes {
    every square in 0..vector_words {
      result[row][square]
        == swapped_word(tile[row & ~side][square], tile[row | side][square], row, side)
    }
  }

  var out: Tile = [[0; vector_words]; lanes]
  for row in 0..lanes {
    for square in 0..vector_words {
      out[row][square] =
        swapped_word(tile[row & ~side][square], tile[row | side][square], row, side)
    }
  }

  out
}

// What `row` holds after a swap, given the two rows that trade results, of which it's one.
inline fn swapped_word(upper: u64, lower: u64, row: Lane, side: QuarterSide) -> u64 {
  difference = ((upper >> (2 * side)) ^ lower) & left_quarters(side)
  if (row & side) == 0 { upper ^ (difference <<% (2 * side)) } else { lower ^ difference }
}
