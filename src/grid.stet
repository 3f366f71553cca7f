// A table of two-bit results, without the names of its rows and columns.
import parallel
import ./packed { Genotype, lanes }
import ./tiles { Tile, vector_words }

// The results in one vector. Both sides of a grid are padded to a multiple of this with missing
// results, so that vector loops have no edges to handle.
pub const block = vector_words * lanes

pub type Grid {
  pub readonly rows: Size,
  pub readonly columns: Size,
  pub readonly stride: Size,  // the words from one row to the next
  words: List<u64>,
}
  claim @stride == @columns.ceil_div(block) * vector_words
  claim @words.size == @rows.ceil_div(block) * block * @stride

// Makes a grid in which every result is missing.
pub fn Grid.new(rows: Size, columns: Size) -> Grid {
  stride = columns.ceil_div(block) * vector_words
  Grid { rows, columns, stride, words: List.filled(rows.ceil_div(block) * block * stride, u64(0)) }
}

// Makes a grid by calling `fill` on each row, on all cores. It has to leave the padding alone.
pub fn Grid.filled_by<E>(
  rows: Size,
  columns: Size,
  fill: pure fn(Size, edit [u64]) fails E,
) -> Grid {
  var out = Grid(rows, columns)
  stride = out.stride
  if stride == 0 { return out }

  out.words[..rows * stride].parallel_chunks(
    stride,
    (start, edit row) => fill(start / stride, edit row),
  )
  out
}

// An edit has to leave the padding alone.
pub fn Grid.row(self, row: Size) -> edit [u64] {
  require row < @rows

  @words[row * @stride..(row + 1) * @stride]
}

pub fn Grid.at(self, row: Size, column: Size) -> Genotype {
  require row < @rows, column < @columns

  packed.at(@words[row * @stride + column / lanes], column % lanes)
}

pub fn Grid.set(edit self, row: Size, column: Size, genotype: Genotype) {
  require row < @rows, column < @columns

  edit word = @words[row * @stride + column / lanes]
  word = packed.replaced(word, column % lanes, genotype)
}

// Replaces each strip of `block` rows by the grid that `make` returns for its first row, on all
// cores. Returns what else each call returned.
pub fn Grid.fill_strips<T: Owned>(edit self, make: pure fn(Size) -> (Grid, T)) -> List<T> {
  (rows, columns, stride) = (@rows, @columns, @stride)
  bounds = List.filled_by(rows.ceil_div(block) + 1, index => index * block * stride)

  // allow(slow-guard): it tests one bound for each strip
  parallel.map_parts(edit @words, bounds, (index, edit words) => {
    (strip, extra) = make(index * block)
    if strip.rows != min(block, rows - index * block) or strip.columns != columns {
      panic("a strip has the shape of the rows that it replaces")
    }

    words.copy_from(strip.words)
    extra
  })
}

// Removes the other rows, and closes the gaps.
pub fn Grid.retain_rows(edit self, keep: fn(Size) -> Bool) {
  var kept: Size = 0
  for row in 0..@rows {
    if not keep(row) { continue }
    if kept != row { @words.copy_items(row * @stride, kept * @stride, @stride) }
    kept += 1
  }

  @rows = kept
  @words.truncate(kept.ceil_div(block) * block * @stride)
  @words[kept * @stride..].fill(0)
}

pub fn Grid.transposed(self) -> Grid {
  claim result.rows == @columns and result.columns == @rows
  claim every row in 0..@rows {
    every column in 0..@columns { result.at(column, row) == @at(row, column) }
  } by {
    index_splits(column, row / lanes, result.stride)
  }

  var out = Grid(@columns, @rows)
  if out.words.is_empty() { return out }

  stride = out.stride
  out.words.parallel_chunks(block * stride, (start, edit rows) => {
    invariant every i in 0..start {
      is_column_word(out.words[i], @words, @stride, i / stride, i % stride)
    }

    transpose_block_column(@words, @stride, start / stride / lanes, edit rows, stride)
  })

  out
}

pub proof fn transposing_twice_restores(grid: Grid, row: Size, column: Size) {
  require row < grid.rows, column < grid.columns

  claim if grid.transposed() returns once {
    if once.transposed() returns twice {
      twice.rows == grid.rows
        and twice.columns == grid.columns
        and twice.at(row, column) == grid.at(row, column)
    }
  }
}

// Whether `word` has a column's results, for one band of 32 rows.
spec fn is_column_word(word: u64, words: [u64], stride: Int, column: Int, band: Int) -> Bool {
  opaque
  column >= 0 and every lane in 0..lanes {
    words.get((band * lanes + lane) * stride + column / lanes) is some(source)
      and packed.at(word, lane) == packed.at(source, column % lanes)
  }
}

// Turns the `block` columns that begin at `first_word` of each row into the rows of `out`.
simd fn transpose_block_column(
  words: [u64],
  stride: Size,
  first_word: Size,
  edit out: [u64],
  out_stride: Size,
) {
  require out_stride > 0, out.size == block * out_stride

  claim every i in 0..out.size {
    is_column_word(out[i], words, stride, first_word * lanes + i / out_stride, i % out_stride)
  }

  for band in 0..out_stride {
    store_band(edit out, out_stride, band, transposed_band(words, stride, first_word, band))
  }
}

inline fn transposed_band(words: [u64], stride: Size, first_word: Size, band: Size) -> Tile {
  claim every column in 0..block {
    is_column_word(
      result[column % lanes][column / lanes],
      words,
      stride,
      first_word * lanes + column,
      band,
    )
  }

  var tile: Tile = [[0; vector_words]; lanes]
  for row in 0..lanes {
    invariant every done in 0..row {
      every square in 0..vector_words {
        words.get((band * lanes + done) * stride + first_word + square) == tile[done][square]
      }
    }

    start = (band * lanes + row) * stride + first_word
    vector = words[start..start + vector_words]
    for square in 0..vector_words { tile[row][square] = vector[square] }
  }

  turned = tiles.transposed_squares(tile)
  prove every column in 0..block {
    every row in 0..lanes {
      tiles.cell(turned, column / lanes, column % lanes, row)
        == tiles.cell(tile, column / lanes, row, column % lanes)
    }
  }

  turned
}

inline fn store_band(edit out: [u64], stride: Size, band: Size, tile: Tile) {
  require band < stride, out.size == block * stride

  claim every i in 0..out.size {
    out[i]
      == if i % stride == band { tile[i / stride % lanes][i / stride / lanes] } else { old out[i] }
  }

  for square in 0..vector_words {
    for row in 0..lanes {
      out[(square * lanes + row) * stride + band] = tile[row][square]
    }
  }
}
