// A table of two-bit results, without the names of its rows and columns.
import parallel
import ./packed { Genotype, lanes }
import ./tiles { Tile, vector_words }

// The results in one vector. Both sides of a grid are padded to a multiple of this with missing
// results, so that vector loops have no edges to handle.
pub const block = vector_words * lanes

pub type Grid {
  pub readonly rows: Size,
  pub readonly columns: Size,
  pub readonly stride: Size,  // the words from one row to the next
  words: List<u64>,
}

// Makes a grid in which every result is missing.
pub fn Grid.new(rows: Size, columns: Size) -> Grid {
  stride = columns.round_up(block) / lanes
  Grid { rows, columns, stride, words: List.filled(rows.round_up(block) * stride, u64(0)) }
}

// Makes a grid by calling `fill` on each row, on all cores. It has to leave the padding alone.
pub fn Grid.filled_by<E>(
  rows: Size,
  columns: Size,
  fill: pure fn(Size, edit [u64]) fails E,
) -> Grid {
  var out = Grid(rows, columns)
  stride = out.stride
  if stride == 0 { return out }

  out.words[..rows * stride].parallel_chunks(
    stride,
    (start, edit row) => fill(start / stride, edit row),
  )
  out
}

// An edit has to leave the padding alone.
pub fn Grid.row(self, row: Size) -> edit [u64] {
  require row < @rows

  @words[row * @stride..(row + 1) * @stride]
}

pub fn Grid.at(self, row: Size, column: Size) -> Genotype {
  require row < @rows, column < @columns

  packed.at(@words[row * @stride + column / lanes], column % lanes)
}

pub fn Grid.set(edit self, row: Size, column: Size, genotype: Genotype) {
  require row < @rows, column < @columns

  edit word = @words[row * @stride + column / lanes]
  word = packed.replaced(word, column % lanes, genotype)
}

// Replaces each strip of `block` rows by the grid that `make` returns for its first row, on all
// cores. Returns what else each call returned.
pub fn Grid.fill_strips<T: Owned>(edit self, make: pure fn(Size) -> (Grid, T)) -> List<T> {
  (rows, columns, stride) = (@rows, @columns, @stride)
  bounds = List.filled_by(rows.ceil_div(block) + 1, index => index * block * stride)

  // allow(slow-guard): it tests one bound for each strip
  parallel.map_parts(edit @words, bounds, (index, edit words) => {
    (strip, extra) = make(index * block)
    if strip.rows != min(block, rows - index * block) or strip.columns != columns {
      panic("a strip has the shape of the rows that it replaces")
    }

    words.copy_from(strip.words)
    extra
  })
}

// Removes the other rows, and closes the gaps.
pub fn Grid.retain_rows(edit self, keep: fn(Size) -> Bool) {
  var kept: Size = 0
  for row in 0..@rows {
    if not keep(row) { continue }
    if kept != row { @words.copy_items(row * @stride, kept * @stride, @stride) }
    kept += 1
  }

  @rows = kept
  @words.truncate(kept.round_up(block) * @stride)
  @words[kept * @stride..].fill(0)
}

pub fn Grid.transposed(self) -> Grid {
  var out = Grid(@columns, @rows)
  if out.words.is_empty() { return out }

  stride = out.stride
  out.words.parallel_chunks(block * stride, (start, edit rows) => {
    transpose_block_column(@words, @stride, start / stride / lanes, edit rows, stride)
  })

  out
}

// Turns the `block` columns that begin at `first_word` of each row into the rows of `out`.
simd fn transpose_block_column(
  words: [u64],
  stride: Size,
  first_word: Size,
  edit out: [u64],
  out_stride: Size,
) {
  for band in 0..out_stride {
    var tile: Tile = [[0; vector_words]; lanes]
    for row in 0..lanes {
      start = (band * lanes + row) * stride + first_word
      vector = words[start..start + vector_words]
      for square in 0..vector_words { tile[row][square] = vector[square] }
    }

    tile = tiles.transposed_squares(tile)
    for square in 0..vector_words {
      for row in 0..lanes {
        out[(square * lanes + row) * out_stride + band] = tile[row][square]
      }
    }
  }
}
