// Transposing a table on several cores, without holding it all in memory.
//
// The columns are divided into bands. To read a band, each job takes its part of 256 rows, and
// transposes those squares. Once a band is complete, each column of squares is joined into 256 rows
// of the output. That frees the squares for the next band, which is read meanwhile.
import io
import ./bed { Shape }
import ./bed_file { BedFile }
import ./relay { Piece, Relay }
import ./squares { Vector, side, vector_bytes }

part whole_table, proofs/transposing

// The most squares across a band. A narrower one takes less memory, but more calls to read it.
const band_squares = 45

// Relays the rows of the transposed table to `write`.
pub fn relay_rows<E: Copy>(
  input: BedFile,
  max_width: Size = band_squares,
  write: concurrent fn() fails E | io.Error | relay.Stopped,
) {
  with Squares = Bands(input.shape, max_width, relay.maker_count()) {
    relay.run(piece_count(input.shape), write, () => make_pieces(input))
  }
}

type Square = List<Vector>

// The squares of one band that lie in one group of 256 rows.
data Block { band: Size, group: Size, first_column: Size, squares: List<Square> }

// The code that belongs at a row and column of the transposed table. Its unused bits are zero.
spec fn mirrored(shape: Shape, file: [u8], row: Size, column: Int) -> Int {
  if column < shape.rows { shape.code(file, column, row) } else { 0 }
}

// Whether this is the transposed square from that group of the file's rows and that column.
spec fn is_square(square: [Vector], shape: Shape, file: [u8], group: Int, column: Int) -> Bool {
  opaque
  square.size == side and column >= 0 and every row in 0..min(side, shape.columns - column * side) {
    every lane in 0..side {
      squares.code(square[row], lane)
        == mirrored(shape, file, column * side + row, group * side + lane)
    }
  }
}

spec fn Block.is_from(self, shape: Shape, file: [u8]) -> Bool {
  every i, square in @squares { is_square(square, shape, file, @group, @first_column + i) }
}

// Whether these are just the transposed table's rows from `first` up to `end`.
spec fn are_rows(bytes: [u8], shape: Shape, file: [u8], first: Int, end: Int) -> Bool {
  row_size = shape.rows.ceil_div(4)
  0 <= first
    and end <= shape.columns
    and bytes.size == (end - first) * row_size
    and every row in 0..end - first {
      every column in 0..4 * row_size {
        bed.code_at(bytes, row_size, row, column) == mirrored(shape, file, first + row, column)
      }
    }
}

spec fn is_piece(bytes: [u8], shape: Shape, file: [u8], number: Int) -> Bool {
  are_rows(bytes, shape, file, number * side, min((number + 1) * side, shape.columns))
}

// A square that hasn't been read is empty, and joining it panics.
spec fn is_column(column: [Square], shape: Shape, file: [u8], number: Int) -> Bool {
  every group, square in column {
    square.is_empty() or is_square(square, shape, file, group, number)
  }
}

type Bands {
  groups: Size,   // the squares down the table
  columns: Size,  // and across it
  width: Size,    // and across each band but the last
  started: Size = 0,
  blocks: List<List<List<Square>>>,  // by band and group
  unread: List<Size>,                // the blocks that each band still needs
  complete: Size = 0,                // the bands before the first that needs any
  spare: List<Square>,
}
  // Whatever order the cores call these in, no square is changed or put in another's place.
  claim every method except [finish_block] {
    every shape: Shape {
      every file: List<u8> {
        if (old self).are_from(shape, file) { @are_from(shape, file) }
      }
    }
  }

// Every square that has been read, and hasn't been taken, is the file's for its place.
spec fn Bands.are_from(self, shape: Shape, file: [u8]) -> Bool {
  every band, blocks in @blocks {
    every group, block in blocks {
      every i, square in block {
        square.is_empty() or is_square(square, shape, file, group, band * @width + i)
      }
    }
  }
}

locked port Squares = Bands { ready_columns, start_block, finish_block, take_column, recycle }

fn piece_count(shape: Shape) -> Size {
  if shape.rows == 0 { 0 } else { shape.columns.ceil_div(side) }
}

fn Bands.new(shape: Shape, max_width: Size, makers: Size) -> Bands {
  claim every file: List<u8> { result.are_from(shape, file) }

  (groups, columns) = (shape.rows.ceil_div(side), piece_count(shape))
  count = columns.ceil_div(max_width)
  width = columns.ceil_div(max(count, 1))

  // With a few to spare, a band is complete before the one before it has all been written.
  spare_blocks = groups + groups / 8 + makers
  Bands {
    groups,
    columns,
    width,
    blocks: List.filled(count, List<List<Square>>.filled(groups, [])),
    unread: List.filled(count, groups),
    spare: List<Square>.filled(spare_blocks * width, []),
  }
}

fn Bands.ready_columns(self) -> Size { min(@complete * @width, @columns) }

fn Bands.start_block(edit self) -> Block? {
  if @started == @blocks.size * @groups { return none }
  (band, group) = (@started / @groups, @started % @groups)
  width = min(@width, @columns - band * @width)
  if @spare.size < width { return none }

  @started += 1
  Block { band, group, first_column: band * @width, squares: @spare.split_off(@spare.size - width) }
}

fn Bands.finish_block(edit self, take block: Block) {
  require block.first_column == block.band * @width

  claim every shape: Shape {
    every file: List<u8> {
      if (old self).are_from(shape, file) and block.is_from(shape, file) { @are_from(shape, file) }
    }
  }

  @blocks[block.band][block.group] = take block.squares
  @unread[block.band] -= 1
  while @unread.get(@complete) == 0 {
    @complete += 1
    relay.progress.wake_all()
  }
}

fn Bands.take_column(edit self, column: Size) -> List<Square> {
  claim every shape: Shape {
    every file: List<u8> {
      if (old self).are_from(shape, file) { is_column(result, shape, file, column) }
    }
  }

  take_squares(edit @blocks[column / @width], column % @width)
}

fn take_squares(edit blocks: [List<Square>], index: Size) -> List<Square> {
  claim result.size == blocks.size and every group, block in old blocks {
    block.get(index) == result[group] and blocks[group] == block.with_item_at(index, [])
  }

  var taken = List<Square>()
  for edit block in blocks { taken.push(block[index].take()) }
  taken
}

fn Bands.recycle(edit self, take used: List<Square>) {
  @spare.append(used)
  relay.progress.wake_all()
}

type Job = join(Piece) | read_block(Block) | stop

fn next_job() -> Job? {
  if Relay.start(Squares.ready_columns()) is some(piece) { return :join(piece) }
  if Squares.start_block() is some(block) { return :read_block(block) }
  if Relay.is_all_started() { :stop } else { none }
}

// Makes pieces until there are none left to start.
fn make_pieces(input: BedFile) {
  // A core only hands in squares of the file, and if it's only handed those, its pieces are right.
  claim before Squares.finish_block(block) {
    every file: List<u8> {
      if input.holds(file) { block.is_from(input.shape, file) }
    }
  }

  claim before Relay.finish(piece) {
    last Squares.take_column(number) returned column
      and number == piece.number
      and every file: List<u8> {
        if is_column(column, input.shape, file, number) {
          is_piece(piece.bytes, input.shape, file, number)
        }
      }
  }

  claim never uses files except [files.read]

  var bytes = List<u8>()
  loop {
    match take relay.wait_for(next_job) {
      :read_block(block) => {
        var filled = block
        read_block(input, edit filled, edit bytes)
        Squares.finish_block(filled)
      }
      :join(piece) => {
        var filled = piece
        column = Squares.take_column(filled.number)
        fill_piece(input.shape, column, edit filled)
        Relay.finish(filled)
        Squares.recycle(column)
      }
      :stop => return
    }
  }
}

// It reads the block's part of the file into `bytes`.
fn read_block(input: BedFile, edit block: Block, edit bytes: List<u8>) {
  claim block == Block { ..old block, squares: block.squares }
  claim every file: List<u8> {
    if succeeds and input.holds(file) { block.is_from(input.shape, file) }
  }

  rows = min(side, input.shape.rows - block.group * side)
  skipped = block.first_column * vector_bytes
  size = min(block.squares.size * vector_bytes, input.shape.row_size() - skipped)
  bytes.grow_to(rows * size + vector_bytes, 0)
  input.read_block(edit bytes[..rows * size], block.group * side, skipped, size)
  cut_squares(bytes, rows, size, edit block.squares)
}

// Cuts `rows` rows of `size` bytes into squares, and transposes each.
fn cut_squares(bytes: [u8], rows: Size, size: Size, edit block: [Square]) {
  claim every i, square in block { is_cut(square, bytes, rows, size, i) }

  for i, edit square in block { cut_square(bytes, rows, size, i, edit square) }
}

fn cut_square(bytes: [u8], rows: Size, size: Size, number: Size, edit square: Square) {
  claim is_cut(square, bytes, rows, size, number)

  square.grow_to(side, squares.zeros)
  squares.load(edit square[..rows], bytes[number * vector_bytes..], size)
  square[rows..].fill(squares.zeros)  // These become the unused bits of the output's rows.
  prove every row in 0..rows {
    every column in 0..side {
      squares.code(square[row], column)
        == bed.code_in(bed.byte_at(bytes, size, row, number * vector_bytes + column / 4), column)
    }
  } by {
    squares.code_is_in_byte(square[row], column)
  }

  squares.transpose(edit square)
}

fn fill_piece(shape: Shape, column: [Square], edit piece: Piece) {
  claim piece.number == old piece.number
  claim every file: List<u8> {
    if is_column(column, shape, file, piece.number) {
      is_piece(piece.bytes, shape, file, piece.number)
    }
  } by {
    joined_is_piece(piece.bytes, column, shape, file, piece.number)
  }

  row_size = shape.transposed().row_size()
  rows = min(side, shape.columns - piece.number * side)
  piece.resize(rows * row_size)
  join(column, edit piece.bytes, rows, row_size)
}

// Rows are joined this many at a time, so that each square is read in runs.
const batch_rows = 8

// Fills each row of `out` with the same row of every square.
simd fn join(column: [Square], edit out: [u8], rows: Size, row_size: Size) {
  require column.size == row_size.ceil_div(vector_bytes)

  claim every row in 0..rows {
    every index in 0..row_size { is_joined(out, column, row_size, row, index) }
  }

  for batch in 0..rows.ceil_div(batch_rows) {
    first = batch * batch_rows
    end = min(first + batch_rows, rows)
    for group, square in column {
      if column.get(group + 4) is some(later) {
        for k in 0..batch_rows { later.prefetch(first + k) }
      }

      for next in first..end {
        invariant every row in 0..end {
          every index in 0..row_size {
            if row < first or index < (group + Int(row < next)) * vector_bytes {
              is_joined(out, column, row_size, row, index)
            }
          }
        }

        squares.store_in_row(square[next], edit out, row_size, next, group * vector_bytes)
      }
    }
  }
}
