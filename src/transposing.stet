// Transposing a table on several cores, without holding it all in memory.
//
// The columns are divided into bands. To read a band, each job takes its part of 256 rows, and
// transposes those squares. Once a band is complete, each column of squares is joined into 256 rows
// of the output. That frees the squares for the next band, which is read meanwhile.
import io
import ./bed { Shape }
import ./bed_file { BedFile }
import ./relay { Piece, Relay }
import ./squares { Vector, side, vector_bytes }

// The most squares across a band. A narrower one takes less memory, but more calls to read it.
const band_squares = 45

// Relays the rows of the transposed table to `write`.
pub fn relay_rows<E: Copy>(
  input: BedFile,
  max_width: Size = band_squares,
  write: concurrent fn() fails E | io.Error | relay.Stopped,
) {
  with Squares = Bands(input.shape, max_width, relay.maker_count()) {
    relay.run(piece_count(input.shape), write, () => make_pieces(input))
  }
}

type Square = List<Vector>

// The squares of one band that lie in one group of 256 rows.
data Block { band: Size, group: Size, squares: List<Square> }

type Bands {
  groups: Size,   // the squares down the table
  columns: Size,  // and across it
  width: Size,    // and across each band but the last
  started: Size = 0,
  blocks: List<List<List<Square>>>,  // by band and group
  unread: List<Size>,                // the blocks that each band still needs
  complete: Size = 0,                // the bands before the first that needs any
  spare: List<Square>,
}

locked port Squares = Bands { ready_columns, start_block, finish_block, take_column, recycle }

fn piece_count(shape: Shape) -> Size {
  if shape.rows == 0 { 0 } else { shape.columns.ceil_div(side) }
}

fn Bands.new(shape: Shape, max_width: Size, makers: Size) -> Bands {
  (groups, columns) = (shape.rows.ceil_div(side), piece_count(shape))
  count = columns.ceil_div(max_width)
  width = columns.ceil_div(max(count, 1))

  // With a few to spare, a band is complete before the one before it has all been written.
  spare_blocks = groups + groups / 8 + makers
  Bands {
    groups,
    columns,
    width,
    blocks: List.filled(count, List<List<Square>>.filled(groups, [])),
    unread: List.filled(count, groups),
    spare: List<Square>.filled(spare_blocks * width, []),
  }
}

fn Bands.ready_columns(self) -> Size { min(@complete * @width, @columns) }

fn Bands.start_block(edit self) -> (Block, Size)? {
  if @started == @blocks.size * @groups { return none }
  (band, group) = (@started / @groups, @started % @groups)
  width = min(@width, @columns - band * @width)
  if @spare.size < width { return none }

  @started += 1
  (Block { band, group, squares: @spare.split_off(@spare.size - width) }, band * @width)
}

fn Bands.finish_block(edit self, take block: Block) {
  @blocks[block.band][block.group] = take block.squares
  @unread[block.band] -= 1
  while @unread.get(@complete) == 0 {
    @complete += 1
    relay.progress.wake_all()
  }
}

fn Bands.take_column(edit self, column: Size) -> List<Square> {
  var taken = List<Square>()
  for edit block in @blocks[column / @width] { taken.push(block[column % @width].take()) }
  taken
}

fn Bands.recycle(edit self, take used: List<Square>) {
  @spare.append(used)
  relay.progress.wake_all()
}

type Job = join(Piece) | read_block(Block, Size) | stop

fn next_job() -> Job? {
  if Relay.start(Squares.ready_columns()) is some(piece) { return :join(piece) }
  if Squares.start_block() is some((block, column)) { return :read_block(block, column) }
  if Relay.is_all_started() { :stop } else { none }
}

// Makes pieces until there are none left to start.
fn make_pieces(input: BedFile) {
  var bytes = List<u8>()
  loop {
    match take relay.wait_for(next_job) {
      :read_block(block, column) => {
        var filled = block
        read_block(input, filled.group, column, edit filled.squares, edit bytes)
        Squares.finish_block(filled)
      }
      :join(piece) => {
        var filled = piece
        column = Squares.take_column(filled.number)
        row_size = input.shape.transposed().row_size()
        filled.resize(min(side, input.shape.columns - filled.number * side) * row_size)
        join(column, edit filled.bytes, row_size)
        Relay.finish(filled)
        Squares.recycle(column)
      }
      :stop => return
    }
  }
}

fn read_block(
  input: BedFile,
  group: Size,
  column: Size,
  edit block: [Square],
  edit bytes: List<u8>,
) {
  rows = min(side, input.shape.rows - group * side)
  skipped = column * vector_bytes
  size = min(block.size * vector_bytes, input.shape.row_size() - skipped)
  bytes.grow_to(rows * size + vector_bytes, 0)
  input.read_block(edit bytes[..rows * size], group * side, skipped, size)

  for i, edit square in block {
    square.grow_to(side, squares.zeros)
    squares.load(edit square[..rows], bytes[i * vector_bytes..], size)
    square[rows..].fill(squares.zeros)  // These become the unused bits of the output's rows.
    squares.transpose(edit square)
  }
}

// Fills each row of `out` with the same row of every square.
simd fn join(column: [Square], edit out: [u8], row_size: Size) {
  whole = row_size / vector_bytes
  rows = out.size / row_size
  for first in 0..rows by 8 {
    for group in 0..whole {
      square = column[group]
      if group + 4 < whole {
        for k in 0..8 { column[group + 4].prefetch(first + k) }
      }

      for row in first..min(first + 8, rows) {
        at = row * row_size + group * vector_bytes
        squares.store(square[row], edit out[at..at + vector_bytes])
      }
    }
  }

  if whole < column.size {
    for row in 0..rows {
      squares.store_start(column[whole][row], edit out.chunk(row, row_size)[whole * vector_bytes..])
    }
  }
}
