// Picking rows of a table by marker, however its file is arranged.
import cores
import ./bed { code_at }
import ./bed_file { BedFile }
import ./squares { Vector, side, vector_bytes }

pub type Results = in_file(BedFile) | transposed(slabs: List<Slab>, places: List<Size>)

// Some animals' results, in a block for each 256 of them. A block has a row for each marker, and
// the last has room to read a vector after it.
pub data Slab { animals: Size, markers: Size, bytes: List<u8> }

// Larger lists come straight from the system, with nothing to clear and little waste.
const slab_animals = 4 * side

fn Slab.row_size(self, first: Size) -> Size { min(side, @animals - first).ceil_div(4) }

// The bytes from the start of the block that begins with the animal `first`.
fn Slab.block(self, first: Size) -> edit [u8] { @bytes[first / 4 * @markers..] }

// Every marker is spread over the whole of a file that's by animal, so that's held in memory.
// `places` gives each table's markers new numbers, so that those used together lie together.
pub fn load(take files: List<BedFile>, places: [List<Size>]) -> List<Results> {
  var jobs = List<(Size, Size)>()
  for table, file in files {
    if file.shape.layout is :by_animal {
      for first in 0..file.shape.rows by slab_animals { jobs.push((table, first)) }
    }
  }

  var slabs = cores.map(jobs, ((table, first)) => read_slab(files[table], first, places[table]))
  slabs.reverse()

  var loaded = List<Results>()
  for table, file in take files {
    loaded.push(
      if file.shape.layout is :by_animal {
        count = file.shape.rows.ceil_div(slab_animals)
        :transposed(
          List.filled_by(count, _ => slabs.pop() else panic("each job made a slab")),
          places[table],
        )
      } else if file.has_short_rows() {
        :in_file(file.in_memory())
      } else {
        :in_file(file)
      }
    )
  }

  loaded
}

fn read_slab(file: BedFile, first_animal: Size, places: [Size]) -> Slab {
  (animals, markers) = (min(slab_animals, file.shape.rows - first_animal), file.shape.columns)
  bytes = List.filled(markers * animals.ceil_div(4) + vector_bytes, u8(0))
  var slab = Slab { animals, markers, bytes }

  stride = file.shape.row_size()
  var rows = List.filled(min(side, animals) * stride + vector_bytes, u8(0))
  for first in 0..animals by side {
    count = min(side, animals - first)
    file.read_block(edit rows[..count * stride], first_animal + first, 0, stride)
    row_size = slab.row_size(first)
    transpose_block(rows, count, stride, places, edit slab.block(first), row_size)
  }

  slab
}

fn transpose_block(
  rows: [u8],
  count: Size,
  stride: Size,
  places: [Size],
  edit block: [u8],
  row_size: Size,
) {
  // Each marker's row in the block has its code from each of the `count` rows.
  claim if squares.are_distinct(places) {
    every marker, place in places {
      every animal in 0..min(count, 4 * row_size) {
        code_at(block, row_size, place, animal) == code_at(rows, stride, animal, marker)
      }
    }
  }

  var square = List.filled(side, squares.zeros)
  for column in 0..places.size.ceil_div(side) {
    invariant if squares.are_distinct(places) {
      every marker in 0..min(column * side, places.size) {
        every animal in 0..min(count, 4 * row_size) {
          code_at(block, row_size, places[marker], animal) == code_at(rows, stride, animal, marker)
        }
      }
    }

    first = column * side
    squares.load(edit square[..count], rows[first / 4..], stride)
    spec loaded = square
    targets = places[first..].first_items(side)
    squares.transpose_while(edit square, row => {
      if targets.get(row) is some(target) { block.prefetch(target * row_size) }
    })

    squares.store_rows(square[..targets.size], edit block, row_size, targets)
    prove every marker in 0..first + targets.size {
      every animal in 0..min(count, 4 * row_size) {
        if squares.are_distinct(places) {
          code_at(block, row_size, places[marker], animal) == code_at(rows, stride, animal, marker)
        }
      }
    } by {
      if marker >= first {
        squares.code_is_in_byte(loaded[animal], marker - first)
        prove code_at(block, row_size, places[marker], animal)
          == squares.code(square[marker - first], animal)
        prove code_at(rows, stride, animal, marker) == squares.code(loaded[animal], marker - first)
      }
    }
  }
}

// Room for the rows that are read from files.
pub data Scratch { bytes: List<u8>, used: Size = 0 }

// Where the row for each lane is, among a slab's or from `start` in the scratch space. A lane that
// has no row gets any other.
pub type Picked { start: Size = 0, rows: List<Size> }

pub fn Results.pick(self, rows: [Size?], edit scratch: Scratch) -> Picked {
  file = match self {
    :in_file(file) => file
    :transposed(_, places) => return Picked { rows: rows.map(row => places[row else 0]) }
  }

  var picked = Picked { start: scratch.used, rows: [] }, wanted = List<Size>()
  for row in rows {
    picked.rows.push(if row is none { 0 } else { wanted.size })
    if row is some(number) { wanted.push(number) }
  }

  scratch.used += wanted.size * file.shape.row_size()
  scratch.bytes.grow_to(scratch.used + vector_bytes, 0)
  file.read_rows(edit scratch.bytes[picked.start..scratch.used], wanted)
  picked
}

// The bytes from the first row's results for the 256 animals from `first`, and the rows' stride.
fn Results.block(self, picked: Picked, scratch: Scratch, first: Size) -> ([u8], Size) {
  match self {
    :in_file(file) => (scratch.bytes[picked.start + first / 4..], file.shape.row_size())
    :transposed(slabs, _) => {
      slab = slabs[first / slab_animals]
      (slab.block(first % slab_animals), slab.row_size(first % slab_animals))
    }
  }
}

// Gives each of the 256 animals from `first` a vector, with the file's codes for the picked rows.
// Any rows past the table's last animal, and any lanes that have no row, hold nothing of use.
pub inline fn Results.load_square(
  self,
  picked: Picked,
  scratch: Scratch,
  first: Size,
  edit square: [Vector],
  prefetch: fn(Size),
) {
  claim square.size == side and picked.rows.size <= side
  claim if @block(picked, scratch, first) returns source {
    every lane, row in picked.rows {
      every animal, vector in square {
        squares.code(vector, lane) == code_at(source.0, source.1, row, animal)
      }
    }
  }

  (bytes, stride) = @block(picked, scratch, first)
  ahead = match self {
    :in_file(_) => bytes[min(2 * vector_bytes - 1, bytes.size)..]
    :transposed(slabs, _) => {
      next = first + side
      has_next = slabs.get(next / slab_animals) is some(slab) and next % slab_animals < slab.animals
      if has_next { @block(picked, scratch, next).0 } else { bytes }
    }
  }

  squares.load_picked(edit square[..picked.rows.size], bytes, stride, picked.rows)
  prove every lane, row in picked.rows {
    every animal in 0..side {
      squares.code(square[lane], animal) == code_at(bytes, stride, row, animal)
    }
  } by {
    squares.code_is_in_byte(square[lane], animal)
  }

  rows = picked.rows[..]
  squares.transpose_while(edit square, row => {
    if rows.get(row) is some(number) { ahead.prefetch(number * stride) }
    prefetch(row)
  })
}

// The byte that has one result's code, in its lane `animal % 4`.
pub inline fn Results.byte(self, picked: Picked, scratch: Scratch, lane: Size, animal: Size) -> u8 {
  (bytes, stride) = @block(picked, scratch, animal - animal % side)
  bytes[picked.rows[lane] * stride + animal % side / 4]
}
