// Picking rows of a table by marker, however its file is arranged.
import cores
import ./bed_file { BedFile }
import ./squares { Vector, side, vector_bytes }

pub type Results = in_file(BedFile) | transposed(slabs: List<Slab>, places: List<Size>)

// The results of up to 256 animals, with a row for each marker, and room to read a vector after it.
pub data Slab { row_size: Size, bytes: List<u8> }

// A shorter row isn't worth a call to read it.
const min_row_size = 1024

// Every marker is spread over the whole of a file that's by animal, so that's held in memory.
// `places` gives each table's markers new numbers, so that those used together lie together.
pub fn load(take files: List<BedFile>, places: [List<Size>]) -> List<Results> {
  var jobs = List<(Size, Size)>()
  for table, file in files {
    if file.shape.layout is :by_animal {
      for first in 0..file.shape.rows by side { jobs.push((table, first)) }
    }
  }

  var slabs = cores.map(jobs, ((table, first)) => read_slab(files[table], first, places[table]))
  slabs.reverse()

  var loaded = List<Results>()
  for table, file in take files {
    loaded.push(
      if file.shape.layout is :by_animal {
        count = file.shape.rows.ceil_div(side)
        :transposed(
          List.filled_by(count, _ => slabs.pop() else panic("each job made a slab")),
          places[table],
        )
      } else if file.shape.row_size() < min_row_size {
        :in_file(file.in_memory())
      } else {
        :in_file(file)
      }
    )
  }

  loaded
}

fn read_slab(file: BedFile, first_animal: Size, places: [Size]) -> Slab {
  (animals, markers) = (min(side, file.shape.rows - first_animal), file.shape.columns)
  stride = file.shape.row_size()
  var rows = List.filled(animals * stride + vector_bytes, u8(0))
  file.read_block(edit rows[..animals * stride], first_animal, 0, stride)

  row_size = animals.ceil_div(4)
  var bytes = List.filled(markers * row_size + vector_bytes, u8(0))
  var square = List.filled(side, squares.zeros)
  for first in 0..markers by side {
    squares.load(edit square[..animals], rows[first / 4..], stride)
    targets = places[first..].first_items(side)
    squares.transpose_while(edit square, row => {
      if targets.get(row) is some(target) { bytes.prefetch(target * row_size) }
    })

    squares.store_rows(square[..targets.size], edit bytes, row_size, targets)
  }

  Slab { row_size, bytes }
}

// Room for the rows that are read from files.
pub data Scratch { bytes: List<u8>, used: Size = 0 }

// Where the row for each lane is, among a slab's or from `start` in the scratch space. A lane that
// has no row gets any other.
pub type Picked { start: Size = 0, rows: List<Size> }

pub fn Results.pick(self, rows: [Size?], edit scratch: Scratch) -> Picked {
  file = match self {
    :in_file(file) => file
    :transposed(_, places) => return Picked { rows: rows.map(row => places[row else 0]) }
  }

  var picked = Picked { start: scratch.used, rows: [] }, wanted = List<Size>()
  for row in rows {
    picked.rows.push(if row is none { 0 } else { wanted.size })
    if row is some(number) { wanted.push(number) }
  }

  scratch.used += wanted.size * file.shape.row_size()
  scratch.bytes.grow_to(scratch.used + vector_bytes, 0)
  file.read_rows(edit scratch.bytes[picked.start..scratch.used], wanted)
  picked
}

// The bytes from the first row's results for the 256 animals from `first`, and the rows' stride.
fn Results.block(self, picked: Picked, scratch: Scratch, first: Size) -> ([u8], Size) {
  match self {
    :in_file(file) => (scratch.bytes[picked.start + first / 4..], file.shape.row_size())
    :transposed(slabs, _) => (slabs[first / side].bytes[..], slabs[first / side].row_size)
  }
}

// Gives each of the 256 animals from `first` a vector, with the file's codes for the picked rows.
// Any rows past the table's last animal, and any lanes that have no row, hold nothing of use.
pub inline fn Results.load_square(
  self,
  picked: Picked,
  scratch: Scratch,
  first: Size,
  edit square: [Vector],
  prefetch: fn(Size),
) {
  (bytes, stride) = @block(picked, scratch, first)
  ahead = match self {
    :in_file(_) => bytes[min(2 * vector_bytes - 1, bytes.size)..]
    :transposed(slabs, _) => slabs[min(first / side + 1, slabs.size - 1)].bytes[..]
  }

  squares.load_picked(edit square[..picked.rows.size], bytes, stride, picked.rows)
  rows = picked.rows[..]
  squares.transpose_while(edit square, row => {
    if rows.get(row) is some(number) { ahead.prefetch(number * stride) }
    prefetch(row)
  })
}

// The byte that has one result's code, in its lane `animal % 4`.
pub inline fn Results.byte(self, picked: Picked, scratch: Scratch, lane: Size, animal: Size) -> u8 {
  (bytes, stride) = @block(picked, scratch, animal - animal % side)
  bytes[picked.rows[lane] * stride + animal % side / 4]
}
