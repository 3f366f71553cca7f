// Reading rows of a .bed file as they're needed, so that it needn't fit in memory.
import cores
import io
import ./bed { Shape }

// A pipe can only be read once, so it's held in memory.
pub type Contents = on_disk(Path, io.Stat) | in_memory(List<u8>)

pub fn Contents.of(path: Path) -> Contents {
  if io.stat(path)?.kind is some(:file) {
    :on_disk(path, io.open(path).stat())
  } else {
    :in_memory(io.read(path))
  }
}

fn Contents.size(self) -> Size {
  match self {
    :on_disk(_, stat) => stat.size
    :in_memory(bytes) => bytes.size
  }
}

// Whether everything that has been read so far agrees with `file`.
spec fn Contents.holds(self, file: [u8]) -> Bool {
  match self {
    :on_disk(path, _) => io.holds(path.display(), file)
    :in_memory(bytes) => bytes == file
  }
}

spec fn is_run(out: [u8], size: Int, number: Int, file: [u8], offset: Int) -> Bool {
  every index in 0..size {
    bed.byte_at(out, size, number, index) == file.get(offset + index)
  }
}

// Fills each `size` bytes of `out` from the place that `offset_of` gives for its number. It opens
// the file afresh, because cores that share an open file slow each other down.
fn Contents.read_runs(self, edit out: [u8], size: Size, offset_of: fn(Size) -> Size) {
  claim never uses files except [files.read]
  claim every file: List<u8> {
    if succeeds and size > 0 and @holds(file) {
      every i in 0..out.size / size { is_run(out, size, i, file, offset_of(i)) }
    }
  }

  if out.is_empty() { return }
  match self {
    :in_memory(bytes) => for i in 0..out.size / size {
      invariant every done in 0..i { is_run(out, size, done, bytes, offset_of(done)) }

      out.chunk(i, size).copy_from(bytes[offset_of(i)..][..size])
    }
    :on_disk(path, stat) => {
      file = io.open(path)
      for i in 0..out.size / size {
        invariant every contents: List<u8> {
          if io.holds(path.display(), contents) {
            every done in 0..i { is_run(out, size, done, contents, offset_of(done)) }
          }
        }

        if file.read_at(offset_of(i), edit out.chunk(i, size)) != size { fail file.error(:changed) }
      }

      if file.stat() != stat { fail file.error(:changed) }
    }
  }
}

// A file whose header, size and unused bits have been checked.
pub type BedFile { pub readonly shape: Shape, contents: Contents }

pub spec fn BedFile.holds(self, file: [u8]) -> Bool { @contents.holds(file) }

pub fn BedFile.checked(take contents: Contents, animals: Size, markers: Size) -> BedFile {
  var header = List.filled(min(bed.header_size, contents.size()), u8(0))
  contents.read_runs(edit header, header.size, _ => 0)
  shape = Shape.of(header, contents.size(), animals, markers)

  if contents is :on_disk(path, stat) and stat.size >= large_file {
    warm_up(io.open(path), stat.size)
  }

  file = BedFile { shape, contents }
  if shape.has_unused_bits() {
    batches = List.filled_by(shape.rows.ceil_div(checked_rows), batch => batch * checked_rows)
    for found in cores.map(batches, first => file.find_extra_results(first)) {
      if found is some(row) { fail bed.Problem.extra_results(shape.layout, row) }
    }
  }

  file
}

// A shorter row isn't worth a call to read it.
const min_row_size = 1024

pub fn BedFile.has_short_rows(self) -> Bool { @shape.row_size() < min_row_size }

// Each core checks this many rows at a time.
const checked_rows = 2048

fn BedFile.find_extra_results(self, first: Size) -> Size? {
  rows = min(checked_rows, @shape.rows - first)
  size = if @has_short_rows() { @shape.row_size() } else { 1 }
  var ends = List.filled(rows * size, u8(0))
  @read_block(edit ends, first, @shape.row_size() - size, size)
  for i in 0..rows {
    if @shape.has_extra_results(ends[(i + 1) * size - 1]) { return first + i }
  }

  none
}

const large_file = 8 << 20
const probes = 16

// Slower than the system's cache, and quicker than a disk.
const cached_read = 15us

// Rows are read out of order, which is very slow on a disk. So if the system hasn't cached the
// file, this reads it through once in order.
fn warm_up(file: io.File, size: Size) {
  var slow = 0, byte = [u8(0)]
  for probe in 1..=probes {
    start = Clock.monotonic()
    _ = file.read_at(size / probes * probe - 1, edit byte)
    if Clock.monotonic() - start > cached_read { slow += 1 }
    if slow == 2 {
      return file.read_with(_ => {})
    }
  }
}

// Takes the bytes of a file that this program has just made.
pub fn BedFile.of(shape: Shape, take bytes: List<u8>) -> BedFile {
  require bytes.size == shape.offset(shape.rows)

  BedFile { shape, contents: :in_memory(bytes) }
}

pub fn BedFile.in_memory(take self) -> BedFile {
  if @contents is :in_memory(_) { return self }
  var bytes = List.filled(@contents.size(), u8(0))
  @contents.read_runs(edit bytes, bytes.size, _ => 0)
  BedFile.of(@shape, bytes)
}

pub fn BedFile.row(self, row: Size) -> [u8] {
  :in_memory(bytes) = @contents else panic("the file has been read into memory")
  bytes[@shape.offset(row)..@shape.offset(row + 1)]
}

pub fn BedFile.read_rows(self, edit out: [u8], rows: [Size]) {
  require out.size == rows.size * @shape.row_size()

  claim every file: List<u8> {
    if succeeds and @holds(file) {
      every i, row in rows {
        every index in 0..@shape.row_size() {
          bed.byte_at(out, @shape.row_size(), i, index) == @shape.byte(file, row, index)
        }
      }
    }
  }

  @contents.read_runs(edit out, @shape.row_size(), i => @shape.offset(rows[i]))
}

// Fills `out` with `size` bytes from each row from `first_row` on, beginning at its byte `skipped`.
pub fn BedFile.read_block(self, edit out: [u8], first_row: Size, skipped: Size, size: Size) {
  claim every file: List<u8> {
    if succeeds and size > 0 and @holds(file) {
      every row in 0..out.size / size {
        every index in 0..size {
          bed.byte_at(out, size, row, index) == @shape.byte(file, first_row + row, skipped + index)
        }
      }
    }
  }

  run_size = if size == @shape.row_size() { out.size } else { size }
  @contents.read_runs(edit out, run_size, i => @shape.offset(first_row + i) + skipped)
}
