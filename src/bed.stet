// PLINK's .bed file: three bytes of header, and then each row's results, four to a byte, beginning
// with the low bits. A row's unused bits are zero.
import ./grid { Grid }
import ./packed

// What a row is.
pub table Layout | mode: u8 | row_name: Str {
  by_animal      | 0        | "animal"
  by_marker      | 1        | "marker"
}

pub data Results { layout: Layout, grid: Grid }

pub type Problem =
  | not_bed
  | wrong_size(expected: Int, actual: Int)
  | extra_results(layout: Layout, row: Int)

pub fn Problem.message(self) -> Text {
  match self {
    :not_bed => "it doesn't begin as a PLINK .bed file does"
    :wrong_size(expected, actual) =>
      "it has {actual} bytes, but its .bim and .fam call for {expected}"
    :extra_results(layout, row) =>
      "{layout.row_name} {row + 1} has more results than the .bim and .fam call for"
  }
}

const magic: [u8; 2] = [0x6c, 0x1b]
const header_size = 3

pub fn Results.transposed(self) -> Results {
  layout: Layout = match @layout {
    :by_animal => :by_marker
    :by_marker => :by_animal
  }

  Results { layout, grid: @grid.transposed() }
}

pub fn Results.arranged(take self, layout: Layout) -> Results {
  if @layout == layout { self } else { @transposed() }
}

pub fn decode(bytes: [u8], animals: Size, markers: Size) -> Results {
  if bytes.size < header_size or not bytes.starts_with(magic) { fail Problem.not_bed }
  layout = Layout.all.first_where(each => each.mode == bytes[2]) else fail Problem.not_bed
  (rows, columns) = if layout is :by_animal { (animals, markers) } else { (markers, animals) }

  row_size = columns.ceil_div(4)
  expected = header_size + rows * row_size
  if bytes.size != expected { fail Problem.wrong_size(expected, bytes.size) }

  grid = Grid.filled_by(rows, columns, (row, edit words) => {
    start = header_size + row * row_size
    row_bytes = bytes[start..start + row_size]

    // Such bits mean that a line is missing from the .bim or .fam, so the names may all be shifted.
    if columns % 4 != 0 and (row_bytes[row_size - 1] >> (2 * (columns % 4))) != 0 {
      fail Problem.extra_results(layout, row)
    }

    decode_row(row_bytes, columns, edit words)
  })

  Results { layout, grid }
}

// Passes the file's bytes to `add`, a piece at a time.
pub fn encode<E>(results: Results, add: fn([u8]) fails E) {
  add(concat([magic, [results.layout.mode]]))

  columns = results.grid.columns
  var bytes = List.filled(8 * results.grid.stride, u8(0))
  for row in 0..results.grid.rows {
    encode_row(results.grid.row(row), columns, edit bytes)
    add(bytes[..columns.ceil_div(4)])
  }
}

// What PLINK's manual says that each two-bit code means.
spec fn meaning(code: u64) -> packed.Genotype {
  match code {
    0b00 => :two
    0b01 => :missing
    0b10 => :one
    else => :zero
  }
}

fn from_file(codes: u64) -> u64 {
  claim every lane in 0..32 {
    packed.at(result, lane) == meaning((codes >> (2 * lane)) & 3)
  }

  codes ^ packed.low_bits
}

fn to_file(word: u64) -> u64 {
  claim every lane in 0..32 { meaning((result >> (2 * lane)) & 3) == packed.at(word, lane) }

  word ^ packed.low_bits
}

// The bits of a row's last word that hold results, if it isn't full.
fn used_bits(columns: Size) -> u64 { (u64(1) << (2 * (columns % packed.lanes))) - 1 }

simd fn decode_row(bytes: [u8], columns: Size, edit words: [u64]) {
  require bytes.size == columns.ceil_div(4), columns <= words.size * packed.lanes

  full = columns / packed.lanes
  for i in 0..full { words[i] = from_file(bytes.load_le64(8 * i)) }
  if columns % packed.lanes != 0 {
    words[full] = from_file(bytes[8 * full..].load_le64_padded()) & used_bits(columns)
  }
}

simd fn encode_row(words: [u64], columns: Size, edit bytes: [u8]) {
  require bytes.size == 8 * words.size, columns <= words.size * packed.lanes

  full = columns / packed.lanes
  for i in 0..full { bytes.store_le64(8 * i, to_file(words[i])) }
  if columns % packed.lanes != 0 {
    bytes.store_le64(8 * full, to_file(words[full]) & used_bits(columns))
  }
}
