// PLINK's .bed file: three bytes of header, and then each row's results, four to a byte, beginning
// with the low bits. A row's unused bits are zero.
import ./packed

// What a row is.
pub table Layout | mode: u8 | row_name: Str {
  by_animal      | 0        | "animal"
  by_marker      | 1        | "marker"
}

pub type Problem =
  | not_bed
  | wrong_size(expected: Int, actual: Int)
  | extra_results(layout: Layout, row: Int)

pub fn Problem.message(self) -> Text {
  match self {
    :not_bed => "it doesn't begin as a PLINK .bed file does"
    :wrong_size(expected, actual) =>
      "it has {actual} bytes, but its .bim and .fam call for {expected}"
    :extra_results(layout, row) =>
      "{layout.row_name} {row + 1} has more results than the .bim and .fam call for"
  }
}

const magic: [u8; 2] = [0x6c, 0x1b]
pub const header_size = 3

pub fn Layout.header(self) -> [u8; header_size] { [magic[0], magic[1], @mode] }

pub data Shape { layout: Layout, rows: Size, columns: Size }

// Checks a file's first bytes and its size against its .bim and .fam.
pub fn Shape.of(header: [u8], size: Size, animals: Size, markers: Size) -> Shape {
  if header.size < header_size or not header.starts_with(magic) { fail Problem.not_bed }
  layout = Layout.all.first_where(each => each.mode == header[2]) else fail Problem.not_bed
  by_marker = Shape { layout: :by_marker, rows: markers, columns: animals }
  shape = if layout is :by_marker { by_marker } else { by_marker.transposed() }

  expected = shape.offset(shape.rows)
  if size != expected { fail Problem.wrong_size(expected, size) }
  shape
}

pub fn Shape.row_size(self) -> Size { @columns.ceil_div(4) }

// Where a row begins in the file.
pub fn Shape.offset(self, row: Size) -> Size { header_size + row * @row_size() }

pub fn Shape.transposed(self) -> Shape {
  claim result.layout != @layout and result.rows == @columns and result.columns == @rows

  layout: Layout = match @layout {
    :by_animal => :by_marker
    :by_marker => :by_animal
  }

  Shape { layout, rows: @columns, columns: @rows }
}

pub fn Shape.has_unused_bits(self) -> Bool { @columns % 4 != 0 }

// Extra bits mean that a line is missing from the .bim or .fam, so the names may all be shifted.
pub fn Shape.has_extra_results(self, last_byte: u8) -> Bool {
  @has_unused_bits() and (last_byte >> (2 * (@columns % 4))) != 0
}

// One of a row's results.
pub fn genotype(row: [u8], column: Size) -> packed.Genotype {
  claim column / 4 < row.size and result == meaning(code_in(row[column / 4], column))

  packed.at(from_file(row[column / 4]), column % 4)
}

// One byte of a row, among rows that lie end to end.
pub spec fn byte_at(rows: [u8], row_size: Int, row: Int, index: Int) -> u8 {
  rows.get(row * row_size + index) else 0
}

// The two-bit code at one row and column.
pub spec fn code_at(rows: [u8], row_size: Int, row: Int, column: Size) -> Int {
  code_in(byte_at(rows, row_size, row, column / 4), column)
}

pub spec fn code_in(byte: u8, column: Size) -> Int { Int((byte >> (2 * (column % 4))) & 3) }

// One byte of a row of a whole file.
pub spec fn Shape.byte(self, file: [u8], row: Int, index: Int) -> u8 {
  file.get(header_size + row * @row_size() + index) else 0
}

pub spec fn Shape.code(self, file: [u8], row: Int, column: Size) -> Int {
  code_in(@byte(file, row, column / 4), column)
}

// Whether a file has this shape's header and size, and no unused bit that's set.
pub spec fn Shape.fits(self, file: [u8]) -> Bool {
  file.size == header_size + @rows * @row_size()
    and file[..header_size] == @layout.header()
    and every row in 0..@rows { not @has_extra_results(@byte(file, row, @row_size() - 1)) }
}

// What PLINK's manual says that each two-bit code means.
pub spec fn meaning(code: Int) -> packed.Genotype {
  match code {
    0b00 => :two
    0b01 => :missing
    0b10 => :one
    else => :zero
  }
}

pub fn from_file(codes: u64) -> u64 {
  claim every lane in 0..32 {
    packed.at(result, lane) == meaning((codes >> (2 * lane)) & 3)
  }

  codes ^ packed.low_bits
}

pub fn to_file(word: u64) -> u64 {
  claim every lane in 0..32 { meaning((result >> (2 * lane)) & 3) == packed.at(word, lane) }

  word ^ packed.low_bits
}
