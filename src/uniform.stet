// Finding out whether all of a marker's results, or all of an animal's, are a given one.
import ./bed { Layout, Shape, code_in }
import ./bed_file { BedFile }
import ./packed { Genotype }

// Whether a row would have nothing but `genotype`, if the file were arranged by `layout`.
pub spec fn has_only(
  shape: Shape,
  file: [u8],
  layout: Layout,
  row: Size,
  genotype: Genotype,
) -> Bool {
  if layout == shape.layout {
    every column in 0..shape.columns { bed.meaning(shape.code(file, row, column)) == genotype }
  } else {
    every each in 0..shape.rows { bed.meaning(shape.code(file, each, row)) == genotype }
  }
}

// Says that of each of the rows, which are markers or animals as `layout` says.
pub fn have_only(table: BedFile, layout: Layout, rows: [Size], genotype: Genotype) -> List<Bool> {
  claim never uses files except [files.read]
  claim every file: List<u8> {
    if succeeds and table.holds(file) {
      result.size == rows.size and every i, row in rows {
        result[i] == has_only(table.shape, file, layout, row, genotype)
      }
    }
  }

  code = Code(bed.to_file(u64(Int(genotype))) & 3)
  if layout == table.shape.layout {
    scan_rows(table, rows, code)
  } else {
    scan_columns(table, rows, code)
  }
}

type Code = u8 where it <= 3

// Each of the byte's four codes becomes zero if it's `code`.
inline fn difference(byte: u8, code: Code) -> u8 { byte ^ (code * 0x55) }

fn has_code(byte: u8, column: Size, code: Code) -> Bool {
  ((byte >> (2 * (column % 4))) & 3) == code
}

// Rows are read in batches that stay in a core's cache.
fn batch_size(shape: Shape) -> Size { 1 + (256 << 10) / (1 + shape.row_size()) }

spec fn row_has_only(shape: Shape, file: [u8], row: Size, code: Int) -> Bool {
  every column in 0..shape.columns { shape.code(file, row, column) == code }
}

// In the rows before `end`.
spec fn column_has_only(shape: Shape, file: [u8], column: Size, end: Int, code: Int) -> Bool {
  every row in 0..end { shape.code(file, row, column) == code }
}

fn scan_rows(table: BedFile, rows: [Size], code: Code) -> List<Bool> {
  claim every file: List<u8> {
    if succeeds and table.holds(file) {
      result.size == rows.size
        and every i, row in rows { result[i] == row_has_only(table.shape, file, row, code) }
    }
  }

  (columns, size) = (table.shape.columns, table.shape.row_size())
  var answers = List<Bool>()
  while answers.size < rows.size {
    invariant answers.size <= rows.size and every file: List<u8> {
      if table.holds(file) {
        every i, answer in answers { answer == row_has_only(table.shape, file, rows[i], code) }
      }
    }

    batch = rows[answers.size..].first_items(batch_size(table.shape))
    var bytes = List.filled(batch.size * size, u8(0))
    table.read_rows(edit bytes, batch)
    for i in 0..batch.size {
      answers.push(is_all(bytes[i * size..][..size], columns, code))
    }
  }

  answers
}

spec fn code_of(row: [u8], column: Size) -> Int { code_in(row.get(column / 4) else 0, column) }

fn is_all(row: [u8], columns: Size, code: Code) -> Bool {
  claim result == every column in 0..columns { code_of(row, column) == code }

  whole = columns / 4
  for index in 0..whole {
    invariant every column in 0..4 * index { code_of(row, column) == code }

    if difference(row[index], code) == 0 { continue }
    prove [0, 1, 2, 3].any(lane => code_of(row, 4 * index + lane) != code)
    return false
  }

  for column in 4 * whole..columns {
    if not has_code(row[column / 4], column, code) { return false }
  }

  true
}

// A column runs through the whole file, so this stops as soon as each has shown another code.
fn scan_columns(table: BedFile, columns: [Size], code: Code) -> List<Bool> {
  claim every file: List<u8> {
    if succeeds and table.holds(file) {
      result.size == columns.size and every i, column in columns {
        result[i] == column_has_only(table.shape, file, column, table.shape.rows, code)
      }
    }
  }

  (rows, size) = (table.shape.rows, table.shape.row_size())
  var differences = List.filled(size, u8(0)), done: Size = 0
  while done < rows and columns.any(column => has_code(differences[column / 4], column, 0)) {
    invariant every file: List<u8> {
      if table.holds(file) {
        every column in 0..4 * size {
          has_code(differences[column / 4], column, 0)
            == column_has_only(table.shape, file, column, done, code)
        }
      }
    }

    count = min(batch_size(table.shape), rows - done)
    var bytes = List.filled(count * size, u8(0))
    table.read_block(edit bytes, done, 0, size)
    for i in 0..count {
      invariant every file: List<u8> {
        if table.holds(file) {
          every column in 0..4 * size {
            has_code(differences[column / 4], column, 0)
              == column_has_only(table.shape, file, column, done + i, code)
          }
        }
      }

      add_differences(edit differences, bytes[i * size..][..size], code)
    }

    done += count
  }

  columns.map(column => has_code(differences[column / 4], column, 0))
}

simd fn add_differences(edit differences: [u8], row: [u8], code: Code) {
  require differences.size == row.size

  claim every column in 0..4 * row.size {
    has_code(differences[column / 4], column, 0)
      == (has_code(old differences[column / 4], column, 0)
        and code_in(row[column / 4], column) == code)
  }

  for i, byte in row { differences[i] |= difference(byte, code) }
}
