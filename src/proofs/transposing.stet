// Lemmas about where a square's results are in the file.
part of transposing

spec fn is_cut(square: [Vector], bytes: [u8], rows: Int, size: Int, number: Int) -> Bool {
  square.size == side and every column in 0..side {
    every row in 0..side {
      byte = bed.byte_at(bytes, size, row, number * vector_bytes + column / 4)
      squares.code(square[column], row) == if row < rows { bed.code_in(byte, column) } else { 0 }
    }
  }
}

proof fn cut_is_square(
  square: [Vector],
  bytes: [u8],
  rows: Size,
  size: Size,
  shape: Shape,
  file: [u8],
  group: Size,
  first_column: Size,
  number: Size,
) {
  require is_cut(square, bytes, rows, size, number), rows * size <= bytes.size
  require rows == min(side, shape.rows - group * side)
  require size >= min((number + 1) * vector_bytes, shape.row_size() - first_column * vector_bytes)
  require every row in 0..rows {
    every index in 0..size {
      bed.byte_at(bytes[..rows * size], size, row, index)
        == shape.byte(file, group * side + row, first_column * vector_bytes + index)
    }
  }

  claim is_square(square, shape, file, group, first_column + number)

  start = (first_column + number) * side
  prove every column in 0..min(side, shape.columns - start) {
    every row in 0..side {
      squares.code(square[column], row) == mirrored(shape, file, start + column, group * side + row)
    }
  } by {
    index = number * vector_bytes + column / 4
    if row < rows {
      scaling_keeps_order(row, rows, size)
      prove index < size
      prove bed.byte_at(bytes, size, row, index)
        == bed.byte_at(bytes[..rows * size], size, row, index)
      prove (start + column) / 4 == first_column * vector_bytes + index
    }
  }
}

spec fn is_joined(out: [u8], column: [Square], row_size: Int, row: Int, index: Int) -> Bool {
  index >= 0
    and column.get(index / vector_bytes) is some(square)
    and square.get(row) is some(vector)
    and bed.byte_at(out, row_size, row, index) == squares.byte_of(vector, index % vector_bytes)
}

proof fn joined_is_piece(bytes: [u8], column: [Square], shape: Shape, file: [u8], number: Size) {
  spec rows = min(side, shape.columns - number * side)
  spec row_size = shape.rows.ceil_div(4)

  require is_column(column, shape, file, number), bytes.size == rows * row_size
  require every row in 0..rows {
    every index in 0..row_size { is_joined(bytes, column, row_size, row, index) }
  }

  claim is_piece(bytes, shape, file, number)

  prove every row in 0..rows {
    every at in 0..4 * row_size {
      bed.code_at(bytes, row_size, row, at) == mirrored(shape, file, number * side + row, at)
    }
  } by {
    prove is_joined(bytes, column, row_size, row, at / 4)
    prove at / 4 / vector_bytes == at / side and at / 4 % vector_bytes == at % side / 4
    square = column[at / side]
    prove is_square(square, shape, file, at / side, number)
    squares.code_is_in_byte(square[row], at % side)
    prove squares.code(square[row], at % side) == mirrored(shape, file, number * side + row, at)
  }
}

proof fn rows_join(upper: [u8], lower: [u8], shape: Shape, file: [u8], middle: Size, end: Size) {
  require middle <= end,
    are_rows(upper, shape, file, 0, middle),
    are_rows(lower, shape, file, middle, end)

  claim are_rows(upper + lower, shape, file, 0, end)

  row_size = shape.rows.ceil_div(4)
  prove every row in 0..end {
    every column in 0..4 * row_size {
      bed.code_at(upper + lower, row_size, row, column) == mirrored(shape, file, row, column)
    }
  } by {
    scaling_keeps_order(row, middle, row_size)
    prove bed.code_at(upper + lower, row_size, row, column)
      == if row < middle {
        bed.code_at(upper, row_size, row, column)
      } else {
        bed.code_at(lower, row_size, row - middle, column)
      }
  }
}

proof fn byte_is_restored(
  shape: Shape,
  file: [u8],
  once: [u8],
  twice: [u8],
  row: Size,
  index: Size,
) {
  require shape.fits(file), row < shape.rows, index < shape.row_size()
  require is_transposed(shape, file, once), is_transposed(shape.transposed(), once, twice)

  claim shape.byte(twice, row, index) == shape.byte(file, row, index)

  prove every lane in 0..4 {
    bed.code_in(shape.byte(twice, row, index), lane)
      == bed.code_in(shape.byte(file, row, index), lane)
  } by {
    column = 4 * index + lane
    prove bed.code_at(twice[bed.header_size..], shape.row_size(), row, column)
      == mirrored(shape.transposed(), once, row, column)
    prove shape.code(twice, row, column) == mirrored(shape.transposed(), once, row, column)
    if column < shape.columns {
      transposing_mirrors(shape, file, once, row, column)
    } else {
      unused_code_is_zero(shape.byte(file, row, index), shape.columns % 4, lane)
    }
  }

  codes_make_a_byte(shape.byte(twice, row, index), shape.byte(file, row, index))
}

proof fn unused_code_is_zero(byte: u8, used: Size, lane: Size) {
  require used <= lane < 4, (byte >> (2 * used)) == 0

  claim bed.code_in(byte, lane) == 0
}

proof fn codes_make_a_byte(a: u8, b: u8) {
  require every lane in 0..4 { bed.code_in(a, lane) == bed.code_in(b, lane) }

  claim a == b
}
