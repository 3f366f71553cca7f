// Lemmas about where a square's results are in the file.
part of transposing

spec fn is_cut(square: [Vector], bytes: [u8], rows: Int, size: Int, number: Int) -> Bool {
  square.size == side and every column in 0..side {
    every row in 0..side {
      byte = bed.byte_at(bytes, size, row, number * vector_bytes + column / 4)
      squares.code(square[column], row) == if row < rows { bed.code_in(byte, column) } else { 0 }
    }
  }
}

spec fn is_joined(out: [u8], column: [Square], row_size: Int, row: Int, index: Int) -> Bool {
  index >= 0
    and column.get(index / vector_bytes) is some(square)
    and square.get(row) is some(vector)
    and bed.byte_at(out, row_size, row, index) == squares.byte_of(vector, index % vector_bytes)
}

proof fn joined_is_piece(bytes: [u8], column: [Square], shape: Shape, file: [u8], number: Size) {
  spec rows = min(side, shape.columns - number * side)
  spec row_size = shape.rows.ceil_div(4)

  require is_column(column, shape, file, number), bytes.size == rows * row_size
  require every row in 0..rows {
    every index in 0..row_size { is_joined(bytes, column, row_size, row, index) }
  }

  claim is_piece(bytes, shape, file, number)

  prove every row in 0..rows {
    every at in 0..4 * row_size {
      bed.code_at(bytes, row_size, row, at) == mirrored(shape, file, number * side + row, at)
    }
  } by {
    square = column[at / side]
    squares.code_is_in_byte(square[row], at % side)
  }
}

proof fn rows_join(upper: [u8], lower: [u8], shape: Shape, file: [u8], middle: Size, end: Size) {
  require middle <= end,
    are_rows(upper, shape, file, 0, middle),
    are_rows(lower, shape, file, middle, end)

  claim are_rows(upper + lower, shape, file, 0, end)
}

proof fn byte_is_restored(
  shape: Shape,
  file: [u8],
  once: [u8],
  twice: [u8],
  row: Size,
  index: Size,
) {
  require shape.fits(file), row < shape.rows, index < shape.row_size()
  require is_transposed(shape, file, once), is_transposed(shape.transposed(), once, twice)

  claim shape.byte(twice, row, index) == shape.byte(file, row, index)

  prove every lane in 0..4 {
    bed.code_in(shape.byte(twice, row, index), lane)
      == bed.code_in(shape.byte(file, row, index), lane)
  } by {
    column = 4 * index + lane
    prove bed.code_at(twice[bed.header_size..], shape.row_size(), row, column)
      == mirrored(shape.transposed(), once, row, column)
    if column < shape.columns { transposing_mirrors(shape, file, once, row, column) }
  }
}
