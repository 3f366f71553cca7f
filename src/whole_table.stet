// What the claims about squares add up to, for a table of any shape.
part of transposing

// Whether `out` is the whole .bed file that transposing `file` should give.
pub spec fn is_transposed(shape: Shape, file: [u8], out: [u8]) -> Bool {
  out.size >= bed.header_size
    and out[..bed.header_size] == shape.transposed().layout.header()
    and are_rows(out[bed.header_size..], shape, file, 0, shape.columns)
}

// What a core may do next: read a block, hand in one of those that were read, or make a piece.
pub type Turn = read | hand_in(Size) | join(Size)

// A proof can't follow several cores at once. So this does the steps of `make_pieces` on one, in
// any order that they could take their turns. It returns none if the turns leave a piece unmade.
pub fn transposed_in_turns(
  input: BedFile,
  max_width: Size,
  makers: Size,
  turns: [Turn],
) -> List<u8>? {
  claim never uses files except [files.read]
  claim every file: List<u8> {
    if succeeds and result is some(out) and input.holds(file) {
      is_transposed(input.shape, file, out)
    }
  }

  shape = input.shape
  var bands = Bands(shape, max_width, makers), held = List<Block>(), bytes = List<u8>()
  var made = Map<Size, List<u8>>()
  for turn in turns {
    invariant every file: List<u8> {
      if input.holds(file) {
        bands.are_from(shape, file)
          and (every block in held { block.is_from(shape, file) })
          and are_pieces(made, shape, file)
      }
    }

    match turn {
      :read => {
        var block = bands.start_block() else continue
        read_block(input, edit block, edit bytes)
        held.push(block)
      }
      :hand_in(index) => if index < held.size { bands.finish_block(held.swap_remove(index)) }
      :join(number) => if number < bands.ready_columns() and not made.has(number) {
        var piece = Piece { number, bytes: [] }
        column = bands.take_column(number)
        fill_piece(shape, column, edit piece)
        made[number] = take piece.bytes
        bands.recycle(column)
      }
    }
  }

  in_order(shape, made)
}

spec fn are_pieces(made: Map<Size, List<u8>>, shape: Shape, file: [u8]) -> Bool {
  every number, bytes in made { is_piece(bytes, shape, file, number) }
}

fn in_order(shape: Shape, made: Map<Size, List<u8>>) -> List<u8>? {
  claim every file: List<u8> {
    if result is some(out) and are_pieces(made, shape, file) { is_transposed(shape, file, out) }
  }

  var rows = List<u8>()
  for number in 0..piece_count(shape) {
    invariant every file: List<u8> {
      if are_pieces(made, shape, file) {
        are_rows(rows, shape, file, 0, min(number * side, shape.columns))
      }
    }

    piece = try made.get(number)
    prove every file: List<u8> {
      if are_pieces(made, shape, file) {
        are_rows(rows + piece, shape, file, 0, min((number + 1) * side, shape.columns))
      }
    } by {
      rows_join(rows, piece, shape, file, number * side, min((number + 1) * side, shape.columns))
    }

    rows.extend(piece)
  }

  var out = copy shape.transposed().layout.header()[..]
  out.extend(rows)
  out
}

// Every result, missing or not, is at its mirrored place.
pub proof fn transposing_mirrors(shape: Shape, file: [u8], out: [u8], row: Size, column: Size) {
  require is_transposed(shape, file, out), row < shape.rows, column < shape.columns

  claim shape.transposed().code(out, column, row) == shape.code(file, row, column)
}

pub proof fn transposing_twice_restores(shape: Shape, file: [u8], once: [u8], twice: [u8]) {
  require shape.fits(file)
  require is_transposed(shape, file, once), is_transposed(shape.transposed(), once, twice)

  claim twice == file

  prove every at in bed.header_size..file.size { twice[at] == file[at] } by {
    (row, index) =
      ((at - bed.header_size) / shape.row_size(), (at - bed.header_size) % shape.row_size())
    byte_is_restored(shape, file, once, twice, row, index)
  }
}
