data Broken { piece: Size }

// Makes each piece from its number, and fails at the one that's `broken`.
fn make_numbers(broken: Size?) {
  while take next_piece() is some(piece) {
    if piece.number == broken { fail Broken { piece: piece.number } }
    _ = tasks.sleep(1ms * (piece.number % 3))
    Relay.finish(Piece { number: piece.number, bytes: [u8(piece.number)] })
  }
}

test "pieces arrive in order, whatever order they're made in" {
  count = each(0, 1, 20)
  simulate(() => {
    expect gather(count, [], () => make_numbers(none)) == List.filled_by(count, i => u8(i))
  })
}

test "if a maker fails, the writer never takes the file for complete" {
  broken = each(0, 7, 19)
  simulate(() => {
    expect run(
      20,
      () => {
        write_pieces(_ => {})
        expect false
      },
      () => make_numbers(broken),
    ) fails Broken { .. }
  })
}

test "if the writer fails, the makers stop" {
  simulate(() => {
    expect run(
      20,
      () => write_pieces(_ => fail Broken { piece: 0 }),
      () => make_numbers(none),
    ) fails Broken { .. }
  })
}
