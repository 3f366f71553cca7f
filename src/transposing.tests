import system { FakeDisk }
import ./bed_file { Contents }
import ./helpers { plain_bed, random_grid }

type Side = Int where 0 <= it <= 300

fn check_file(path: Path, animals: Size, markers: Size, max_width: Size, expected: [u8]) {
  input = BedFile.checked(Contents.of(path), animals, markers)
  relay_rows(input, max_width, () => {
    var bytes = copy input.shape.transposed().layout.header()[..]
    relay.write_pieces(piece => bytes.extend(piece))
    expect bytes == expected
  })
}

// Transposing either way gives the plain version's bytes, so doing it twice restores them.
fn check_both_ways(animals: Size, markers: Size, max_width: Size, seed: u64) {
  results = random_grid(markers, animals, seed)
  (by_animal, by_marker) = (results.bed(:by_animal), results.bed(:by_marker))
  io.save("by_animal", by_animal)
  io.save("by_marker", by_marker)
  check_file("by_animal", animals, markers, max_width, by_marker)
  check_file("by_marker", animals, markers, max_width, by_animal)
}

with Fs, Disk, FileInfo, FileControl = FakeDisk.new()

test "transposing agrees with the plain version at the edges of words and squares" {
  check_both_ways(each(0, 1, 31, 33, 128, 129, 256), each(0, 1, 32, 127, 255, 257), 1, 7)
}

test "transposing moves each result, and twice restores it" (rows: Side, columns: Side, seed: u64) {
  check_both_ways(rows, columns, band_squares, seed)
}

test "transposing is right with so many bands that their squares are used again" {
  check_both_ways(258, 3001, each(1, 5), 1)
}

test "transposing is right whatever order the cores run in" {
  results = random_grid(2000, 3, 1)
  input = BedFile.checked(:in_memory(results.bed(:by_animal)), 3, 2000)
  expected = results.bed(:by_marker)
  simulate(() => relay_rows(input, 1, () => {
    var bytes = List<u8>()
    relay.write_pieces(piece => bytes.extend(piece))
    expect bytes == expected[bed.header_size..]
  }))
}

// Its claim only covers the turns that finish the table, so this shows that they do.
test "any turns can be followed by ones that finish the table" (turns: List<Turn>) {
  results = random_grid(520, 258, 1)
  input = BedFile.checked(:in_memory(results.bed(:by_animal)), 258, 520)
  round: List<Turn> = [:read, :read, :hand_in(1), :hand_in(0), :join(2), :join(1), :join(0)]
  all = turns + List.filled(12, round).flatten()
  expect transposed_in_turns(input, 2, 1, all) == results.bed(:by_marker)
}

test "a file that changes after it was checked isn't used" {
  io.save("table", plain_bed(:by_animal, ["012"]))
  input = BedFile.checked(Contents.of("table"), 1, 3)
  io.save("table", plain_bed(:by_animal, each(["210"], [], ["012", "012"])))
  expect relay_rows(input, write: () => relay.write_pieces(_ => {})) fails io.Error {
    reason: :changed,
    ..,
  }
}

test "a damaged file is refused, or else survives two transpositions" (position: u8, byte: u8) {
  var bytes = plain_bed(:by_marker, ["20-000", "0-1000", "011--2"])
  bytes[Int(position) % bytes.size] = byte
  input = BedFile.checked(:in_memory(bytes), 6, 3) catch bed.Problem(_) { return }
  relay_rows(input, write: () => {
    var turned = copy input.shape.transposed().layout.header()[..]
    relay.write_pieces(piece => turned.extend(piece))
    io.save("once", turned)
  })

  check_file("once", 6, 3, band_squares, bytes)
}
