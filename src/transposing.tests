import random
import system { FakeDisk }
import ./bed_file { Contents }
import ./helpers { plain_bed }

type Side = Int where 0 <= it <= 300

fn random_rows(rows: Size, columns: Size, seed: u64) -> List<Text> {
  var rng = random.new(seed), table = List<Text>.filled(rows, "")
  for edit row in table {
    for _ in 0..columns { row.add(["0", "1", "2", "-"][rng.below(4)]) }
  }

  table
}

fn plain_transposed(rows: [Text], columns: Size) -> List<Text> {
  var turned = List<Text>.filled(columns, "")
  for row in rows {
    for column in 0..columns { turned[column].add(row[column..column + 1]) }
  }

  turned
}

fn check_file(path: Path, animals: Size, markers: Size, max_width: Size, expected: [u8]) {
  input = BedFile.checked(Contents.of(path), animals, markers)
  relay_rows(input, max_width, () => {
    var bytes = copy input.shape.transposed().header()[..]
    relay.write_pieces(piece => bytes.extend(piece))
    expect bytes == expected
  })
}

// Transposing either way gives the plain version's bytes, so doing it twice restores them.
fn check_both_ways(animals: Size, markers: Size, max_width: Size, seed: u64) {
  rows = random_rows(animals, markers, seed)
  (by_animal, by_marker) = (plain_bed(0, rows), plain_bed(1, plain_transposed(rows, markers)))
  io.save("by_animal", by_animal)
  io.save("by_marker", by_marker)
  check_file("by_animal", animals, markers, max_width, by_marker)
  check_file("by_marker", animals, markers, max_width, by_animal)
}

with Fs, Disk, FileInfo, FileControl = FakeDisk.new()

test "transposing agrees with the plain version at the edges of words and squares" {
  check_both_ways(each(0, 1, 31, 33, 128, 129, 256), each(0, 1, 32, 127, 255, 257), 1, 7)
}

test "transposing moves each result, and twice restores it" (rows: Side, columns: Side, seed: u64) {
  check_both_ways(rows, columns, band_squares, seed)
}

test "with so many bands that their squares are used again" {
  check_both_ways(258, 3001, each(1, 5), 1)
}

test "whatever order the cores run in" {
  rows = random_rows(3, 2000, 1)
  input = BedFile.checked(:in_memory(plain_bed(0, rows)), 3, 2000)
  expected = plain_bed(1, plain_transposed(rows, 2000))
  simulate(() => relay_rows(input, 1, () => {
    var bytes = List<u8>()
    relay.write_pieces(piece => bytes.extend(piece))
    expect bytes == expected[bed.header_size..]
  }))
}

test "a file that changes after it was checked isn't used" {
  io.save("table", plain_bed(0, ["012"]))
  input = BedFile.checked(Contents.of("table"), 1, 3)
  io.save("table", plain_bed(0, each(["210"], [], ["012", "012"])))
  expect relay_rows(input, write: () => relay.write_pieces(_ => {})) fails io.Error {
    reason: :changed,
    ..,
  }
}
