import ./bed_file { BedFile }
import ./helpers { random_grid }

type Side = Int where 0 <= it <= 140

fn decode(bytes: [u8], animals: Size, markers: Size) -> BedFile {
  BedFile.checked(:in_memory(bytes), animals, markers)
}

// Six animals at three markers, worked out by hand from the format's description.
const sample: [u8; 9] = [0x6c, 0x1b, 0x01, 0xdc, 0x0f, 0xe7, 0x0f, 0x6b, 0x01]

test "each code is read as the format defines it" {
  results = decode(sample, 6, 3)
  expect results.shape.layout == :by_marker
  expected: [[Int?; 6]; 3] = [
    [2, 0, none, 0, 0, 0],
    [0, none, 1, 0, 0, 0],
    [0, 1, 1, none, none, 2],
  ]
  for marker in 0..3 {
    for animal in 0..6 {
      expect genotype(results.row(marker), animal).copies == expected[marker][animal]
    }
  }
}

test "a file that doesn't match its descriptions is refused" {
  expect decode(sample[..each(0..3)], 0, 0) fails :not_bed
  expect decode([0x6c, 0x1b, 2], 0, 0) fails :not_bed
  expect decode([0x6c, 0x1c, 1], 0, 0) fails :not_bed
  expect decode(sample, 6, 4) fails :wrong_size(11, 9)
  expect decode(sample, 6, 2) fails :wrong_size(7, 9)
  expect decode(sample, 5, 3) fails :extra_results(:by_marker, 0)
}

// Transposing twice is only proved to restore a file that has none of these bits set.
test "any unused bit gets a file refused, and no other bit does" {
  (animals, bit) = (each(1..=4), each(0..8))
  bytes = [0x6c, 0x1b, 0x01, 0, u8(1) << bit]
  if bit < 2 * animals {
    expect decode(bytes, animals, 2).shape.columns == animals
  } else {
    expect decode(bytes, animals, 2) fails :extra_results(:by_marker, 1)
  }
}

test "the first row with extra results is named, whether rows are short or long" {
  (animals, markers, bad) =
    each((5, 5000, [2047, 2048]), (5, 5000, [4998, 4999]), (4097, 3, [1, 2]))
  shape = Shape { layout: :by_marker, rows: markers, columns: animals }
  var bytes = concat([shape.layout.header(), List.filled(markers * shape.row_size(), u8(0))])
  expect decode(bytes, animals, markers).shape == shape

  for row in bad { bytes[shape.offset(row + 1) - 1] = 0b100 }
  first = bad[0]
  _ = decode(bytes, animals, markers) catch Problem(problem) {
    expect problem == :extra_results(:by_marker, first)
    return
  }

  expect false
}

test "a file reads back as it was written" (
  animals: Side,
  markers: Side,
  layout: Layout,
  seed: u64,
) {
  written = random_grid(markers, animals, seed)
  results = decode(written.bed(layout), animals, markers)
  for marker in 0..markers {
    for animal in 0..animals {
      (row, column) = if layout is :by_marker { (marker, animal) } else { (animal, marker) }
      expect genotype(results.row(row), column) == written.at(marker, animal)
    }
  }
}
