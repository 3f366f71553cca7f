import random

test "transposing moves each result to its mirrored place" (seed: u64) {
  var rng = random.new(seed), original = List.filled(side, zeros)
  for edit vector in original {
    for edit word in vector { word = rng.next() }
  }

  var square = copy original
  transpose(edit square)
  for row in 0..side {
    for column in 0..side {
      expect packed.at(square[column][row / lanes], row % lanes)
        == packed.at(original[row][column / lanes], column % lanes)
    }
  }
}

test "a vector is stored as it was loaded" {
  bytes = List.filled_by(100, i => u8(i))
  var vectors = [zeros; 2], stored = List.filled(each(0, 1, 63, 64), u8(0))
  load(edit vectors, bytes, 30)
  store_start(vectors[1], edit stored)
  expect stored == bytes[30..30 + stored.size]
}
