// Keeping some animals' merged results, at just the markers where parents are checked.
import ./packed
import ./squares { Vector, vector_words }

// For each strip, a vector for each of the animals, in the same order.
pub type Samples = List<List<Vector>>

// Picks the animals' vectors from a strip, without the lanes that aren't `inherited`.
pub simd fn pick(results: [Vector], inherited: Vector, animals: [Size]) -> List<Vector> {
  animals.map(animal => only(results[animal], inherited))
}

inline fn only(results: Vector, lanes: Vector) -> Vector {
  var kept = squares.zeros
  for word in 0..vector_words { kept[word] = packed.without(results[word], ~lanes[word]) }
  kept
}

// All the results of the animal that has this place among those picked.
pub fn row(samples: Samples, place: Size) -> List<u64> {
  List.filled_by(samples.size * vector_words, word => {
    samples[word / vector_words][place][word % vector_words]
  })
}
