// Keeping some animals' merged results, at just the markers where parents are checked.
import ./inheritance
import ./packed
import ./squares { Vector, cell, side, vector_words }

// For each strip, a vector for each of the animals, in the same order.
pub type Samples = List<List<Vector>>

// Picks the animals' vectors from a strip, without the lanes that aren't `inherited`.
pub simd fn pick(results: [Vector], inherited: Vector, animals: [Size]) -> List<Vector> {
  claim result.size == animals.size and every place, animal in animals {
    every lane in 0..side {
      cell(result[place], lane)
        == if squares.has(inherited, lane) { cell(results[animal], lane) } else { :missing }
    }
  }

  animals.map(animal => only(results[animal], inherited))
}

inline fn only(results: Vector, lanes: Vector) -> Vector {
  claim every lane in 0..side {
    cell(result, lane) == if squares.has(lanes, lane) { cell(results, lane) } else { :missing }
  } by {
    packed.complement_has_the_rest(lanes[lane / packed.lanes], lane % packed.lanes)
  }

  var kept = squares.zeros
  for word in 0..vector_words { kept[word] = packed.without(results[word], ~lanes[word]) }
  kept
}

// All the results of the animal that has this place among those picked.
pub fn row(samples: Samples, place: Size) -> List<u64> {
  claim result.size == samples.size * vector_words
  claim every marker in 0..samples.size * side {
    samples[marker / side].get(place) is some(vector)
      and inheritance.result_at(result, marker) == cell(vector, marker % side)
  }

  List.filled_by(samples.size * vector_words, word => {
    samples[word / vector_words][place][word % vector_words]
  })
}
