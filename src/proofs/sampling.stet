// What the samples hold, and which markers that came from.
part of sampling

spec fn Batch.holds(self, results: [Vector], animals: [Size]) -> Bool {
  every i, animal in animals {
    animal < results.size and match @slot(i) {
      some(slot) => @vectors.get(slot) == results[animal]
      none => results[animal] == zeros
    }
  }
}

// One strip's results for the animal that has this place among those picked.
spec fn kept_vector(batches: [Batch], place: Size) -> Vector {
  batch = batches.get(place / batch_animals) else return zeros
  slot = batch.slot(place % batch_animals) else return zeros
  batch.vectors.get(slot) else zeros
}

// The strips have a column for each of the markers with these numbers. An animal only has results
// in those columns, and only at markers that it was tested for.
spec fn are_samples(strips: [List<Batch>], numbers: [Size], job: Job, animals: [Size]) -> Bool {
  strips.size == numbers.size.ceil_div(side) and every index, batches in strips {
    every place, animal in animals {
      every lane in 0..side {
        if cell(kept_vector(batches, place), lane) is not :missing {
          was_tested(animal, numbers, index * side + lane, job)
        }
      }
    }
  }
}

spec fn was_tested(animal: Size, numbers: [Size], column: Int, job: Job) -> Bool {
  0 <= column < numbers.size
    and job.markers.get(numbers[column]) is some(marker)
    and is_tested(marker, animal, job.roster)
}
