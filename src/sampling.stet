// Keeping some animals' merged results, at just the markers where parents are checked.
//
// A small chip's markers are scattered among a dense one's in the merged table. Here they come
// first, and an animal's row ends with its last result. So animals on the small chip take no more
// time or memory because others are on the dense one.
import cores
import ./animals { Roster }
import ./inheritance
import ./layers { Layers }
import ./markers { MergedMarker }
import ./merge { Findings, Job }
import ./parents
import ./quality { Tally }
import ./squares { Vector, cell, side, vector_words, zeros }
import ./strips { Strip }

// For each strip, the batches of the same animals, in the same order.
pub type Samples { strips: List<List<Batch>> }

// A core samples this many strips in the same memory.
const band_strips = 16

// Merges the checked markers again, in the order that suits a search, and keeps the animals'
// results. `findings` are those of the whole job.
pub fn Samples.of(job: Job, findings: Findings, animals: [Size]) -> Samples {
  var numbers = parents.checked_markers(job.markers, findings.flaws, job.check_unplaced)
  sort_by_chip(edit numbers, job.markers, findings.tallies, job.roster)
  bands =
    cores.map(numbers.chunks(band_strips * side).list(), band => sample_band(job, band, animals))

  var strips = List<List<Batch>>()
  for band in take bands { strips.append(band) }
  Samples { strips }
}

fn sample_band(job: Job, numbers: [Size], animals: [Size]) -> List<List<Batch>> {
  var strip = Strip(), buffer = List<u8>(), samples = List<List<Batch>>()
  for part in numbers.chunks(side) {
    layers = Layers.read(job.tables, part.map(number => job.markers[number]), buffer.take())
    layers.pool(job.roster, edit strip)
    strip.finish_without_tallies()
    buffer = layers.into_buffer()
    samples.push(pick(strip.results, animals))
  }

  samples
}

// Puts first the markers of the animals that were tested at the fewest. One table may hold several
// chips, so within that, those that most of its animals lack go last.
fn sort_by_chip(edit numbers: [Size], markers: [MergedMarker], tallies: [Tally], roster: Roster) {
  claim is_permutation(numbers, old numbers)

  fewest = fewest_tested(markers, roster)
  numbers.sort_by_int(number => {
    Tally { tested, missing, .. } = tallies[number]
    missing / (tested - missing + 1)
  })

  numbers.sort_by_int(number => {
    source =
      markers[number].sources.min_by(each => fewest[each.table]) else panic("a marker has a source")
    fewest[source.table]
  })
}

// For each table, the fewest lines that any of its animals was tested at, in all tables together.
fn fewest_tested(markers: [MergedMarker], roster: Roster) -> List<Int> {
  var sizes = roster.positions.map(_ => 0)
  for marker in markers {
    for source in marker.sources { sizes[source.table] += 1 }
  }

  tested = roster.animals.map(animal => animal.lines.sum(line => sizes[line.table]))
  roster.positions.map(animals => animals.map(animal => tested[animal]).min() else Int.max_value())
}

// One strip's results for up to 256 animals. Those that have none there get no slot.
type Batch { slots: List<u8?> = [], vectors: List<Vector> = [] }

const batch_animals = 256

spec fn Batch.holds(self, results: [Vector], animals: [Size]) -> Bool {
  every i, animal in animals {
    animal < results.size and match @slot(i) {
      some(slot) => @vectors.get(slot) == results[animal]
      none => results[animal] == zeros
    }
  }
}

fn Batch.of(results: [Vector], animals: [Size]) -> Batch {
  claim result.holds(results, animals)

  var batch = Batch {}
  batch.vectors.reserve(animals.count(animal => has_results(results[animal])))
  for i, animal in animals {
    if not has_results(results[animal]) { continue }
    batch.slots.grow_to(animals.size, none)
    batch.slots[i] = u8(batch.vectors.size)
    batch.vectors.push(results[animal])
  }

  batch
}

fn has_results(vector: Vector) -> Bool { vector.any(word => word != 0) }

fn Batch.slot(self, i: Size) -> u8? {
  if i < @slots.size { @slots[i] } else { none }
}

inline fn Batch.vector(self, i: Size) -> Vector {
  if @slot(i) is some(slot) { @vectors[slot] } else { zeros }
}

inline fn vector_at(batches: [Batch], place: Size) -> Vector {
  batches[place / batch_animals].vector(place % batch_animals)
}

// Picks the animals' vectors from a strip.
fn pick(results: [Vector], animals: [Size]) -> List<Batch> {
  claim every place, animal in animals { vector_at(result, place) == results[animal] }

  List.filled_by(
    animals.size.ceil_div(batch_animals),
    batch => Batch.of(results, in_batch(animals, batch)),
  )
}

fn in_batch(animals: [Size], batch: Size) -> [Size] {
  animals[batch * batch_animals..].first_items(batch_animals)
}

// All the results of the animal that has this place among those picked.
pub fn Samples.row(self, place: Size) -> List<u64> {
  claim result.size <= @strips.size * vector_words
  claim every marker in 0..@strips.size * side {
    inheritance.result_at(result, marker)
      == cell(vector_at(@strips[marker / side], place), marker % side)
  }

  (batch, i) = (place / batch_animals, place % batch_animals)
  last = @strips.find_last_where(batches => batches[batch].slot(i) is not none) else return []
  vectors = @strips[..last + 1].map(batches => vector_at(batches, place))
  List.filled_by(vectors.size * vector_words, word => {
    vectors[word / vector_words][word % vector_words]
  })
}
