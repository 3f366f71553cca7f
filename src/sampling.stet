// Keeping some animals' merged results, at just the markers where parents are checked.
//
// A small chip's markers are scattered among a dense one's in the merged table. Here they come
// first, and an animal's row ends with its last result. So animals on the small chip take no more
// time or memory because others are on the dense one.
import cores
import ./animals { Roster }
import ./inheritance
import ./layers { Layers, are_from, is_tested, merged_strip_is_from }
import ./markers { MergedMarker }
import ./merge { Findings, Job }
import ./parents
import ./quality { Tally }
import ./squares { Vector, cell, side, vector_words, zeros }
import ./strips { Strip }

part proofs/sampling

// A table with a row for each of some animals, and a column for each checked marker.
pub type Samples {
  strips: List<List<Batch>>,       // each has the batches of the same animals, in the same order
  columns: ProofOnly<List<Size>>,  // each one's number among the merged markers
}

// A band is this many strips, which one core samples in the same memory.
const band_strips = 16
const band_size = band_strips * side

// Merges the checked markers again, in the order that suits a search, and keeps the animals'
// results. `findings` are those of the whole job.
pub fn Samples.of(job: Job, findings: Findings, animals: [Size]) -> Samples {
  // The columns are just the checked markers, each once.
  claim if succeeds {
    is_permutation(
      result.columns,
      parents.checked_markers(job.markers, findings.flaws, job.check_unplaced),
    )
  }

  // Every result is in one of those columns, and no other marker's rows are asked for.
  claim if succeeds { are_samples(result.strips, result.columns, job, animals) }
  claim before Layers.read(_, markers, _) {
    every marker in markers {
      any number, flaw in findings.flaws {
        job.markers.get(number) == marker and parents.is_checked(marker, flaw, job.check_unplaced)
      }
    }
  }

  var numbers = parents.checked_markers(job.markers, findings.flaws, job.check_unplaced)
  sort_by_chip(edit numbers, job.markers, findings.tallies, job.roster)
  Samples { strips: sample_on_all_cores(job, numbers, animals), columns: proof_only(numbers) }
}

fn sample_on_all_cores(job: Job, numbers: [Size], animals: [Size]) -> List<List<Batch>> {
  claim if succeeds { are_samples(result, numbers, job, animals) }

  bands = List<Size>.filled_by(numbers.size.ceil_div(band_size), band => band)
  sampled = cores.map(bands, band => sample_band(job, in_band(numbers, band), animals))
  prove every band, more in sampled { are_samples(more, in_band(numbers, band), job, animals) }

  var strips = List<List<Batch>>()
  for band, more in take sampled {
    invariant are_samples(strips, numbers.first_items(band * band_size), job, animals)

    strips.append(more)
  }

  strips
}

fn in_band(numbers: [Size], band: Size) -> [Size] {
  numbers[band * band_size..].first_items(band_size)
}

fn sample_band(job: Job, numbers: [Size], animals: [Size]) -> List<List<Batch>> {
  claim if succeeds { are_samples(result, numbers, job, animals) }

  var strip = Strip(), buffer = List<u8>(), samples = List<List<Batch>>()
  for done in 0..numbers.size.ceil_div(side) {
    markers = numbers[done * side..].first_items(side).map(number => job.markers[number])
    merge_again(job, markers, edit strip, edit buffer)
    samples.push(pick(strip.results, animals))
  }

  samples
}

// Leaves the markers' merged results in the strip. It reads rows into `buffer`.
fn merge_again(job: Job, markers: [MergedMarker], edit strip: Strip, edit buffer: List<u8>) {
  claim if succeeds {
    strip.is_merged() and are_from(strip.results, markers, job.roster)
  }

  layers = Layers.read(job.tables, markers, buffer.take())
  layers.pool(job.roster, edit strip)
  strip.finish_without_tallies()
  proof merged_strip_is_from(strip, layers, markers, job.roster)
  buffer = layers.into_buffer()
}

// Puts first the markers of the animals that were tested at the fewest. One table may hold several
// chips, so within that, those that most of its animals lack go last.
fn sort_by_chip(edit numbers: [Size], markers: [MergedMarker], tallies: [Tally], roster: Roster) {
  claim is_permutation(numbers, old numbers)

  fewest = fewest_tested(markers, roster)
  numbers.sort_by_int(number => {
    Tally { tested, missing, .. } = tallies[number]
    missing / (tested - missing + 1)
  })

  numbers.sort_by_int(number => {
    source =
      markers[number].sources.min_by(each => fewest[each.table]) else panic("a marker has a source")
    fewest[source.table]
  })
}

// For each table, the fewest lines that any of its animals was tested at, in all tables together.
fn fewest_tested(markers: [MergedMarker], roster: Roster) -> List<Int> {
  var sizes = roster.positions.map(_ => 0)
  for marker in markers {
    for source in marker.sources { sizes[source.table] += 1 }
  }

  tested = roster.animals.map(animal => animal.lines.sum(line => sizes[line.table]))
  roster.positions.map(animals => animals.map(animal => tested[animal]).min() else Int.max_value())
}

// One strip's results for up to 256 animals. Those that have none there get no slot.
type Batch { slots: List<u8?> = [], vectors: List<Vector> = [] }

const batch_animals = 256

fn Batch.of(results: [Vector], animals: [Size]) -> Batch {
  claim result.holds(results, animals)

  var batch = Batch {}
  batch.vectors.reserve(animals.count(animal => has_results(results[animal])))
  for i, animal in animals {
    if not has_results(results[animal]) { continue }
    batch.slots.grow_to(animals.size, none)
    batch.slots[i] = u8(batch.vectors.size)
    batch.vectors.push(results[animal])
  }

  batch
}

fn has_results(vector: Vector) -> Bool { vector.any(word => word != 0) }

fn Batch.slot(self, i: Size) -> u8? {
  if i < @slots.size { @slots[i] } else { none }
}

inline fn Batch.vector(self, i: Size) -> Vector {
  if @slot(i) is some(slot) { @vectors[slot] } else { zeros }
}

inline fn vector_at(batches: [Batch], place: Size) -> Vector {
  batches[place / batch_animals].vector(place % batch_animals)
}

// Picks the animals' vectors from a strip.
fn pick(results: [Vector], animals: [Size]) -> List<Batch> {
  claim every place, animal in animals { results.get(animal) == kept_vector(result, place) }

  List.filled_by(
    animals.size.ceil_div(batch_animals),
    batch => Batch.of(results, in_batch(animals, batch)),
  )
}

fn in_batch(animals: [Size], batch: Size) -> [Size] {
  animals[batch * batch_animals..].first_items(batch_animals)
}

// All the results of the animal that has this place among those picked.
pub fn Samples.row(self, place: Size) -> List<u64> {
  claim result.size <= @strips.size * vector_words
  claim every marker in 0..@strips.size * side {
    inheritance.result_at(result, marker)
      == cell(kept_vector(@strips[marker / side], place), marker % side)
  }

  // So it has none but at the checked markers that the animal was tested for.
  claim every job: Job {
    every animals: List<Size> {
      if are_samples(@strips, @columns, job, animals) and place < animals.size {
        every column: Size {
          if inheritance.result_at(result, column) is not :missing {
            was_tested(animals[place], @columns, column, job)
          }
        }
      }
    }
  }

  (batch, i) = (place / batch_animals, place % batch_animals)
  last = @strips.find_last_where(batches => batches[batch].slot(i) is not none) else return []
  vectors = @strips[..last + 1].map(batches => vector_at(batches, place))
  List.filled_by(vectors.size * vector_words, word => {
    vectors[word / vector_words][word % vector_words]
  })
}
