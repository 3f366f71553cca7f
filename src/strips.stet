// Pooling every animal's results at a strip of up to 256 markers.
import ./bed
import ./counting
import ./packed { LaneSet }
import ./pooling { Pool }
import ./quality { Tally }
import ./squares { Vector, side, vector_words, zeros }

// How to read one table's codes: the lanes that it has a marker for, and those that it reverses.
pub data Coding { tested: Vector = zeros, reversed: Vector = zeros }

// What has been added for an animal: nothing, a vector of this layer, or the overlap at this index.
type Added = nothing | one(u32) | several(u32)

// Most animals are only in one table, so the rest of a pool is only kept for those that aren't.
pub data Overlap {
  animal: Size,
  tested: Vector,
  repeated: Vector = zeros,
  conflicts: Vector = zeros,
}

// A set of vectors with the same coding, and the animals that have no others.
data Layer { coding: Coding, animals: Size = 0 }

pub type Strip {
  pub readonly results: List<Vector> = [],  // by animal
  pub readonly overlaps: List<Overlap> = [],
  added: List<Added> = [],
  layers: List<Layer> = [],
}

pub fn Strip.new() -> Strip { Strip {} }

// Starts again, in the same memory.
pub fn Strip.begin(edit self, animals: Size) {
  @results.grow_to(animals, zeros)
  @added.grow_to(animals, :nothing)
  @added.fill(:nothing)
  @overlaps.clear()
  @layers.clear()
}

pub fn Strip.begin_layer(edit self, coding: Coding) { @layers.push(Layer { coding }) }

// Turns a file's codes into results in the merged coding.
pub inline fn recoded(codes: u64, tested: LaneSet, reversed: LaneSet) -> u64 {
  claim every lane in 0..packed.lanes {
    packed.at(result, lane)
      == if not packed.has(tested, lane) {
        :missing
      } else if packed.has(reversed, lane) {
        packed.at(packed.reversed(bed.from_file(codes)), lane)
      } else {
        packed.at(bed.from_file(codes), lane)
      }
  } by bits

  // A missing result never becomes a count.
  claim every lane in 0..packed.lanes {
    if ((codes >> (2 * lane)) & 3) == 0b01 { packed.at(result, lane) is :missing }
  } by bits

  word = packed.without(bed.from_file(codes), ~tested)
  packed.without(word, reversed) | packed.without(packed.reversed(word), ~reversed)
}

// Adds a vector of the current layer for each of `animals`.
pub simd fn Strip.add(edit self, codes: [Vector], animals: [Size]) {
  require codes.size >= animals.size

  layer = u32(@layers.size - 1)
  Coding { tested, reversed } = @layers[layer].coding
  var firsts = 0
  for i, animal in animals {
    var vector = zeros
    for word in 0..vector_words {
      vector[word] = recoded(codes[i][word], tested[word], reversed[word])
    }

    if @added[animal] is :nothing {
      @added[animal] = :one(layer)
      @results[animal] = vector
      firsts += 1
    } else {
      @layers[layer].animals += replace(edit firsts, 0)
      @pool(animal, vector, tested)
    }
  }

  @layers[layer].animals += firsts
}

inline fn Strip.pool(edit self, animal: Size, vector: Vector, tested: Vector) {
  if @added[animal] is :one(layer) {
    @layers[layer].animals -= 1
    @added[animal] = :several(u32(@overlaps.size))
    @overlaps.push(Overlap { animal, tested: @layers[layer].coding.tested })
  }

  :several(index) = @added[animal] else panic("the animal has a vector already")
  edit overlap = @overlaps[index]
  edit seen = @results[animal]
  for word in 0..vector_words {
    before = Pool {
      seen: seen[word],
      repeated: overlap.repeated[word],
      conflicts: overlap.conflicts[word],
    }

    pool = before.adding(vector[word])
    seen[word] = pool.seen
    overlap.repeated[word] = pool.repeated
    overlap.conflicts[word] = pool.conflicts
    overlap.tested[word] |= tested[word]
  }
}

// Leaves `results` with the merged ones, and returns a tally for each of the first `markers` lanes.
pub fn Strip.finish(edit self, markers: Size) -> List<Tally> {
  for animal, added in @added {
    if added is :nothing { @results[animal] = zeros }
  }

  for overlap in @overlaps {
    edit seen = @results[overlap.animal]
    for word in 0..vector_words {
      seen[word] = Pool { seen: seen[word], conflicts: overlap.conflicts[word] }.results()
    }
  }

  @tallies(markers)
}

simd fn Strip.tallies(self, markers: Size) -> List<Tally> {
  present = counting.count_lanes(@results, (vector, word) => packed.with_results(vector[word]))
  repeated = counting.count_lanes(@overlaps, (overlap, word) => overlap.repeated[word])
  conflicts = counting.count_lanes(@overlaps, (overlap, word) => overlap.conflicts[word])
  var tested = counting.count_lanes(@overlaps, (overlap, word) => overlap.tested[word])
  for layer in @layers {
    for lane in 0..side {
      if squares.has(layer.coding.tested, lane) { tested[lane] += layer.animals }
    }
  }

  List.filled_by(markers, lane => Tally {
    tested: tested[lane],
    missing: tested[lane] - present[lane],
    repeated: repeated[lane],
    conflicts: conflicts[lane],
  })
}

// Fills `out` with a .bed file's row for each of `lanes`.
pub fn Strip.store_by_marker(self, lanes: [Size], edit out: [u8]) {
  row_size = @results.size.ceil_div(4)
  var square = List.filled(side, zeros)
  for first in 0..@results.size by side {
    results = @results[first..].first_items(side)
    to_file(results, edit square[..results.size])
    square[results.size..].fill(zeros)  // These become the rows' unused bits.
    (next, kept) = (@results[..], lanes.size)
    squares.transpose_while(edit square, row => {
      next.prefetch(first + side + row)
      if row < kept {
        out.prefetch(row * row_size + first / 4 + squares.vector_bytes - 1)
      }
    })

    squares.store_picked(square, lanes, edit out, row_size, first / 4)
  }
}

simd fn to_file(results: [Vector], edit codes: [Vector]) {
  require codes.size == results.size

  for i in 0..results.size {
    for word in 0..vector_words { codes[i][word] = bed.to_file(results[i][word]) }
  }
}
