// Pooling every animal's results at a strip of up to 256 markers.
import ./bed
import ./counting
import ./packed { LaneSet }
import ./pooling { Pool }
import ./quality { Tally }
import ./squares { Index, Vector, Word, cell, side, vector_words, zeros }

part proofs/strips

// How to read one table's codes: the lanes that it has a marker for, and those that it reverses.
pub data Coding { tested: Vector = zeros, reversed: Vector = zeros }

// What has been added for an animal: nothing, a vector of this layer, or the overlap at this index.
type Added = nothing | one(u32) | several(u32)

// Most animals are only in one table, so the rest of a pool is only kept for those that aren't.
pub data Overlap {
  animal: Size,
  tested: Vector,
  repeated: Vector = zeros,
  conflicts: Vector = zeros,
}

// The coding of one layer's vectors, and how many animals have no other vector.
data LayerCount { coding: Coding, animals: Size = 0 }

// One table's codes for one animal.
pub data Entry { animal: Size, codes: Vector, coding: Coding }

// The results that the entries give for an animal, in the merged coding.
pub spec fn given(entries: [Entry], animal: Int, word: Word) -> [u64] {
  last = entries.last() else return []
  earlier = given(entries[..entries.size - 1], animal, word)
  if last.animal != animal { return earlier }
  earlier + [recoded(last.codes[word], last.coding.tested[word], last.coding.reversed[word])]
}

pub spec fn pool_of(entries: [Entry], animal: Int, word: Word) -> Pool {
  pooling.pooled(given(entries, animal, word))
}

pub spec fn is_tested(entries: [Entry], animal: Int, lane: Index) -> Bool {
  last = entries.last() else return false
  is_tested(entries[..entries.size - 1], animal, lane)
    or (last.animal == animal and squares.has(last.coding.tested, lane))
}

pub type Strip {
  pub readonly results: List<Vector> = [],  // by animal
  pub readonly overlaps: List<Overlap> = [],
  added: List<Added> = [],
  layers: List<LayerCount> = [],
  pub readonly entries: ProofOnly<List<Entry>> = proof_only([]),  // all that were added
}

pub fn Strip.new() -> Strip { Strip {} }

// Starts again, in the same memory.
pub fn Strip.begin(edit self, animals: Size) {
  claim @is_pooling() and @entries.is_empty() and @results.size == animals

  @entries = proof_only([])
  @results.truncate(animals)
  @results.grow_to(animals, zeros)
  @added.clear()
  @added.grow_to(animals, :nothing)
  @overlaps.clear()
  @layers.clear()
}

pub fn Strip.begin_layer(edit self, coding: Coding) {
  proved require @is_pooling()

  claim @is_pooling() and @coding() == coding
  claim @entries == old @entries and @results.size == old @results.size

  @layers.push(LayerCount { coding })
}

// That of the current layer.
pub spec fn Strip.coding(self) -> Coding? { @layers.last()?.coding }

// Turns a file's codes into results in the merged coding.
pub inline fn recoded(codes: u64, tested: LaneSet, reversed: LaneSet) -> u64 {
  claim every lane in 0..packed.lanes {
    packed.at(result, lane)
      == if not packed.has(tested, lane) {
        :missing
      } else if packed.has(reversed, lane) {
        packed.at(packed.reversed(bed.from_file(codes)), lane)
      } else {
        packed.at(bed.from_file(codes), lane)
      }
  } by bits

  // A missing result never becomes a count.
  claim every lane in 0..packed.lanes {
    if ((codes >> (2 * lane)) & 3) == 0b01 { packed.at(result, lane) is :missing }
  } by bits

  word = packed.without(bed.from_file(codes), ~tested)
  packed.without(word, reversed) | packed.without(packed.reversed(word), ~reversed)
}

// Adds a vector of the current layer for each of `animals`.
pub simd fn Strip.add(edit self, codes: [Vector], animals: [Size]) {
  require codes.size >= animals.size
  proved require @is_pooling()

  claim @is_pooling() and @coding() == old @coding() and @results.size == old @results.size
  claim @entries.size == old @entries.size + animals.size and (old @entries).is_prefix_of(@entries)
  claim every i, animal in animals {
    entry = @entries[old @entries.size + i]
    entry.animal == animal and entry.codes == codes[i] and entry.coding == @coding()
  }

  layer = u32(@layers.size - 1)
  coding = @layers[layer].coding
  var firsts = 0
  for i, animal in animals {
    invariant @is_linked() and @follows(@entries) and @counts_layers(firsts)
    invariant @entries.size == old @entries.size + i and (old @entries).is_prefix_of(@entries)

    var vector = zeros
    for word in 0..vector_words {
      vector[word] = recoded(codes[i][word], coding.tested[word], coding.reversed[word])
    }

    spec before = self
    if @added[animal] is :nothing {
      @start_pool(animal, vector, layer)
      firsts += 1
    } else {
      @layers[layer].animals += replace(edit firsts, 0)
      @pool(animal, vector, coding.tested)
    }

    proof follows_one_more(
      before,
      self,
      @entries,
      Entry { animal, codes: codes[i], coding },
      vector,
    )
    @entries = proof_only(@entries + [Entry { animal, codes: codes[i], coding }])
  }

  @layers[layer].animals += firsts
}

// The caller counts the animal in its layer.
inline fn Strip.start_pool(edit self, animal: Size, vector: Vector, layer: u32) {
  proved require @is_linked(),
    layer < @layers.size,
    animal < @added.size,
    @added[animal] is :nothing

  claim @layers == old @layers and @entries == old @entries
  claim @added == (old @added).with_item_at(animal, :one(layer))
  claim @is_linked() and @has_one_more(old self, animal, vector, @layers[layer].coding.tested)

  @added[animal] = :one(layer)
  @results[animal] = vector
}

inline fn Strip.pool(edit self, animal: Size, vector: Vector, tested: Vector) {
  proved require @is_linked(), @counts_layers(0)

  claim @is_linked() and @counts_layers(0) and @is_like(old self)
  claim @has_one_more(old self, animal, vector, tested)

  @make_overlap(animal)
  :several(index) = @added[animal] else panic("the animal has a vector already")
  @overlaps[index].add(edit @results[animal], vector, tested)
}

// Gives an overlap to an animal that has had just one vector.
inline fn Strip.make_overlap(edit self, animal: Size) {
  proved require @is_linked(), @counts_layers(0)

  claim @is_linked() and @counts_layers(0) and @is_like(old self)
  claim @has_pools_of(old self)

  :one(layer) = @added[animal] else return
  @layers[layer].animals -= 1
  @added[animal] = :several(u32(@overlaps.size))
  @overlaps.push(Overlap { animal, tested: @layers[layer].coding.tested })
}

inline fn Overlap.pool(self, seen: Vector, word: Word) -> Pool {
  Pool { seen: seen[word], repeated: @repeated[word], conflicts: @conflicts[word] }
}

inline fn Overlap.add(edit self, edit seen: Vector, vector: Vector, tested: Vector) {
  claim @animal == old @animal
  claim every word in 0..vector_words {
    @pool(seen, word) == (old self).pool(old seen, word).adding(vector[word])
      and @tested[word] == (old @tested[word] | tested[word])
  }

  claim every lane in 0..side {
    squares.has(@tested, lane) == (squares.has(old @tested, lane) or squares.has(tested, lane))
  }

  for word in 0..vector_words {
    pool = @pool(seen, word).adding(vector[word])
    seen[word] = pool.seen
    @repeated[word] = pool.repeated
    @conflicts[word] = pool.conflicts
    @tested[word] |= tested[word]
  }
}

// Leaves `results` with the merged ones, and returns a tally for each of the first `markers` lanes.
pub fn Strip.finish(edit self, markers: Size) -> List<Tally> {
  proved require @is_pooling()

  claim @entries == old @entries and @results.size == old @results.size
  claim @is_merged() by { settled_is_merged(old self, self) }

  claim result.size == markers <= side
  claim every lane, tally in result { @has_tally(lane, tally) } by {
    tally_is_right(old self, self, lane, tally)
  }

  @settle()
  @tallies(markers)
}

// Does the same for markers that have been judged already.
pub fn Strip.finish_without_tallies(edit self) {
  proved require @is_pooling()

  claim @entries == old @entries and @results.size == old @results.size
  claim @is_merged() by { settled_is_merged(old self, self) }

  @settle()
}

pub spec fn Strip.is_merged(self) -> Bool {
  every animal in 0..@results.size {
    every lane in 0..side { @is_merged_at(animal, lane) }
  }
}

// An overlap flags a conflict exactly if the entries disagree, and the animal has a count exactly
// if one of them gives it and none gives another.
spec fn Strip.is_merged_at(self, animal: Int, lane: Index) -> Bool {
  require 0 <= animal < @results.size

  words = given(@entries, animal, lane / packed.lanes)
  disagree = pooling.disagree(words, lane % packed.lanes)
  is_flagged = any each in @overlaps { each.animal == animal and squares.has(each.conflicts, lane) }
  is_flagged == disagree and every count: packed.Genotype {
    is_agreed = pooling.gives(words, lane % packed.lanes, count) and not disagree
    count is :missing or (cell(@results[animal], lane) == count) == is_agreed
  }
}

// The tally counts the animals of each kind.
pub spec fn Strip.has_tally(self, lane: Index, tally: Tally) -> Bool {
  animals = range_list(0, @results.size)
  (word, place) = (lane / packed.lanes, lane % packed.lanes)
  tally.tested == animals.count(animal => is_tested(@entries, animal, lane))
    and tally.tested - tally.missing == @results.count(each => cell(each, lane) is not :missing)
    and tally.repeated
      == animals.count(animal => pooling.repeat(given(@entries, animal, word), place))
    and tally.conflicts
      == animals.count(animal => pooling.disagree(given(@entries, animal, word), place))
}

// Clears the results that conflict, and those that are left from the last strip.
fn Strip.settle(edit self) {
  proved require @is_linked()

  claim @is_settled(old self)

  for animal, added in @added {
    invariant every other, each in @added {
      @results[other]
        == if other < animal and each is :nothing { zeros } else { old @results[other] }
    }

    if added is :nothing { @results[animal] = zeros }
  }

  for done, overlap in @overlaps {
    invariant every animal, added in @added {
      every word in 0..vector_words {
        @results[animal][word]
          == if added is :several(index) and index >= done {
            old @results[animal][word]
          } else {
            (old self).pool_at(animal, word).results()
          }
      }
    }

    edit seen = @results[overlap.animal]
    for word in 0..vector_words { seen[word] = overlap.pool(seen, word).results() }
  }
}

simd fn Strip.tallies(self, markers: Size) -> List<Tally> {
  require markers <= side

  claim result.size == markers and every lane, tally in result { @adds_up_to(lane, tally) }

  present = counting.count_lanes(@results, (vector, word) => packed.with_results(vector[word]))
  repeated = counting.count_lanes(@overlaps, (overlap, word) => overlap.repeated[word])
  conflicts = counting.count_lanes(@overlaps, (overlap, word) => overlap.conflicts[word])
  var tested = counting.count_lanes(@overlaps, (overlap, word) => overlap.tested[word])
  for done, layer in @layers {
    invariant every lane in 0..side {
      tested[lane]
        == @overlaps.count(each => squares.has(each.tested, lane))
          + tested_in(@layers[..done], lane)
    }

    layer.add_tested(edit tested)
  }

  List.filled_by(markers, lane => Tally {
    tested: tested[lane],
    missing: tested[lane] - present[lane],
    repeated: repeated[lane],
    conflicts: conflicts[lane],
  })
}

inline fn LayerCount.add_tested(self, edit tested: [Size; side]) {
  claim every lane in 0..side {
    tested[lane] == old tested[lane] + if squares.has(@coding.tested, lane) { @animals } else { 0 }
  }

  for lane in 0..side {
    if squares.has(@coding.tested, lane) { tested[lane] += @animals }
  }
}

// Fills `out` with a .bed file's row for each of `lanes`.
pub fn Strip.store_by_marker(self, lanes: [Size], edit out: [u8]) {
  claim every row, lane in lanes {
    every animal in 0..4 * @results.size.ceil_div(4) { @is_stored(out, row, lane, animal) }
  }

  row_size = @results.size.ceil_div(4)
  var square = List.filled(side, zeros)
  for group in 0..@results.size.ceil_div(side) {
    // Each square adds 256 more animals to every row.
    invariant every row, lane in lanes {
      every animal in 0..min(group * side, 4 * row_size) { @is_stored(out, row, lane, animal) }
    }

    first = group * side
    (next, kept) = (@results[..], lanes.size)
    turn_by_marker(@results[first..].first_items(side), edit square, row => {
      next.prefetch(first + side + row)
      if row < kept {
        out.prefetch(row * row_size + first / 4 + squares.vector_bytes - 1)
      }
    })

    squares.store_picked(square, lanes, edit out, row_size, first / 4)
    prove every row, lane in lanes {
      every animal in 0..min(first + side, 4 * row_size) { @is_stored(out, row, lane, animal) }
    } by {
      if animal >= first { squares.code_is_in_byte(square[lane], animal - first) }
    }
  }
}

// The row has the animal's result at this lane, or unused bits of zero if there's no such animal.
pub spec fn Strip.is_stored(self, rows: [u8], row: Int, lane: Size, animal: Size) -> Bool {
  code = bed.code_at(rows, @results.size.ceil_div(4), row, animal)
  lane < side
    and if animal < @results.size {
      bed.meaning(code) == cell(@results[animal], lane)
    } else {
      code == 0
    }
}

// Fills a square with a vector of a .bed file's codes for each lane.
inline fn turn_by_marker(results: [Vector], edit square: [Vector], prefetch: fn(Size)) {
  require square.size == side

  claim every lane, vector in square {
    every animal in 0..side {
      code = squares.code(vector, animal)
      if animal < results.size {
        bed.meaning(code) == cell(results[animal], lane)
      } else {
        code == 0
      }
    }
  }

  to_file(results, edit square[..results.size])
  square[results.size..].fill(zeros)  // These become the rows' unused bits.
  squares.transpose_while(edit square, prefetch)
}

simd fn to_file(results: [Vector], edit codes: [Vector]) {
  require codes.size == results.size

  claim every i, vector in codes {
    every lane in 0..side {
      bed.meaning(squares.code(vector, lane)) == cell(results[i], lane)
    }
  } by {
    prove vector[lane / packed.lanes] == bed.to_file(results[i][lane / packed.lanes])
  }

  for i in 0..results.size {
    for word in 0..vector_words { codes[i][word] = bed.to_file(results[i][word]) }
  }
}
