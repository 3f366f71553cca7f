// How a strip's fields stand for a pool for each animal.
part of strips

// True from `begin` until `finish`.
pub spec fn Strip.is_pooling(self) -> Bool {
  @is_linked() and @follows(@entries) and @counts_layers(0)
}

// Each overlap belongs to one animal, and every index is in range.
spec fn Strip.is_linked(self) -> Bool {
  @results.size == @added.size
    and (every animal, added in @added {
      match added {
        :nothing => true
        :one(layer) => layer < @layers.size
        :several(index) => index < @overlaps.size and @overlaps[index].animal == animal
      }
    })
    and every index, overlap in @overlaps {
      overlap.animal < @added.size and @added[overlap.animal] is :several(own) and own == index
    }
}

// Each layer counts its animals, except for `pending` of the last one's.
spec fn Strip.counts_layers(self, pending: Int) -> Bool {
  every index, layer in @layers {
    @added.count(added => added is :one(own) and own == index)
      == layer.animals + if index == @layers.size - 1 { pending } else { 0 }
  }
}

spec fn Strip.pool_at(self, animal: Int, word: Word) -> Pool {
  require @is_linked(), 0 <= animal < @added.size

  match @added[animal] {
    :nothing => Pool {}
    :one(_) => Pool { seen: @results[animal][word] }
    :several(index) => @overlaps[index].pool(@results[animal], word)
  }
}

spec fn Strip.tests(self, added: Added, lane: Index) -> Bool {
  match added {
    :nothing => false
    :one(layer) => layer < @layers.size and squares.has(@layers[layer].coding.tested, lane)
    :several(index) => index < @overlaps.size and squares.has(@overlaps[index].tested, lane)
  }
}

spec fn Strip.follows(self, entries: [Entry]) -> Bool {
  require @is_linked()

  every animal, added in @added {
    (every word in 0..vector_words { @pool_at(animal, word) == pool_of(entries, animal, word) })
      and every lane in 0..side { @tests(added, lane) == is_tested(entries, animal, lane) }
  }
}

spec fn Strip.is_like(self, before: Strip) -> Bool {
  @added.size == before.added.size
    and @layers.size == before.layers.size
    and @coding() == before.coding()
    and @entries == before.entries
}

spec fn Strip.has_pools_of(self, before: Strip) -> Bool {
  @is_linked()
    and before.is_linked()
    and @added.size == before.added.size
    and every animal, added in @added {
      (every word in 0..vector_words { @pool_at(animal, word) == before.pool_at(animal, word) })
        and every lane in 0..side {
          @tests(added, lane) == before.tests(before.added[animal], lane)
        }
    }
}

spec fn Strip.has_one_more(
  self,
  before: Strip,
  owner: Size,
  vector: Vector,
  tested: Vector,
) -> Bool {
  @is_linked()
    and before.is_linked()
    and @added.size == before.added.size
    and every animal, added in @added {
      (every word in 0..vector_words {
        pool = before.pool_at(animal, word)
        @pool_at(animal, word) == if animal == owner { pool.adding(vector[word]) } else { pool }
      })
        and every lane in 0..side {
          @tests(added, lane)
            == (before.tests(before.added[animal], lane)
              or (animal == owner and squares.has(tested, lane)))
        }
    }
}

proof fn follows_one_more(
  before: Strip,
  after: Strip,
  entries: [Entry],
  entry: Entry,
  vector: Vector,
) {
  require after.has_one_more(before, entry.animal, vector, entry.coding.tested),
    before.follows(entries)
  require every word in 0..vector_words {
    vector[word]
      == recoded(entry.codes[word], entry.coding.tested[word], entry.coding.reversed[word])
  }

  claim after.follows(entries + [entry])

  prove every animal in 0..after.added.size {
    every word in 0..vector_words {
      after.pool_at(animal, word) == pool_of(entries + [entry], animal, word)
    }
  }
}

spec fn Strip.is_settled(self, before: Strip) -> Bool {
  before.is_linked()
    and self == Strip { ..before, results: @results }
    and @results.size == before.results.size
    and every animal, results in @results {
      every word in 0..vector_words { results[word] == before.pool_at(animal, word).results() }
    }
}

proof fn settled_is_merged(before: Strip, after: Strip) {
  require before.is_pooling(), after.is_settled(before)

  claim after.is_merged()

  prove every animal in 0..after.results.size {
    every lane in 0..side { after.is_merged_at(animal, lane) }
  } by {
    pooling.pooling_is_right(given(after.entries, animal, lane / packed.lanes), lane % packed.lanes)
  }
}

// A count can only come from an entry for that animal, whose table has the lane's marker.
pub proof fn count_has_entry(entries: [Entry], animal: Int, lane: Index, count: packed.Genotype) {
  claim if count is not :missing
      and pooling.gives(given(entries, animal, lane / packed.lanes), lane % packed.lanes, count) {
    any entry in entries {
      entry.animal == animal and squares.has(entry.coding.tested, lane)
    }
  }

  if not entries.is_empty() {
    count_has_entry(entries[..entries.size - 1], animal, lane, count)
  }
}

// The animals that were tested at a lane, among those that are only in one of these layers.
spec fn tested_in(layers: [LayerCount], lane: Index) -> Int {
  layers.sum(layer => if squares.has(layer.coding.tested, lane) { layer.animals } else { 0 })
}

spec fn Strip.adds_up_to(self, lane: Index, tally: Tally) -> Bool {
  tally.tested == @overlaps.count(each => squares.has(each.tested, lane)) + tested_in(@layers, lane)
    and tally.tested - tally.missing == @results.count(each => cell(each, lane) is not :missing)
    and tally.repeated == @overlaps.count(each => squares.has(each.repeated, lane))
    and tally.conflicts == @overlaps.count(each => squares.has(each.conflicts, lane))
}

spec fn is_among(added: Added, overlaps: [Overlap], test: fn(Overlap) -> Bool) -> Bool {
  added is :several(index) and index < overlaps.size and test(overlaps[index])
}

// Counting overlaps counts their animals.
proof fn overlaps_are_animals(strip: Strip, end: Size, test: fn(Overlap) -> Bool) {
  require strip.is_linked(), end <= strip.overlaps.size

  claim strip.overlaps[..end].count(test)
    == strip.added.count(added => is_among(added, strip.overlaps[..end], test))

  if end > 0 { overlaps_are_animals(strip, end - 1, test) }
}

spec fn is_tested_in(added: Added, layers: [LayerCount], lane: Index) -> Bool {
  added is :one(layer) and layer < layers.size and squares.has(layers[layer].coding.tested, lane)
}

proof fn layers_are_animals(strip: Strip, end: Size, lane: Index) {
  require strip.counts_layers(0), end <= strip.layers.size

  claim tested_in(strip.layers[..end], lane)
    == strip.added.count(added => is_tested_in(added, strip.layers[..end], lane))

  if end > 0 { layers_are_animals(strip, end - 1, lane) }
}

proof fn tally_is_right(before: Strip, after: Strip, lane: Index, tally: Tally) {
  require before.is_pooling(), after.is_settled(before), after.adds_up_to(lane, tally)

  claim after.has_tally(lane, tally)

  (word, place) = (lane / packed.lanes, lane % packed.lanes)
  overlaps_are_animals(before, before.overlaps.size, each => squares.has(each.tested, lane))
  overlaps_are_animals(before, before.overlaps.size, each => squares.has(each.repeated, lane))
  overlaps_are_animals(before, before.overlaps.size, each => squares.has(each.conflicts, lane))
  layers_are_animals(before, before.layers.size, lane)
  prove tally.tested == before.added.count(added => before.tests(added, lane))
  prove every animal, added in before.added {
    words = given(before.entries, animal, word)
    pooling.repeat(words, place)
        == is_among(added, before.overlaps, each => squares.has(each.repeated, lane))
      and pooling.disagree(words, place)
        == is_among(added, before.overlaps, each => squares.has(each.conflicts, lane))
  } by {
    prove before.pool_at(animal, word) == pool_of(before.entries, animal, word)
    pooling.pooling_is_right(given(before.entries, animal, word), place)
    pooling.repeats_are_right(given(before.entries, animal, word), place)
  }
}
