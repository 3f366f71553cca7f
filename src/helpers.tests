// What several modules' tests share.
import random
import ./bed { Layout }
import ./packed { Genotype }

// The plain version of a table, with no packing.
pub data Grid { rows: Size, columns: Size, cells: List<Genotype> }

pub fn Grid.new(rows: Size, columns: Size) -> Grid {
  Grid { rows, columns, cells: List.filled(rows * columns, Genotype.missing) }
}

// Takes rows such as "012-".
pub fn Grid.of(rows: [Text]) -> Grid {
  Grid { rows: rows.size, columns: rows[0].size, cells: rows.join("").bytes.map(genotype_of) }
}

fn genotype_of(symbol: u8) -> Genotype {
  Genotype.all.first_where(each => each.symbol == symbol) else panic("not a result")
}

pub fn Grid.at(self, row: Size, column: Size) -> Genotype { @cells[row * @columns + column] }

pub fn Grid.set(edit self, row: Size, column: Size, genotype: Genotype) {
  @cells[row * @columns + column] = genotype
}

pub fn Grid.transposed(self) -> Grid {
  var out = Grid(@columns, @rows)
  for row in 0..@rows {
    for column in 0..@columns { out.set(column, row, @at(row, column)) }
  }

  out
}

// The .bed file of a grid whose rows are markers.
pub fn Grid.bed(self, layout: Layout) -> List<u8> {
  arranged = if layout is :by_marker { copy self } else { @transposed() }
  var rows = List<Text>.filled(arranged.rows, "")
  for row, edit symbols in rows {
    for column in 0..arranged.columns { symbols.push(arranged.at(row, column).symbol) }
  }

  plain_bed(layout, rows)
}

pub fn random_grid(rows: Size, columns: Size, seed: u64) -> Grid {
  var rng = random.new(seed), results = Grid(rows, columns)
  for row in 0..rows {
    for column in 0..columns { results.set(row, column, Genotype.all[rng.below(4)]) }
  }

  results
}

// Writes a .bed file from rows such as "012-", without the program's own code.
pub fn plain_bed(layout: Layout, rows: [Text]) -> List<u8> {
  var bytes: List<u8> = [0x6c, 0x1b, if layout is :by_animal { 0 } else { 1 }]
  for row in rows {
    for four in row.bytes.chunks(4) {
      var byte = 0
      for i, symbol in four {
        byte += ("2-10".find(symbol) else panic("not a result")) << (2 * i)
      }

      bytes.push(u8(byte))
    }
  }

  bytes
}

// Writes a .bim for the markers m1, m2 and so on, each at the position of its number. They take the
// chromosomes and the variants in turn, so a list of one gives them all the same.
pub fn plain_bim(markers: Size, chromosomes: [Text] = ["1"], variants: [Text] = ["A G"]) -> Text {
  var bim = ""
  for i in 0..markers {
    (chromosome, pair) = (chromosomes[i % chromosomes.size], variants[i % variants.size])
    bim.add("{chromosome} m{i + 1} 0 {i + 1} {pair}\n")
  }

  bim
}

// Writes a .fam for the animals a0, a1 and so on, of which nothing else is known.
pub fn plain_fam(animals: Size) -> Text {
  List.filled_by(animals, i => "hill a{i} 0 0 0 -9\n").join("")
}

// Packs one animal's results, such as "012-", into words.
pub fn packed_row(symbols: Str) -> List<u64> {
  var words = List.filled(symbols.size.ceil_div(packed.lanes), u64(0))
  for marker, symbol in symbols.bytes {
    edit word = words[marker / packed.lanes]
    word = replaced(word, marker % packed.lanes, genotype_of(symbol))
  }

  words
}

// Returns the word with one lane changed.
pub fn replaced(word: u64, lane: packed.Lane, genotype: Genotype) -> u64 {
  claim every other in 0..packed.lanes {
    packed.at(result, other) == if other == lane { genotype } else { packed.at(word, other) }
  }

  (word & ~(u64(3) << (2 * lane))) | (u64(Int(genotype)) << (2 * lane))
}

expect replaced(u64.max_value(), 31, :zero) == 0xbfff_ffff_ffff_ffff
