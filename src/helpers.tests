// What several modules' tests share.
import random
import ./grid { Grid }
import ./packed { Genotype }

pub fn random_grid(rows: Size, columns: Size, seed: u64) -> Grid {
  var rng = random.new(seed), results = Grid(rows, columns)
  for row in 0..rows {
    for column in 0..columns { results.set(row, column, Genotype.all[rng.below(4)]) }
  }

  results
}
