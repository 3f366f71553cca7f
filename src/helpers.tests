// What several modules' tests share.
import random
import ./grid { Grid }
import ./packed { Genotype }

pub fn random_grid(rows: Size, columns: Size, seed: u64) -> Grid {
  var rng = random.new(seed), results = Grid(rows, columns)
  for row in 0..rows {
    for column in 0..columns { results.set(row, column, Genotype.all[rng.below(4)]) }
  }

  results
}

// Writes a .bed file from rows such as "012-", without the program's own code.
pub fn plain_bed(mode: u8, rows: [Text]) -> List<u8> {
  var bytes: List<u8> = [0x6c, 0x1b, mode]
  for row in rows {
    for four in row.bytes.chunks(4) {
      var byte = 0
      for i, symbol in four {
        byte += ("2-10".find(symbol) else panic("not a result")) << (2 * i)
      }

      bytes.push(u8(byte))
    }
  }

  bytes
}
