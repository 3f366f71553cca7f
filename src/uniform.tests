import sim
import ./helpers { Grid }

type Side = Int where 0 <= it <= 14

fn filled_grid(markers: Size, animals: Size, genotype: Genotype) -> Grid {
  Grid { rows: markers, columns: animals, cells: List.filled(markers * animals, genotype) }
}

test "finding uniform markers and animals agrees with looking at every result" (
  markers: Side,
  animals: Side,
  strays: Side,
  genotype: Genotype,
  stored: Layout,
  asked: Layout,
) {
  var grid = filled_grid(markers, animals, genotype)
  for _ in 0..min(strays, grid.cells.size) {
    grid.cells[Sim.below(grid.cells.size)] = Genotype.all[Sim.below(4)]
  }

  table = BedFile.checked(:in_memory(grid.bed(stored)), animals, markers)
  arranged = if asked is :by_marker { grid } else { grid.transposed() }
  rows = List.filled_by(arranged.rows, row => Size(row)).filter(row => row % 5 != 1)
  expect have_only(table, asked, rows, genotype) == rows.map(row => {
    every column in 0..arranged.columns { arranged.at(row, column) == genotype }
  })
}

test "one other result is noticed at either end of any batch" {
  shape = Shape { layout: :by_marker, rows: 60, columns: 40_001 }
  batch = batch_size(shape)
  marker = each(0, batch - 1, batch, 2 * batch, 59)
  var bytes = concat([shape.layout.header(), List.filled(60 * shape.row_size(), u8(0))])
  bytes[shape.offset(marker + 1) - 1] = 0b01
  table = BedFile.of(shape, bytes)

  expect have_only(table, :by_animal, [40_000, 39_999], :two) == [false, true]
  markers = List.filled_by(60, row => Size(row))
  expect have_only(table, :by_marker, markers, :two) == markers.map(row => row != marker)
}
