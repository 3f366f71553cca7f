import ./helpers { random_grid }

type Side = Int where 0 <= it <= 300

fn plain_transposed(results: Grid) -> Grid {
  var out = Grid(results.columns, results.rows)
  for row in 0..results.rows {
    for column in 0..results.columns { out.set(column, row, results.at(row, column)) }
  }

  out
}

test "a new grid has no results, and keeps what's set" {
  var results = Grid(2, 40)
  results.set(1, 33, :zero)
  expect results.at(1, 33) == :zero
  expect results.at(0, 33) == :missing and results.at(1, 1) == :missing
}

test "transposing agrees with the plain version at the edges of words and blocks" {
  results = random_grid(each(0, 1, 31, 33, 128, 129), each(0, 1, 32, 127, 128, 257), 7)
  expect results.transposed() == plain_transposed(results)
}

test "transposing moves each result, and twice restores it" (rows: Side, columns: Side, seed: u64) {
  results = random_grid(rows, columns, seed)
  expect results.transposed() == plain_transposed(results)
  expect results.transposed().transposed() == results
}

test "dropping rows keeps the others in order" (rows: Side, every_nth: u8, seed: u64) {
  original = random_grid(rows, 40, seed)
  step = Int(every_nth) + 1
  var expected = Grid(rows.ceil_div(step), 40), results = copy original
  for row in 0..expected.rows {
    for column in 0..40 { expected.set(row, column, original.at(row * step, column)) }
  }

  results.retain_rows(row => row % step == 0)
  expect results == expected
}
