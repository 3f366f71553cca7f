import sim

// The plain version.
fn plain_rows(rows: [List<Text>]) -> Text {
  var writer = csv.Writer.for_people(',', line_ending: :lf)
  for cells in rows { writer.write_row(cells) }
  writer.take_text()
}

fn check_rows(rows: [List<Text>]) {
  var written = List<u8>()
  write_items(
    rows.size,
    piece => written.extend(piece),
    (row, edit sheet) => { sheet.add_row(rows[row].map(cell => cell[..])) },
  )

  expect written.utf8() == plain_rows(rows)
}

test "any ASCII character, anywhere in a cell, is written as the csv package would" {
  var rows = List<List<Text>>()
  for byte in 0..128 {
    odd = "{Char(u8(byte))}"
    for cell in [odd, "{odd}1", "1{odd}", "a{odd}b", "a {odd}1", "a|{odd}1"] {
      rows.push([cell, "ram"])
      rows.push(["ram", cell])
    }
  }

  check_rows(rows)
}

test "every short cell of harmless characters is written as the csv package would" {
  var cells: List<Text> = [each("a", "1", "ID")], rows = List<List<Text>>()
  for _ in 0..3 {
    cells = cells.flat_map(cell => "e1 -./:_|".char_list().map(next => "{cell}{next}"))
    for cell in cells { rows.append([[cell, "ram"], ["ram", cell]]) }
  }

  check_rows(rows)
}

test "generated rows are written as the csv package would" (count: u8) {
  pieces = ["ID", "sep", "007", "1E5", "true", "å", " ", "-", ".", "/", ":", "_", "|", "=", ",", ""]
  check_rows(List.filled_by(count, _ => List.filled_by(2 + Sim.below(3), _ => {
    List.filled_by(1 + Sim.below(3), _ => "{sim.one_of(pieces)}").join("")
  })))
}

test "a cell that could begin another format is written as the csv package would" {
  check_rows(List<List<Text>>.filled(2, [each("ID", "ID=", "sep=", "\u{feff}"), "ram"]))
}

test "items stay in order from one round of batches to the next" {
  count = batch_items * batches_at_once + batch_items + 1
  var written = List<u8>()
  write_items(
    count,
    piece => written.extend(piece),
    (item, edit sheet) => sheet.text.add("{item} "),
  )
  expect written.utf8() == List.filled_by(count, item => "{item} ").join("")
}
