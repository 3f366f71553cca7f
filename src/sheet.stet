// Writing long files of text on all cores, and rows of CSV that are safe to open in a spreadsheet.
import csv

const batch_items = 1024
const batches_at_once = 32

// Passes `add` what `write` adds for each item from 0 to `count`, in order, a piece at a time.
pub fn write_items<E>(count: Size, add: fn([u8]) fails E, write: pure fn(Size, edit Sheet)) {
  var sheets = List.filled_by(min(batches_at_once, count.ceil_div(batch_items)), _ => Sheet {})
  for start in 0..count by batch_items * batches_at_once {
    sheets.parallel_each((batch, edit sheet) => {
      sheet.text.clear()
      first = start + batch * batch_items
      for item in first..min(first + batch_items, count) { write(item, edit sheet) }
    })

    for sheet in sheets { add(sheet.text) }
  }
}

pub data Sheet {
  text: Text = "",

  // Room to build a cell in, so that a long list doesn't allocate for every row. Take it out while
  // you add the row, since that edits the sheet, and then put it back.
  cell_buffer: Text = "",
}

pub inline fn Sheet.add_row(edit self, cells: [Str]) {
  if not cells.all(is_plain) { return @add_escaped_row(cells) }
  for i, cell in cells {
    @text.add(cell)
    @text.push(if i + 1 < cells.size { ',' } else { '\n' })
  }
}

fn Sheet.add_escaped_row(edit self, cells: [Str]) {
  var writer = csv.Writer.for_people(',', line_ending: :lf)
  writer.write_row(cells.map(cell => "{cell}"))
  @text.add(writer.take_text())
}

const alphanumeric = ascii_set_where(c => c is 'a'..='z' | 'A'..='Z' | '0'..='9')

const harmless = ascii_set_where(c => alphanumeric.has(c) or c is ' ' | '.' | '/' | ':' | '_' | '|')

// Whether the cell is sure to need no quotes or marks. A hyphen could be a sign, unless it follows
// a letter or a digit.
inline fn is_plain(cell: Str) -> Bool {
  if cell.is_empty() or not alphanumeric.has(cell[0]) or cell[cell.size - 1] == ' ' { return false }
  if cell.starts_with("ID") { return false }  // That could be taken for the start of a SYLK file.
  var at = cell.skip(0, harmless)
  while at < cell.size {
    if cell[at] != '-' or not alphanumeric.has(cell[at - 1]) { return false }
    at = cell.skip(at + 1, harmless)
  }

  true
}
