// PLINK's .bim and .fam files, which have a line of six fields for each marker and each animal,
// and lists of animals that are spaced as those are.
import masks

pub data Marker {
  chromosome: Str,
  name: Str,
  distance: Str,  // in centimorgans
  position: Int,  // in base pairs
  counted: Str,   // the variant whose copies the results count
  other: Str,
}

pub data Animal { flock: Str, tag: Str, sire: Str, dam: Str, sex: Str, phenotype: Str }

pub data Name { flock: Text, tag: Text }

// What laboratories write in place of a name or a value that they don't know.
pub fn is_placeholder(field: Str) -> Bool { field is "0" | "-9" | "NA" | "." }

// A real animal has a code for at least one of these.
pub fn Animal.looks_like_heading(self) -> Bool { is_word(@sex) and is_word(@phenotype) }

fn is_word(field: Str) -> Bool {
  field.size > 1 and not is_placeholder(field) and field.to_float() is none
}

pub table Problem | message: Str {
  not_text        | "it isn't UTF-8 text"
  not_six_fields  | "expected six fields"
  bad_position    | "the position isn't a whole number"
  no_tag          | "expected a flock and a tag"
}

pub data BadLine { number: Int, problem: Problem }

pub fn parse_markers(bim: [u8]) -> List<Marker> {
  var markers = List<Marker>(), lines = Lines(bim)
  markers.reserve(lines.most())
  while lines.next() is some(fields) {
    markers.push(Marker {
      chromosome: fields[0],
      name: fields[1],
      distance: fields[2],
      position: fields[3].parse_digits(10) else fail lines.bad(:bad_position),
      counted: fields[4],
      other: fields[5],
    })
  }

  markers
}

pub fn parse_animals(fam: [u8]) -> List<Animal> {
  var animals = List<Animal>(), lines = Lines(fam)
  animals.reserve(lines.most())
  while lines.next() is some([flock, tag, sire, dam, sex, phenotype]) {
    animals.push(Animal { flock, tag, sire, dam, sex, phenotype })
  }

  animals
}

// Reads the first two fields of each line that isn't blank. Here CR alone ends a line too.
pub fn parse_names(file: [u8]) -> List<Name> {
  var names = List<Name>()
  lines = without_order_mark(file).lines().flat_map(line => line.split('\r').list())
  for index, line in lines {
    text = line.utf8() else fail BadLine { number: index + 1, problem: :not_text }
    match text.words().list() {
      [] => {}
      [_] => fail BadLine { number: index + 1, problem: :no_tag }
      [flock, tag, ..] => names.push(Name { flock, tag })
    }
  }

  names
}

const order_mark = "\u{feff}"

fn without_order_mark(file: [u8]) -> [u8] { file.strip_prefix(order_mark) else file }

// What to write before a file's first field, so that the field isn't skipped as its byte order
// mark.
pub fn preamble(first_field: Str) -> Str {
  if first_field == order_mark { order_mark } else { "" }
}

pub fn Marker.add_line(self, edit bim: Text) {
  bim.add("{@chromosome}\t{@name}\t{@distance}\t{@position}\t{@counted}\t{@other}\n")
}

pub fn Animal.add_line(self, edit fam: Text) {
  // Every command would refuse the table.
  proved require not @looks_like_heading()

  fam.add("{@flock} {@tag} {@sire} {@dam} {@sex} {@phenotype}\n")
}

type Fields = [Str; 6]

type Lines {
  bytes: [u8],
  text: Str,  // the same, or nothing if they aren't all UTF-8
  at: Size = 0,
  number: Size = 0,  // of the line before `at`
}

fn Lines.new(file: [u8]) -> Lines {
  bytes = without_order_mark(file)
  Lines { bytes, text: bytes.utf8() else "" }
}

// A line has six fields and their separators, so blank ones needn't be given room.
fn Lines.most(self) -> Size { min(count_line_ends(@bytes), @bytes.size / 12) + 1 }

simd fn count_line_ends(bytes: [u8]) -> Size {
  var count: Size = 0
  for byte in bytes { count += Int(byte == '\n') }
  count
}

fn Lines.bad(self, problem: Problem) -> BadLine { BadLine { number: @number, problem } }

// Returns the fields of the next line that isn't blank.
inline fn Lines.next(edit self) -> Fields? {
  while @at < @bytes.size {
    @number += 1
    if usual_line(@text, @at) is some((fields, size)) {
      @at += size
      return fields
    }

    (line, _) = @bytes[@at..].cut('\n')
    @at += line.size + 1
    if line.trim().is_empty() { continue }
    return six_fields(line) catch problem { fail @bad(problem) }
  }

  none
}

// Splits the line at `at` without a loop over its bytes, if it's six fields of printable ASCII that
// end within 64 bytes. Also returns its size.
inline fn usual_line(text: Str, at: Size) -> (Fields, Size)? {
  if at + 64 > text.size { return none }
  (ends, blanks, printable) = classify(text.bytes[at..at + 64])
  if ends == 0 { return none }
  size = ends.trailing_zeros()
  inside = (u64(1) << size) - 1
  if (inside & ~(blanks | printable)) != 0 { return none }

  letters = printable & inside
  var starts = letters & ~(letters << 1), stops = ~letters & (letters << 1)
  if starts.count_ones() != 6 { return none }

  var fields: Fields = [""; 6]
  for i in 0..6 {
    fields[i] = text[at + starts.trailing_zeros()..at + stops.trailing_zeros()]
    (starts, stops) = (masks.clear_first_set_bit(starts), masks.clear_first_set_bit(stops))
  }

  (fields, size + 1)
}

simd fn classify(bytes: [u8]) -> (u64, u64, u64) {
  require bytes.size == 64

  (
    masks.bitmask_x64(i => bytes[i] == '\n'),
    masks.bitmask_x64(i => (bytes[i] == ' ') | (bytes[i] == '\t') | (bytes[i] == '\r')),
    masks.bitmask_x64(i => bytes[i] -% '!' <= '~' - '!'),
  )
}

fn six_fields(line: [u8]) -> Fields {
  text = line.utf8() else fail Problem.not_text
  fields = text.words().list()
  [a, b, c, d, e, f] = fields else fail Problem.not_six_fields

  // Names are printed, so they mustn't be able to control a terminal.
  if fields.any(has_control_character) { fail Problem.not_text }
  [a, b, c, d, e, f]
}

fn has_control_character(field: Str) -> Bool {
  for character in field.chars {
    if character.is_unsafe_to_print() { return true }
  }

  false
}

test "fields are split at spaces or tabs, whatever ends the lines" {
  expect parse_markers("\u{feff}1\tm1  0.5 120 A G\r\n\r\n") == [
    Marker {
      chromosome: "1",
      name: "m1",
      distance: "0.5",
      position: 120,
      counted: "A",
      other: "G",
    },
  ]
  expect parse_animals("hill lamb ram ewe 2 -9")
    == [Animal { flock: "hill", tag: "lamb", sire: "ram", dam: "ewe", sex: "2", phenotype: "-9" }]
}

test "a bad line is refused, with its number" {
  expect parse_animals("\na b 0 0 1") fails BadLine { number: 2, problem: :not_six_fields }
  expect parse_animals("a b 0 0 1 -9 x") fails BadLine { number: 1, problem: :not_six_fields }
  expect parse_animals("a \u{1b}b 0 0 1 -9") fails BadLine { number: 1, problem: :not_text }
  expect parse_animals([0xff]) fails BadLine { number: 1, problem: :not_text }
  expect parse_markers("1 m 0 1e5 A G") fails BadLine { number: 1, problem: :bad_position }
}
