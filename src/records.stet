// PLINK's .bim and .fam files, which have a line of six fields for each marker and each animal.

pub data Marker {
  chromosome: Text,
  name: Text,
  distance: Text,  // in centimorgans
  position: Int,   // in base pairs
  counted: Text,   // the variant whose copies the results count
  other: Text,
}

pub data Animal { flock: Text, tag: Text, sire: Text, dam: Text, sex: Text, phenotype: Text }

pub table Problem | message: Str {
  not_text        | "it isn't UTF-8 text"
  not_six_fields  | "expected six fields"
  bad_position    | "the position isn't a whole number"
}

pub data BadLine { number: Int, problem: Problem }

pub fn parse_markers(bim: [u8]) -> List<Marker> {
  parse_lines(bim, fields => Marker {
    chromosome: fields[0],
    name: fields[1],
    distance: fields[2],
    position: fields[3].parse_digits(10) else fail Problem.bad_position,
    counted: fields[4],
    other: fields[5],
  })
}

pub fn parse_animals(fam: [u8]) -> List<Animal> {
  parse_lines(fam, fields => Animal {
    flock: fields[0],
    tag: fields[1],
    sire: fields[2],
    dam: fields[3],
    sex: fields[4],
    phenotype: fields[5],
  })
}

pub fn Marker.line(self) -> Text {
  "{@chromosome}\t{@name}\t{@distance}\t{@position}\t{@counted}\t{@other}\n"
}

pub fn Animal.line(self) -> Text { "{@flock} {@tag} {@sire} {@dam} {@sex} {@phenotype}\n" }

fn parse_lines<T: Owned>(file: [u8], parse: fn([Str]) -> T fails Problem) -> List<T> {
  var records = List<T>()
  for index, line in (file.strip_prefix("\u{feff}") else file).lines() {
    if line.trim().is_empty() { continue }
    record = parse(six_fields(line)) catch problem { fail BadLine { number: index + 1, problem } }
    records.push(record)
  }

  records
}

fn six_fields(line: [u8]) -> List<Str> {
  text = line.utf8() else fail Problem.not_text
  fields = text.words().list()
  if fields.size != 6 { fail Problem.not_six_fields }

  // Names are printed, so they mustn't be able to control a terminal.
  if fields.any(has_control_character) { fail Problem.not_text }
  fields
}

fn has_control_character(field: Str) -> Bool {
  for character in field.chars {
    if character.is_unsafe_to_print() { return true }
  }

  false
}

test "fields are split at spaces or tabs, whatever ends the lines" {
  expect parse_markers("\u{feff}1\tm1  0.5 120 A G\r\n\r\n") == [
    Marker {
      chromosome: "1",
      name: "m1",
      distance: "0.5",
      position: 120,
      counted: "A",
      other: "G",
    },
  ]
  expect parse_animals("hill lamb ram ewe 2 -9")
    == [Animal { flock: "hill", tag: "lamb", sire: "ram", dam: "ewe", sex: "2", phenotype: "-9" }]
}

test "a bad line is refused, with its number" {
  expect parse_animals("\na b 0 0 1") fails BadLine { number: 2, problem: :not_six_fields }
  expect parse_animals("a b 0 0 1 -9 x") fails BadLine { number: 1, problem: :not_six_fields }
  expect parse_animals("a \u{1b}b 0 0 1 -9") fails BadLine { number: 1, problem: :not_text }
  expect parse_animals([0xff]) fails BadLine { number: 1, problem: :not_text }
  expect parse_markers("1 m 0 1e5 A G") fails BadLine { number: 1, problem: :bad_position }
}
