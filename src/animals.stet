// Lining up the animals of several tables, and gathering what's recorded about each.
import ./records { Animal }

// A column of the .fam, and what's written there if nothing is known.
pub table Field | unknown: Str {
  sire          | "0"
  dam           | "0"
  sex           | "0"
  phenotype     | "-9"
}

// One line of one table's .fam.
pub data Line { table: Size, row: Size, animal: Animal }

pub type MergedAnimal {
  pub readonly flock: Text,
  pub readonly tag: Text,
  pub readonly lines: List<Line>,
}

pub type Roster {
  pub readonly animals: List<MergedAnimal> = [],  // in the order that they first appear
  pub readonly positions: List<List<Size>> = [],  // where each table's animals are among those
  by_key: Map<(Text, Text), Size> = Map(),
  ignore_flock: Bool,
}

// `tables` has each table's animals.
pub fn Roster.of(tables: [List<Animal>], ignore_flock: Bool) -> Roster {
  var roster = Roster { ignore_flock }
  for table, animals in tables {
    var positions = List<Size>()
    for row, animal in animals { positions.push(roster.add(Line { table, row, animal })) }
    roster.positions.push(positions)
  }

  roster
}

pub fn Roster.find(self, flock: Str, tag: Str) -> Size? { @by_key.get(@key(flock, tag)) }

fn Roster.key(self, flock: Str, tag: Str) -> (Text, Text) {
  (if @ignore_flock { "" } else { flock }, tag)
}

fn Roster.add(edit self, line: Line) -> Size {
  from line

  animal = line.animal
  if @find(animal.flock, animal.tag) is some(position) {
    @animals[position].lines.push(line)
    return position
  }

  position = @animals.size
  @by_key[@key(animal.flock, animal.tag)] = position
  @animals.push(MergedAnimal { flock: animal.flock, tag: animal.tag, lines: [line] })
  position
}

// The different values that the tables give.
pub fn MergedAnimal.recorded(self, field: Field) -> List<Str> {
  var values = List<Str>()
  for line in @lines {
    value = match field {
      :sire => line.animal.sire
      :dam => line.animal.dam
      :sex => line.animal.sex
      :phenotype => line.animal.phenotype
    }

    if value != field.unknown and value is not "-9" | "NA" | "." { values.push_unique(value) }
  }

  values
}

// The animal's line in the merged .fam. Like a result, a field is unknown if the tables disagree.
pub fn MergedAnimal.record(self) -> Animal {
  Animal {
    flock: @flock,
    tag: @tag,
    sire: @agreed(:sire),
    dam: @agreed(:dam),
    sex: @agreed(:sex),
    phenotype: @agreed(:phenotype),
  }
}

fn MergedAnimal.agreed(self, field: Field) -> Str {
  if @recorded(field) is [value] { value } else { field.unknown }
}
