// Lining up the animals of several tables, and gathering what's recorded about each.
import ./records { Animal }

// A column of the .fam, and what's written there if nothing is known.
pub table Field | unknown: Str {
  sire          | "0"
  dam           | "0"
  sex           | "0"
  phenotype     | "-9"
}

// A kind of parent, with the column that records it and the sex that it takes.
pub table Role | field: Field | sex: Str {
  sire         | :sire        | "1"
  dam          | :dam         | "2"
}

pub table Role.other(self) -> Role {
  :sire => :dam
  :dam  => :sire
}

pub fn Role.suits(self, animal: MergedAnimal) -> Bool {
  animal.record_of(:sex) is :agreed(sex) and sex == @sex
}

// One line of one table's .fam.
pub data Line { table: Size, row: Size, animal: read Animal }

pub type MergedAnimal {
  pub readonly flock: Str,
  pub readonly tag: Str,
  pub readonly lines: List<Line>,  // in the order of their tables
}

pub type Roster {
  pub readonly animals: List<MergedAnimal> = [],  // in the order that they first appear
  pub readonly positions: List<List<Size>> = [],  // where each table's animals are among those
  by_key: Map<(Str, Str), Size> = Map(),
  ignore_flock: Bool,
}

// `tables` has each table's animals.
pub fn Roster.of(tables: [List<Animal>], ignore_flock: Bool) -> Roster {
  var roster = Roster { ignore_flock }
  most = tables.sum(animals => animals.size)
  roster.animals.reserve(most)
  roster.by_key.reserve(most)
  for table, animals in tables {
    var positions = List<Size>()
    for row, animal in animals { positions.push(roster.add(Line { table, row, animal })) }
    roster.positions.push(positions)
  }

  roster
}

pub fn Roster.find(self, flock: Str, tag: Str) -> Size? { @by_key.get(@key(flock, tag)) }

// What two names have in common if they're one animal's.
pub fn Roster.key(self, flock: Str, tag: Str) -> (Str, Str) {
  (if @ignore_flock { "" } else { flock }, tag)
}

fn Roster.add(edit self, line: Line) -> Size {
  from line

  Animal { flock, tag, .. } = line.animal
  position = @by_key.get_or_insert(@key(flock, tag), @animals.size)
  if position == @animals.size {
    @animals.push(MergedAnimal { flock, tag, lines: [line] })
  } else {
    @animals[position].lines.push(line)
  }

  position
}

// Whether a tag alone tells a table's animals apart.
pub spec fn has_one_flock_per_tag(animals: [Animal]) -> Bool {
  every a in animals {
    every b in animals {
      if a.tag == b.tag { a.flock == b.flock }
    }
  }
}

// Finds two of a table's lines that have one tag and different flocks.
pub fn find_shared_tag(animals: [Animal]) -> (Size, Size)? {
  claim if result is none { has_one_flock_per_tag(animals) }
  claim if result is some((a, b)) {
    animals[a].tag == animals[b].tag and animals[a].flock != animals[b].flock
  }

  var first_rows = Map<Str, Size>()
  first_rows.reserve(animals.size)
  for row, animal in animals {
    invariant every tag, at in first_rows { at < row and animals[at].tag == tag }
    invariant every done in animals[..row] {
      first_rows.get(done.tag) is some(at) and animals[at].flock == done.flock
    }

    first = first_rows.get_or_insert(animal.tag, row)
    if animals[first].flock != animal.flock { return (first, row) }
  }

  none
}

fn Line.value(self, field: Field) -> Str? {
  value = match field {
    :sire => @animal.sire
    :dam => @animal.dam
    :sex => @animal.sex
    :phenotype => @animal.phenotype
  }

  is_measured_zero = field is :phenotype and value == "0"
  if is_measured_zero or not records.is_placeholder(value) { value } else { none }
}

// The different values that the tables give, in the order that they first appear.
pub fn MergedAnimal.recorded(self, field: Field) -> List<Str> {
  Set.of(@lines.filter_map(line => line.value(field))).keys()
}

pub type Record = unknown | agreed(Str) | disputed

// Whether `recorded` would have no values, one or several, without the cost of a list.
pub fn MergedAnimal.record_of(self, field: Field) -> Record {
  var record: Record = :unknown
  for line in @lines {
    value = line.value(field) else continue
    if record is :agreed(earlier) and earlier != value { return :disputed }
    record = :agreed(value)
  }

  record
}

pub fn MergedAnimal.is_disputed(self, field: Field) -> Bool {
  @lines.size > 1 and @record_of(field) is :disputed
}

// The animal's line in the merged .fam. Like a result, a field is unknown if the tables disagree.
pub fn MergedAnimal.record(self) -> Animal {
  claim not result.looks_like_heading()

  merged = Animal {
    flock: @flock,
    tag: @tag,
    sire: @agreed(:sire),
    dam: @agreed(:dam),
    sex: @agreed(:sex),
    phenotype: @agreed(:phenotype),
  }

  // One table may give a word for the sex, and another for the phenotype.
  if merged.looks_like_heading() { Animal { ..merged, sex: Field.sex.unknown } } else { merged }
}

fn MergedAnimal.agreed(self, field: Field) -> Str {
  if @record_of(field) is :agreed(value) { value } else { field.unknown }
}
