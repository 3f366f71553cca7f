// A slow, plain version of a whole merge, written from README.md and NOTES.md. It takes none of its
// rules from the program's code.
import ./helpers { Grid, plain_bed }

pub data Marker { chromosome: Text, name: Text, position: Int, counted: Text, other: Text }

// `fields` has the sire, dam, sex and phenotype.
pub data Animal { flock: Text, tag: Text, fields: List<Text> }

// `results` has a row for each marker.
pub data Lab { name: Text, markers: List<Marker>, animals: List<Animal>, results: Grid }

// The limits are whole percentages.
pub data Options {
  max_missing: Int = 10,
  max_conflicts: Int = 10,
  max_parent_conflicts: Int = 1,
  same_strand: Bool = false,
  flip_strands: Bool = false,
  ignore_flock: Bool = false,
  check_unplaced: Bool = false,
  by_animal: Bool = false,
  candidates: List<(Text, Text)>? = none,  // each line's flock and tag
}

// `lines` has each text file's lines, after any header.
pub data Output {
  bed: List<u8> = [],
  lines: Map<Text, List<Text>> = Map(),
  summary: Text = "",
  suggests_unplaced: Bool = false,
  untried: Text = "",  // as they're named on standard error
}

fn Output.add(edit self, file: Str, take line: Text) { @lines[file].push(line) }

// A line of a laboratory's .bim, and one of its .fam.
data Described { lab: Size, row: Size, marker: Marker, has_count: Bool }
data Sampled { lab: Size, column: Size, animal: Animal }

// A marker of the merged table, with each animal's copies.
data Kept { chromosome: Int, is_reversed: Bool, is_flipped: Bool, copies: List<Int?> }

const field_names: List<Text> = ["sire", "dam", "sex", "phenotype"]

// It only knows one chromosome that has no number.
fn chromosome(marker: Marker) -> Int {
  name = marker.chromosome.upper_ascii().replace("CHR", "").replace("OAR", "")
  match name {
    "." => 0
    "X" => 27
    "Y" => 28
    "XY" => 29
    "MT" | "M" => 30
    "SCAFFOLD" => 1000
    else => name.to_int() else panic("not a test's chromosome")
  }
}

fn Kept.is_unplaced(self) -> Bool { @chromosome == 0 or @chromosome > 30 }

fn placed(lines: [Described]) -> Marker {
  (lines.first_where(line => chromosome(line.marker) != 0) else lines[0]).marker
}

// The counted variant and the other, with "0" for one that has no name.
fn variants(marker: Marker) -> List<Text> {
  [marker.counted, marker.other].map(name => name.upper_ascii().replace(".", "0"))
}

// The lines that take part in settling the variants.
fn settling(lines: [Described]) -> List<Described> {
  lines.filter(line => line.has_count or variants(line.marker) != ["0", "0"])
}

fn coding(lines: [Described]) -> Marker {
  (lines.first_where(line => not variants(line.marker).has("0")) else settling(lines)[0]).marker
}

fn fits(marker: Marker, names: [Text]) -> Bool {
  own = variants(marker)
  [0, 1].all(i => own[i] == "0" or own[i] == names[i])
}

// The same line from the other strand.
pub fn paired(marker: Marker) -> Marker {
  [counted, other] = [marker.counted, marker.other].map(name => match name.upper_ascii() {
    "A" => "T"
    "T" => "A"
    "C" => "G"
    "G" => "C"
    else => name
  }) else panic("a line has two variants")

  Marker { ..marker, counted, other }
}

// A line as it's compared with the merged line's `names`.
fn as_read(marker: Marker, names: [Text], options: Options) -> Marker {
  can_flip = options.flip_strands and names.all(name => name is "A" | "C" | "G" | "T")
  is_different = not fits(marker, names) and not fits(marker, names.reversed())
  if can_flip and is_different { paired(marker) } else { marker }
}

fn mismatch(lines: [Described], options: Options) -> Text? {
  if settling(lines).is_empty()
      or settling(lines).any(line => variants(line.marker)[0] == variants(line.marker)[1]) {
    return "unclear variants"
  }

  names = variants(coding(lines))
  hides_strand = names.sorted().join("/") is "A/T" | "C/G" | "1/4" | "2/3"
  is_ambiguous = names.has("0") or hides_strand
  for line in settling(lines) {
    marker = as_read(line.marker, names, options)
    if fits(marker, names) { continue }
    if not fits(marker, names.reversed()) { return "different variants" }
    if is_ambiguous and not options.same_strand { return "reversed or on the other strand" }
  }

  places = Set.of(lines.map(line => chromosome(line.marker)).filter(number => number != 0))
  if places.size > 1 { return "different chromosomes" }
  if options.flip_strands and hides_strand and settling(lines).size >= 2 {
    return "reversed or on the other strand"
  }

  none
}

fn recorded(lines: [Sampled], field: Size) -> List<Text> {
  var values = List<Text>()
  for line in lines {
    value = line.animal.fields[field]
    is_unknown = value is "-9" | "NA" | "." or (value == "0" and field_names[field] != "phenotype")
    if not is_unknown { values.push_unique(value) }
  }

  values
}

data Merge { labs: [Lab], options: Options, animals: List<List<Sampled>> = [] }

fn Merge.find(self, flock: Str, tag: Str) -> Size? {
  @animals.find_where(lines => {
    lines[0].animal.tag == tag and (@options.ignore_flock or lines[0].animal.flock == flock)
  })
}

// Lists what's found at a marker whose descriptions agree. Returns none if it's unreliable.
fn Merge.pool(self, lines: [Described], edit out: Output) -> Kept? {
  Marker { name, counted, other, .. } = coding(lines)
  names = variants(coding(lines))
  is_reversed = lines.map(line => not fits(as_read(line.marker, names, @options), names))
  var row = List<Int?>(), tested = 0, repeated = 0, conflicts = 0
  for samples in @animals {
    var given = List<(Int, Size)>(), is_tested = false
    for i, line in lines {
      for sample in samples {
        if sample.lab != line.lab { continue }
        is_tested = true
        copies = @labs[line.lab].results.at(line.row, sample.column).copies else continue
        given.push((if is_reversed[i] { 2 - copies } else { copies }, line.lab))
      }
    }

    differ = given.any(each => each.0 != given[0].0)
    row.push(if differ { none } else { given.first().map(each => each.0) })
    tested += Int(is_tested)
    repeated += Int(given.size > 1)
    if not differ { continue }
    conflicts += 1
    animal = samples[0].animal
    detail = given.map(each => "{each.0} in {@labs[each.1].name}").join(" | ")
    out.add("conflicts.csv", "{animal.flock},{animal.tag},{name},{counted},{detail}")
  }

  missing = tested - row.count(copies => copies is not none)
  if repeated >= 20 and 100 * conflicts > @options.max_conflicts * repeated {
    detail = "{conflicts} of {repeated} with several results"
    out.add("dropped.csv", "{name},too many conflicts,{detail}")
    return none
  }

  if 100 * missing > @options.max_missing * tested {
    out.add("dropped.csv", "{name},too many missing,{missing} of {tested} tested")
    return none
  }

  place = placed(lines)
  out.add("table.bim", "{place.chromosome}\t{name}\t0\t{place.position}\t{counted}\t{other}")
  for i, line in lines {
    if not is_reversed[i] { continue }
    out.add("reversed.csv", "{name},{@labs[line.lab].name},{other},{counted}")
  }

  is_flipped = mismatch(lines, Options { ..@options, flip_strands: false }) is not none
  Kept {
    chromosome: chromosome(place),
    is_reversed: is_reversed.has(true),
    is_flipped,
    copies: row,
  }
}

fn list_records(lines: [Sampled], edit out: Output) {
  Animal { flock, tag, .. } = lines[0].animal
  var fields: List<Text> = ["0", "0", "0", "-9"]
  for field, name in field_names {
    values = recorded(lines, field)
    if values.size == 1 { fields[field] = values[0] }
    if values.size > 1 {
      out.add("disputed.csv", "{flock},{tag},{name},{values.join(" | ")}")
    }
  }

  if fields[2..].all(field => field.size > 1 and field.to_float() is none) { fields[2] = "0" }
  out.add("table.fam", "{flock} {tag} {fields.join(" ")}")
}

// The markers compared, the conflicts and the verdict.
fn Merge.judge(self, kept: [Kept], lamb: Size, tag: Str) -> (Int, Int, Text) {
  parent = @find(@animals[lamb][0].animal.flock, tag) else return (0, 0, "parent not in the tables")
  if parent == lamb { return (0, 0, "recorded as its own parent") }
  @judge_pair(kept, lamb, parent)
}

fn Merge.checks_at(self, marker: Kept) -> Bool {
  marker.chromosome is not 27 | 28 | 30 and (@options.check_unplaced or not marker.is_unplaced())
}

fn Merge.judge_pair(self, kept: [Kept], lamb: Size, parent: Size) -> (Int, Int, Text) {
  var compared = 0, conflicts = 0
  for marker in kept {
    if not @checks_at(marker) { continue }
    (some(own), some(parents)) = (marker.copies[lamb], marker.copies[parent]) else continue
    compared += 1
    conflicts += Int((own - parents).abs() == 2)
  }

  if 100 * conflicts > @options.max_parent_conflicts * compared {
    return (compared, conflicts, "mismatch")
  }

  (compared, conflicts, if compared < 50 { "too few markers" } else { "consistent" })
}

// Returns the end of the summary.
fn Merge.list_parents(self, kept: [Kept], edit out: Output) -> Text {
  var doubts = ""
  for lamb, lines in @animals {
    Animal { flock, tag, .. } = lines[0].animal
    for field, role in field_names[..2] {
      for parent in recorded(lines, field) {
        (compared, conflicts, verdict) = @judge(kept, lamb, parent)
        out.add("parents.csv", "{flock},{tag},{role},{parent},{compared},{conflicts},{verdict}")
        if verdict != "mismatch" { continue }
        doubts.add("  {flock} {tag} conflicts with {role} {parent}")
        doubts.add(" at {conflicts} of {compared} markers\n")
      }
    }
  }

  edit rows = out.lines["parents.csv"]
  endings = ["mismatch", "own parent", "too few markers", "not in the tables", "consistent"]
  rows = endings.flat_map(ending => rows.filter(row => row.ends_with(ending)))
  consistent = rows.count(row => row.ends_with("consistent"))
  mismatched = rows.count(row => row.ends_with("mismatch"))
  """
    Parents consistent: {consistent}
    Parents that couldn't be checked: {rows.size - consistent - mismatched}
    Parents mismatched: {mismatched}
    {doubts}
    """
}

data Search { merge: read Merge, kept: [Kept], listed: List<Size> }

// A role is 0 for a sire, and 1 for a dam.
fn Search.recorded_parents(self, lamb: Size, role: Size) -> List<Size> {
  lines = @merge.animals[lamb]
  recorded(lines, role).filter_map(tag => @merge.find(lines[0].animal.flock, tag))
}

fn Search.passing(self, lamb: Size, parents: [Size]) -> List<Size> {
  parents.filter(
    parent => parent != lamb and @merge.judge_pair(@kept, lamb, parent).2 == "consistent"
  )
}

fn Search.tried(self, lamb: Size, role: Size) -> List<Size> {
  @listed.sorted().filter(candidate => {
    recorded(@merge.animals[candidate], 2) == ["{role + 1}"]
      and not (@recorded_parents(candidate, 0) + @recorded_parents(candidate, 1)).has(lamb)
  })
}

fn Search.agree(self, lamb: Size, candidate: Size, mate: Size) -> Bool {
  passed_on: List<List<Int>> = [[0], [0, 1], [1]]
  var compared = 0, conflicts = 0
  for marker in @kept {
    if not @merge.checks_at(marker) { continue }
    (some(own), some(a), some(b)) =
      (marker.copies[lamb], marker.copies[candidate], marker.copies[mate]) else continue
    compared += 1
    conflicts += Int(not passed_on[a].any(first => passed_on[b].has(own - first)))
  }

  100 * conflicts <= 2 * @merge.options.max_parent_conflicts * compared
}

// The candidates that get a row, and the verdict.
fn Search.outcome(self, lamb: Size, role: Size) -> (List<Size>, Text) {
  var mates = @passing(lamb, @recorded_parents(lamb, 1 - role))
  if mates.is_empty() { mates = @passing(lamb, @tried(lamb, 1 - role)) }
  passing = @passing(lamb, @tried(lamb, role))
  fitting = passing.filter(each => mates.is_empty() or mates.any(mate => @agree(lamb, each, mate)))
  if fitting.size == 1 { return (fitting, "found") }
  if fitting.size > 1 { return (fitting, "several fit") }

  var shares = List<(F64, Size)>()
  for candidate in @tried(lamb, role) {
    (compared, conflicts, _) = @merge.judge_pair(@kept, lamb, candidate)
    if compared >= 50 { shares.push((F64(conflicts) / F64(compared), candidate)) }
  }

  (_, nearest) = shares.min_by(each => each) else return ([], "too few markers")
  ([nearest], if passing.has(nearest) { "not with the other parent" } else { "none fits" })
}

// Returns the end of the summary.
fn Search.list(self, edit out: Output) -> Text {
  out.lines["found.csv"] = []
  var unresolved = 0, found = List<Text>()
  for lamb, lines in @merge.animals {
    Animal { flock, tag, .. } = lines[0].animal
    for role, name in field_names[..2] {
      is_known = not @passing(lamb, @recorded_parents(lamb, role)).is_empty()
      if @listed.has(lamb) or is_known or @tried(lamb, role).is_empty() { continue }
      (named, verdict) = @outcome(lamb, role)
      unresolved += Int(verdict != "found")
      if named.is_empty() { out.add("found.csv", "{flock},{tag},{name},,,,,{verdict}") }
      for candidate in named {
        parent = @merge.animals[candidate][0].animal
        (compared, conflicts, _) = @merge.judge_pair(@kept, lamb, candidate)
        cells = "{parent.flock},{parent.tag},{compared},{conflicts}"
        out.add("found.csv", "{flock},{tag},{name},{cells},{verdict}")
        if verdict == "found" {
          found.push("  {flock} {tag} fits {name} {parent.flock} {parent.tag}\n")
        }
      }
    }
  }

  "Searches unresolved: {unresolved}\nParents found: {found.size}\n{found.join("")}"
}

fn Merge.listed(self, names: [(Text, Text)], edit out: Output) -> List<Size> {
  var listed = List<Size>()
  for i, (flock, tag) in names {
    if names[..i].any(each => each.1 == tag and (@options.ignore_flock or each.0 == flock)) {
      continue
    }

    start = "flockmerge: candidate {flock} {tag} isn't tried"
    animal = @find(flock, tag) else {
      out.untried.add("{start}: it's in no table\n")
      continue
    }

    listed.push(animal)
    if recorded(@animals[animal], 2) is not ["1"] | ["2"] {
      out.untried.add("{start}: its merged sex isn't 1 or 2\n")
    }
  }

  listed
}

// Why a table can't be merged.
pub fn refusal(lab: Lab, options: Options) -> Text? {
  for b in lab.animals {
    a = lab.animals.first_where(each => each.tag == b.tag) else panic("it has its own tag")
    if options.ignore_flock and a.flock != b.flock {
      return "{lab.name}.fam: --ignore-flock can't tell tag {a.tag} in {a.flock} from tag {a.tag} in {b.flock}"
    }
  }

  last = try lab.animals.last()
  markers = lab.markers.size
  if markers >= 100
      and every row in 0..markers { lab.results.at(row, lab.animals.size - 1).copies == 2 } {
    return "{lab.name}.fam: its last animal, {last.flock} {last.tag}, has two copies at every marker, so the .fam may have too many lines"
  }

  none
}

pub fn merged(labs: [Lab], options: Options) -> Output {
  var merge = Merge { labs, options }, by_name = Map<Text, List<Described>>(), out = Output {}
  for name in ["conflicts", "disputed", "dropped", "parents", "reversed"] {
    out.lines["{name}.csv"] = []
  }

  for extension in ["bim", "fam"] { out.lines["table.{extension}"] = [] }
  for lab, each in labs {
    for row, marker in each.markers {
      has_count = any column in 0..each.animals.size {
        each.results.at(row, column) is not :missing
      }

      by_name.get_or_insert(marker.name, []).push(Described { lab, row, marker, has_count })
    }

    for column, animal in each.animals {
      position = merge.find(animal.flock, animal.tag) else merge.animals.size
      merge.animals.grow_to(position + 1, [])
      merge.animals[position].push(Sampled { lab, column, animal })
    }
  }

  var matched = List<List<Described>>()
  for name, lines in by_name {
    reason = mismatch(lines, options) else {
      matched.push(lines)
      continue
    }

    details = lines.map(line => {
      Marker { counted, other, position, .. } = line.marker
      "{counted}/{other} at {line.marker.chromosome}:{position} in {labs[line.lab].name}"
    })

    out.add("dropped.csv", "{name},{reason},{details.join(" | ")}")
  }

  places = matched.map(lines => (chromosome(placed(lines)), placed(lines).position))
  kept = List
    .filled_by(matched.size, i => i)
    .sorted_by(i => places[i])
    .filter_map(i => merge.pool(matched[i], edit out))
  out.lines["conflicts.csv"].sort_by_int(row => {
    cells = row.split(',').list()
    merge.find(cells[0], cells[1]) else panic("a conflict names its animal")
  })

  for lines in merge.animals { list_records(lines, edit out) }
  parents = merge.list_parents(kept, edit out)
  out.bed = bed(kept, merge.animals.size, options.by_animal)
  flipped = if options.flip_strands {
    "\nMarkers flipped: {kept.count(marker => marker.is_flipped)}"
  } else {
    ""
  }

  out.summary = """
    Animals: {merge.animals.size}
    Markers kept: {kept.size}
    Markers dropped: {by_name.size - kept.size}
    Markers reversed: {kept.count(marker => marker.is_reversed)}{flipped}
    Conflicting results: {out.lines["conflicts.csv"].size}
    Disputed records: {out.lines["disputed.csv"].size}
    {parents}
    """
  if options.candidates is some(names) {
    search = Search { merge, kept, listed: merge.listed(names, edit out) }
    ending = search.list(edit out)
    out.summary.add(ending)
  }

  verdicts = out.lines["parents.csv"] + (out.lines.get("found.csv") else [])
  out.suggests_unplaced = not options.check_unplaced
    and kept.any(marker => marker.is_unplaced())
    and verdicts.any(row => row.ends_with("too few markers"))
  out
}

fn bed(kept: [Kept], animals: Size, by_animal: Bool) -> List<u8> {
  var rows = List<Text>.filled(if by_animal { animals } else { kept.size }, "")
  for marker, each in kept {
    for animal, copies in each.copies {
      rows[if by_animal { animal } else { marker }].add(copies.map(count => "{count}") else "-")
    }
  }

  plain_bed(if by_animal { :by_animal } else { :by_marker }, rows)
}
