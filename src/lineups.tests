import sim
import ./markers { Source }
import ./records

// The first line of each of the `blank` tables is blank.
fn lined_up(bims: [Text], blank: [Size] = [], strands: Strands = :unstated) -> Lineup {
  var blank_lines = bims.map(_ => Set<Size>())
  for table in blank { blank_lines[table].add(0) }
  line_up(bims.map(bim => records.parse_markers(bim)), blank_lines, strands)
}

fn mismatch_of(first: Str, second: Str) -> Mismatch? {
  lined_up([first, second]).mismatched.first()?.mismatch
}

test "markers are matched by name, and sorted by place" {
  lineup = lined_up([
    "X x 0 5 A G\n10 ten 0 7 A G\n2 late 0 90 A G\nscaffold1 loose 0 1 A G",
    "chr2 late 0 95 G A\n2 early 0 10 C T\n0 nowhere 0 0 C T",
  ])
  expect lineup.merged.map(each => each.marker.name)
    == ["nowhere", "early", "late", "ten", "x", "loose"]
  expect lineup.merged[2].sources == [
    Source { table: 0, row: 2, is_reversed: false },
    Source { table: 1, row: 0, is_reversed: true },
  ]
}

test "names that only look alike are different markers" {
  names = ["OAR1_123456789.1", "OAR1_123456789.2", "OAR1_123456789", "oar1_123456789.1"]
  expect lined_up(names.map(name => "1 {name} 0 1 A G")).merged.size == names.size
}

test "each chromosome that only has a name keeps its markers together" {
  lineup = lined_up(["b b1 0 1 A G\na a3 0 3 A G\nB b4 0 4 A G\nchrA a2 0 2 A G"])
  expect lineup.merged.map(each => each.marker.name) == ["a2", "a3", "b1", "b4"]
}

test "a later table supplies a variant or a place that the first leaves out" {
  merged = lined_up(["0 m 0 0 0 G", "3 m 0 40 G A"]).merged[0]
  expect merged.marker == records.parse_markers("3 m 0 40 G A")[0]
  expect merged.sources.map(source => source.is_reversed) == [true, false]
}

test "each line is flipped or not against the first that names both variants" {
  lines: List<Text> = ["0 C", "A G", "C T", "G A", "0 0"]
  merged = lined_up(lines.map(line => "1 m 0 1 {line}"), blank: [4], strands: :either).merged[0]
  expect merged.marker == records.parse_markers("1 m 0 1 A G")[0]
  expect merged.sources.map(source => source.is_flipped) == [true, false, true, false, false]
  expect merged.sources.map(source => source.is_reversed) == [false, false, true, true, false]
}

test "flipping doesn't save a marker that has another mismatch" {
  (line, mismatch) = each(
    ("2 m 0 1 T C", Mismatch.different_chromosomes),
    ("1 m 0 1 T T", Mismatch.unclear_variants),
    ("1 m 0 1 0 0", Mismatch.unclear_variants),
    ("1 m 0 1 T G", Mismatch.different_variants),
  )
  expect lined_up(["1 m 0 1 A G", "1 m 0 1 T C", line], strands: :either).mismatched[0].mismatch
    == mismatch
}

fn mismatch_if_flipping(bims: [Text], blank: [Size] = []) -> Mismatch? {
  lined_up(bims, blank, :either).mismatched.first()?.mismatch
}

test "flipping costs a marker that hides its strand, if two of its lines aren't blank" {
  line = "1 m 0 1 {each("A T", "t a", "G C", "4 1", "2 3", "AC GT", "AAC gtt")}\n"
  expect mismatch_if_flipping([line]) is none
  expect mismatch_if_flipping(["1 m 0 1 0 0", line], blank: [0]) is none
  expect mismatch_if_flipping([line, "1 m 0 1 0 0", line], blank: [1]) == :unknown_strand
  expect mismatch_if_flipping([line + line]) == :unknown_strand
  expect lined_up([line, line], strands: each(:unstated, :same)).mismatched.is_empty()

  // Any other reason comes first.
  expect mismatch_if_flipping([line, line.replace("1 m", "2 m")]) == :different_chromosomes
  expect mismatch_if_flipping([line, line, "1 m 0 1 I D"]) == :different_variants
  expect mismatch_if_flipping([line, line, "1 m 0 1 0 0"]) == :unclear_variants
}

test "flipping keeps a marker that shows its strand, or that has only one variant named" {
  line = "1 m 0 1 {each("A G", "1 2", "A B", "AC TG", "11 44", "0 T", "A 0")}"
  expect mismatch_if_flipping([line, line]) is none
}

test "a marker that only a later table places has all of that place" {
  merged = lined_up(["0 m 0 0 A G", "X m 12.5 40 A G"]).merged[0]
  expect merged.marker == records.parse_markers("X m 12.5 40 A G")[0]
  expect not merged.chromosome.comes_from_both_parents(each(false, true))
}

test "a blank line has no say in the variants, but its place counts" {
  merged = lined_up(["X m 0 7 0 NA", "0 m 0 0 0 G"], blank: [0]).merged[0]
  expect merged.marker == records.parse_markers("X m 0 7 0 G")[0]
  expect merged.sources.map(source => source.is_reversed) == [false, false]
  expect lined_up(["2 m 0 1 0 0", "1 m 0 1 A G"], blank: [0]).mismatched[0].mismatch
    == :different_chromosomes
}

test "a blank line doesn't save a marker whose other lines can't be merged" {
  unnamed = "1 m 0 1 0 0"
  expect lined_up([unnamed, unnamed], blank: [0, 1]).mismatched[0].mismatch == :unclear_variants
  expect lined_up([unnamed, unnamed, "1 m 0 1 A G"], blank: [0]).mismatched[0].mismatch
    == :unclear_variants
  expect lined_up([unnamed, "1 m 0 1 0 G", "1 m 0 1 0 A"], blank: [0]).mismatched[0].mismatch
    == :different_variants
}

test "it makes no difference how a table writes an unknown, or pads a chromosome" (tables: u8) {
  var plain = List<Text>(), respelled = List<Text>()
  for _ in 0..=tables % 3 {
    fields: List<Text> = [
      sim.one_of(["0", "1"]),
      sim.one_of(["0", "A", "G"]),
      sim.one_of(["0", "A", "G"]),
    ]
    var spelled: List<Text> =
      fields.map(field => if field == "0" { sim.one_of([".", "NA", "-9"]) } else { field })
    if Sim.below(2) == 0 {
      spelled[0] = "{sim.one_of(["0", "chr0", "OAR00"])}{fields[0]}"
    }

    plain.push("{fields[0]} m 0 1 {fields[1]} {fields[2]}")
    respelled.push("{spelled[0]} m 0 1 {spelled[1]} {spelled[2]}")
  }

  (expected, found) = (lined_up(plain), lined_up(respelled))
  expect found.mismatched.first()?.mismatch == expected.mismatched.first()?.mismatch
  expect found.merged.map(each => (each.chromosome, each.sources))
    == expected.merged.map(each => (each.chromosome, each.sources))
}

expect mismatch_of("1 m 0 1 A G", "1 m 0 1 A C") == :different_variants
expect mismatch_of("1 m 0 1 0 G", "1 m 0 1 0 A") == :different_variants
expect mismatch_of("1 m 0 1 A T", "1 m 0 1 T A") == :unknown_strand
expect mismatch_of("1 m 0 1 A G", "1 m 0 1 0 0") == :unclear_variants
expect mismatch_of("1 m 0 1 A G", "2 m 0 1 A G") == :different_chromosomes
expect mismatch_of("contig1 m 0 1 A G", "contig2 m 0 1 A G") == :different_chromosomes
expect mismatch_of("27 m 0 1 A G", each("X m 0 1 A G", "chrX m 0 2 A G", "OARX m 0 1 A G")) is none
expect mismatch_of("{each("00", "chr00", "NA", "-9")} m 0 0 A G", "01 m 0 1 A G") is none
expect mismatch_of("1 m 0 1 {each("NA", "-9")} G", "1 m 0 1 A G") is none
expect mismatch_of("1 m 0 1 NA G", "1 m 0 1 G NA") == :unknown_strand
