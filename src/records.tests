import sim

// The plain version.
fn plain_fields(file: [u8]) -> List<List<Str>> {
  var found = List<List<Str>>()
  for index, line in (file.strip_prefix("\u{feff}") else file).lines() {
    if line.trim().is_empty() { continue }
    text = line.utf8() else fail BadLine { number: index + 1, problem: :not_text }
    fields = text.words().list()
    if fields.size != 6 { fail BadLine { number: index + 1, problem: :not_six_fields } }
    if fields.any(has_control_character) { fail BadLine { number: index + 1, problem: :not_text } }
    found.push(fields)
  }

  found
}

fn check_against_plain(file: [u8]) {
  expected = plain_fields(file) catch bad {
    expect parse_animals(file) fails BadLine { .. }
    _ = parse_animals(file) catch found { expect found == bad }
    return
  }

  animals = parse_animals(file)
  expect animals.size == expected.size
  for i, animal in animals {
    expect [animal.flock, animal.tag, animal.sire, animal.dam, animal.sex, animal.phenotype][..]
      == expected[i]
  }
}

test "parsing agrees with the plain version" (lines: u8) {
  var file: Text = sim.one_of(["", "\u{feff}"])
  for _ in 0..lines % 20 {
    for _ in 0..if Sim.below(20) == 0 { Sim.below(8) } else { 6 } {
      file.add(if Sim.below(30) == 0 { "Skål" } else { "~x!".repeat(1 + Sim.below(5)) })
      file.add(sim.one_of([" ", "\t", " \t"]))
    }

    file.add(sim.one_of(["\n", "\r\n", "\n\n", "\n "]))
  }

  check_against_plain(file)
}

test "whatever byte is in a line, and wherever the line ends" {
  first = "{"h".repeat(each(1, 44, 45, 46))} lamb ram ewe 1 -9\n"
  for byte in 0..256 {
    for at in [0, first.size - 6, first.size - 4, first.size - 2, first.size - 1] {
      var file = concat([first, "a b c d e f\n".repeat(6), "a b c d e f"])
      file[at] = u8(byte)
      check_against_plain(file)
    }
  }
}

test "a list of names is spaced as a .fam is, and may have more fields" {
  expect parse_names("\u{feff}hill Angus\r\n \t\n\n  dale\tSkål 0 0 1 -9 x")
    == [Name { flock: "hill", tag: "Angus" }, Name { flock: "dale", tag: "Skål" }]
  expect parse_names("") == []
  expect parse_names("hill Angus\n\nBruce \n") fails BadLine { number: 3, problem: :no_tag }
  expect parse_names(concat(["hill Angus ", [0xff]])) fails BadLine {
    number: 1,
    problem: :not_text,
  }
}

fn bad_name(file: [u8]) -> BadLine? {
  _ = parse_names(file) catch bad { return bad }
  none
}

test "CR, LF and CR LF each end one line of names, in any mix" (count: u8) {
  var file = "", names = List<Name>()
  lines = Int(count % 12)
  for i in 0..lines {
    if Sim.below(2) == 0 {
      names.push(Name { flock: "hill", tag: "a{i}" })
      file.add("hill\ta{i}{sim.one_of(["", " 0 0 1 -9"])}")
    }

    file.add(sim.one_of(["", " "]))

    // An LF straight after a CR would be part of the same ending.
    file.add(
      if file.ends_with("\r") {
        sim.one_of(["\r", "\r\n"])
      } else {
        sim.one_of(["\n", "\r", "\r\n"])
      }
    )
  }

  expect parse_names(file) == names
  expect parse_names(file.trim_end()) == names
  expect bad_name("{file}Bruce\rhill Angus") == BadLine { number: lines + 1, problem: :no_tag }
  expect bad_name(concat([file, [0xff]])) == BadLine { number: lines + 1, problem: :not_text }
}
