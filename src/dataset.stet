// One laboratory's table: its results, with the markers and animals that they belong to.
import parallel
import ./bed
import ./bed_file { BedFile, Contents }
import ./records { Animal, Marker }
import ./uniform
import ./variants { Variants }

pub data Dataset { markers: List<Marker>, animals: List<Animal>, results: BedFile }

pub data Invalid { extension: Text, message: Text }

// A table's .bim and .fam.
pub data Names { bim: List<u8>, fam: List<u8> }

// What's in them. If either has a bad line, that's `invalid`.
pub data Parsed { markers: List<Marker> = [], animals: List<Animal> = [], invalid: Invalid? = none }

pub fn Names.parse(self) -> Parsed {
  var markers = List<Marker>(), animals = List<Animal>()
  _ = parallel.both_complete(
    () => {
      markers = records.parse_markers(@bim) catch e { fail invalid_line("bim", e) }
    },
    () => {
      animals = records.parse_animals(@fam) catch e { fail invalid_line("fam", e) }
    },
  ) catch invalid {
    return Parsed { invalid }
  }

  Parsed { markers, animals }
}

pub fn Dataset.checked(take parsed: Parsed, take contents: Contents) -> Dataset {
  Parsed { markers, animals, invalid } = take parsed
  if invalid is some(problem) { fail problem }

  // The .bed's size may not show one line too many, since a row's unused bits read as results.
  if animals.find_where(animal => animal.looks_like_heading()) is some(row) {
    fail Invalid {
      extension: "fam",
      message: "animal {row + 1} looks like a heading, with words for its sex and phenotype",
    }
  }

  results = BedFile.checked(contents, animals.size, markers.size) catch bed.Problem(problem) {
    fail Invalid { extension: "bed", message: problem.message() }
  }

  Dataset { markers, animals, results }
}

fn invalid_line(extension: Str, line: records.BadLine) -> Invalid {
  Invalid { extension, message: "line {line.number}: {line.problem.message}" }
}

// The blank lines of the .bim, which name neither variant and have no count for any animal.
pub fn Dataset.blank_lines(self) -> Set<Size> {
  claim every file: List<u8> {
    if succeeds and @results.holds(file) {
      every row, marker in @markers {
        result.has(row)
          == (is_unnamed(marker)
            and uniform.has_only(@results.shape, file, :by_marker, row, :missing))
      }
    }
  }

  var unnamed = List<Size>(), blank = Set<Size>()
  for row, marker in @markers {
    invariant every each in unnamed { each < row and is_unnamed(@markers[each]) }
    invariant every done in 0..row {
      if is_unnamed(@markers[done]) { unnamed.has(done) }
    }

    if is_unnamed(marker) { unnamed.push(row) }
  }

  has_no_count = uniform.have_only(@results, :by_marker, unnamed, :missing)
  for i, row in unnamed {
    invariant every each in blank {
      any done in 0..i { unnamed[done] == each and has_no_count[done] }
    }

    invariant every done in 0..i {
      if has_no_count[done] { blank.has(unnamed[done]) }
    }

    if has_no_count[i] { blank.add(row) }
  }

  blank
}

fn is_unnamed(marker: Marker) -> Bool { Variants.parse(marker.counted, marker.other).is_unnamed() }

// Passes the table to `add` as tab-separated text, arranged as it's stored.
pub fn Dataset.show<E>(self, add: fn([u8]) fails E) {
  markers = @markers.map(marker => "{marker.name}:{marker.counted}")
  animals = @animals.map(animal => "{animal.flock}:{animal.tag}")
  (rows, columns) = if @results.shape.layout is :by_animal {
    (animals, markers)
  } else {
    (markers, animals)
  }

  add(@results.shape.layout.row_name)
  for name in columns { add("\t{name}") }
  add("\n")

  for row, name in rows {
    var line = copy name
    for column in 0..columns.size {
      line.push('\t')
      line.push(bed.genotype(@results.row(row), column).symbol)
    }

    line.push('\n')
    add(line)
  }
}
