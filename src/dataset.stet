// One laboratory's table: its results, with the markers and animals that they belong to.
import ./bed
import ./bed_file { BedFile, Contents }
import ./records { Animal, Marker }

pub data Dataset { markers: List<Marker>, animals: List<Animal>, results: BedFile }

pub data Invalid { extension: Text, message: Text }

pub fn parse(take contents: Contents, bim: [u8], fam: [u8]) -> Dataset {
  markers = records.parse_markers(bim) catch e { fail invalid_line("bim", e) }
  animals = records.parse_animals(fam) catch e { fail invalid_line("fam", e) }
  results = BedFile.checked(contents, animals.size, markers.size) catch bed.Problem(problem) {
    fail Invalid { extension: "bed", message: problem.message() }
  }

  Dataset { markers, animals, results }
}

fn invalid_line(extension: Str, line: records.BadLine) -> Invalid {
  Invalid { extension, message: "line {line.number}: {line.problem.message}" }
}

// Passes the table to `add` as tab-separated text, arranged as it's stored.
pub fn Dataset.show<E>(self, add: fn([u8]) fails E) {
  markers = @markers.map(marker => "{marker.name}:{marker.counted}")
  animals = @animals.map(animal => "{animal.flock}:{animal.tag}")
  (rows, columns) = if @results.shape.layout is :by_animal {
    (animals, markers)
  } else {
    (markers, animals)
  }

  add(@results.shape.layout.row_name)
  for name in columns { add("\t{name}") }
  add("\n")

  for row, name in rows {
    var line = copy name
    for column in 0..columns.size {
      line.push('\t')
      line.push(bed.genotype(@results.row(row), column).symbol)
    }

    line.push('\n')
    add(line)
  }
}
