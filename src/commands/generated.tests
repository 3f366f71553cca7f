// Generating laboratories' tables.
import random
import ../helpers { random_grid }
import ../plain_merge { Lab }

pub type MarkerCount = Int where 0 <= it <= 200
pub type FewLines = Int where 0 <= it <= 5
pub type Limit = Int where 0 <= it <= 100

pub fn pick(edit rng: random.Rng, choices: Str) -> Text {
  words = choices.words().list()
  words[rng.below(words.size)]
}

// Laboratories mostly agree about a marker, though they spell it differently and half reverse it.
fn random_marker(edit rng: random.Rng, number: Size) -> plain_merge.Marker {
  spellings = [
    "1 chr1 0", "2 OAR2", "10", "26", "X 27", "y 28", "XY 29", "MT chrM 30", "0 .", "scaffold",
    "31",
  ]
  pairs = [
    ("A", "G"),
    ("C", "T"),
    ("A", "C"),
    ("A", "T"),
    ("G", "C"),
    ("AT", "A"),
    ("1", "2"),
    ("1", "4"),
    ("3", "2"),
  ]
  (first, second) = pairs[number % 9]
  (counted, other) = if rng.below(2) == 0 { (first, second) } else { (second, first) }
  plain_merge.Marker {
    chromosome: if rng.below(40) == 0 { "3" } else { pick(edit rng, spellings[number % 11]) },
    name: "m{number}",
    position: rng.below(100),
    counted: if rng.below(8) == 0 { pick(edit rng, "0 . a C") } else { counted },
    other: if rng.below(8) == 0 { pick(edit rng, "0 . g") } else { other },
  }
}

pub fn random_animal(edit rng: random.Rng, tags: Size) -> plain_merge.Animal {
  parents = List<Text>.filled_by(2, _ => {
    if rng.below(4) == 0 { pick(edit rng, "0 -9 NA .") } else { "a{rng.below(tags)}" }
  })

  plain_merge.Animal {
    flock: pick(edit rng, "hill hill hill vale"),
    tag: "a{rng.below(tags)}",
    fields: parents + [pick(edit rng, "0 1 1 2"), pick(edit rng, "-9 NA 0 1.5")],
  }
}

// Three laboratories draw on the same few names, which so repeat within and between their tables.
pub fn random_labs(markers: Size, animals: Size, seed: u64) -> List<Lab> {
  var rng = random.new(seed)
  var labs = ["p", "q", "r"].map(name => Lab {
    name,
    markers: List.filled_by(markers, _ => {
      number = rng.below(2 * markers)
      random_marker(edit rng, number)
    }),
    animals: List.filled_by(animals, _ => random_animal(edit rng, animals)),
    results: random_grid(markers, animals, rng.next()),
  })

  for edit lab in labs {
    for row in 0..markers {
      if rng.below(8) == 0 { fail_marker(edit rng, edit lab, row) }
    }
  }

  labs
}

// A marker that failed has no results, or sometimes one, and its line mostly names no variant.
fn fail_marker(edit rng: random.Rng, edit lab: Lab, row: Size) {
  spared = rng.below(4 * lab.animals.size + 1)
  for column in 0..lab.animals.size {
    if column != spared { lab.results.set(row, column, :missing) }
  }

  if rng.below(4) == 0 { return }
  lab.markers[row].counted = pick(edit rng, "0 .")
  lab.markers[row].other = pick(edit rng, "0 .")
}

// The table as a user would mend it, if --ignore-flock refused it.
pub fn with_one_flock_per_tag(lab: Lab) -> Lab {
  var flocks = Map<Text, Text>(), mended = copy lab
  for edit animal in mended.animals {
    animal.flock = flocks.get_or_insert(animal.tag, animal.flock)
  }

  mended
}
