import sim
import ./bed { Layout }
import ./helpers { random_grid }

type Count = Int where 1 <= it <= 9

fn is_accepted(bim: [Text], fam: [Text], results: [u8]) -> Bool {
  names = Names { bim: bim.join("\n").into_bytes(), fam: fam.join("\n").into_bytes() }
  _ = Dataset.checked(names.parse(), :in_memory(results)) catch Invalid(_) { return false }
  true
}

// PLINK's codes, and what laboratories write in their place.
fn sex_and_phenotype() -> Text {
  sim.one_of([
    "1 -9", "2 affected", "0 0", "F horned", "NA polled", "ram 41.5", "ewe -2e3", "ewe .",
  ])
}

fn title() -> Text {
  letters = List.filled_by(2 + Sim.below(8), _ => "{Char(u8(97 + Sim.below(26)))}").join("")
  sim.one_of(["X{letters}", "#{letters}", "\"{letters}\"", "V{1 + Sim.below(6)}", "kjønn"])
}

test "a table is accepted, but not with a line of titles anywhere among its names" (
  markers: Count,
  animals: Count,
  layout: Layout,
  is_in_bim: Bool,
) {
  var bim = List.filled_by(markers, i => "1 m{i} 0 {i} A G")
  var fam = List.filled_by(animals, i => "hill a{i} ram ewe {sex_and_phenotype()}")
  results = random_grid(markers, animals, 1).bed(layout)
  expect is_accepted(bim, fam, results)

  edit lines = if is_in_bim { bim } else { fam }
  lines.insert(Sim.below(lines.size + 1), List.filled_by(6, _ => title()).join(" "))
  expect not is_accepted(bim, fam, results)
}
