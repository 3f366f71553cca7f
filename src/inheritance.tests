import ./helpers { packed_row }

// The lamb's copies, and then each parent's.
const possible = "000 001 010 011 101 102 110 111 112 120 121 211 212 221 222"

test "every three results are judged rightly, in rows of any length" {
  count = each(0, 1, 32, 257, 2100)
  for code in 0..64 {
    symbols = [code % 4, code / 4 % 4, code / 16].map(i => "012-"[i..i + 1])
    rows = symbols.map(symbol => packed_row(symbol.repeat(count)))
    (pair, trio) = (symbols[..2].join(""), symbols.join(""))
    expect compare(rows[0], rows[1]) == Evidence {
      compared: if pair.has('-') { 0 } else { count },
      conflicts: if pair is "02" | "20" { count } else { 0 },
    }

    expect compare_with_both(rows[0], rows[1], rows[2]) == Evidence {
      compared: if trio.has('-') { 0 } else { count },
      conflicts: if trio.has('-') or possible.contains(trio) { 0 } else { count },
    }
  }
}

test "animals are compared as far as all their rows go" {
  counts = [each(0, 40, 600), each(0, 70, 500), each(0, 33, 700)]
  (lamb, ram, ewe) = (
    packed_row("0".repeat(counts[0])),
    packed_row("2".repeat(counts[1])),
    packed_row("1".repeat(counts[2])),
  )
  pair = min(counts[0], counts[1])
  trio = min(pair, counts[2])
  expect compare(lamb, ram) == Evidence { compared: pair, conflicts: pair }
  expect compare_with_both(lamb, ram, ewe) == Evidence { compared: trio, conflicts: trio }
}
