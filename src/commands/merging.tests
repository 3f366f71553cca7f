// Pooling results, listing conflicts and dropping unreliable markers.
import server/scenarios { read_file, read_file_bytes, run_command }
import ../helpers { plain_bed, plain_bim, plain_fam }
import ../main { north_bim, report, with_tool, write_south, write_table }
import ../plain_merge { Options }
import ./against_plain { check_merge }
import ./generated { Limit, MarkerCount, random_labs, with_one_flock_per_tag }

test "a merge recodes, pools and lists" with scenarios {
  with_tool(() => {
    write_south()
    expect run_command("merge north.bed south.bed --out all --by-animal --max-missing 50").stdout
      == """
        Animals: 3
        Markers kept: 2
        Markers dropped: 1
        Markers reversed: 1
        Conflicting results: 1
        Disputed records: 1
        Parents consistent: 0
        Parents that couldn't be checked: 2
        Parents mismatched: 0

        """
    expect read_file_bytes("all/table.bed") == plain_bed(:by_animal, ["20", "-1", "10"])
    expect read_file("all/table.bim") == "1\tm1\t0\t100\tA\tG\n1\tm2\t0\t200\tC\tT\n"
    expect read_file("all/table.fam")
      == "hill ram 0 0 1 -9\nhill ewe 0 0 0 -9\nhill lamb ram ewe 1 -9\n"
    expect report("all/conflicts.csv") == ["hill,ewe,m1,A,1 in north | 2 in south"]
    expect report("all/disputed.csv") == ["hill,ewe,sex,2 | 1"]
    expect report("all/dropped.csv")
      == ["m3,different variants,A/C at 2:50 in north | A/G at 2:50 in south"]
    expect report("all/reversed.csv") == ["m2,south,T,C"]
  })
}

test "tables may spell a marker's chromosome differently, but not name different ones"
    with scenarios {
  with_tool(() => {
    write_table(
      "a",
      plain_bim(5, ["1", "1", "1", "X", "1"], ["A T", "A G", "A G", "A G", "A G"]),
      "hill Angus 0 0 1 -9\nhill Daisy 0 0 2 -9\n",
      plain_bed(:by_marker, ["20", "01", "1-", "21", "11"]),
    )
    write_table(
      "b",
      plain_bim(5, ["chr1", "OAR1", "0", "27", "2"], ["T A", "A G", "A G", "A G", "A G"]),
      "hill Daisy 0 0 2 -9\nhill Fern 0 0 2 -9\n",
      plain_bed(:by_marker, ["20", "21", "2-", "10", "10"]),
    )
    run = run_command("merge a.bed b.bed --same-strand --by-animal --max-missing 50 --out all")
    expect run.stdout.starts_with(
      "Animals: 3\nMarkers kept: 4\nMarkers dropped: 1\nMarkers reversed: 1\nConflicting results: 1\n"
    )
    expect run_command("show all/table.bed").stdout.lines() == [
      "animal\tm1:A\tm2:A\tm3:A\tm4:A",
      "hill:Angus\t2\t0\t1\t2",
      "hill:Daisy\t0\t-\t2\t1",
      "hill:Fern\t2\t1\t-\t0",
    ]
  })
}

test "neighboring conflicts are all listed, without the tables that had no result" with scenarios {
  with_tool(() => {
    for (name, results) in [("p", "010"), ("q", "-21"), ("r", "2--")] {
      write_table(name, north_bim, "hill ram 0 0 1 -9", plain_bed(:by_animal, [results]))
    }

    expect run_command("merge p.bed q.bed r.bed --out all").exit_code == 0
    expect report("all/conflicts.csv") == [
      "hill,ram,m1,A,0 in p | 2 in r",
      "hill,ram,m2,C,1 in p | 2 in q",
      "hill,ram,m3,A,0 in p | 1 in q",
    ]
  })
}

test "unreliable markers are dropped, but not for being on only one laboratory's chip"
    with scenarios {
  with_tool(() => {
    ones = "1".repeat(20)
    write_table(
      "a",
      "1 gappy 0 1 A G\n1 disputed 0 2 A G\n1 only_here 0 3 A G\n",
      plain_fam(20),
      plain_bed(:by_marker, ["---" + ones[3..], "000" + ones[3..], "--" + ones[2..]]),
    )
    write_table("b", "1 disputed 0 2 A G\n", plain_fam(40), plain_bed(:by_marker, [ones + ones]))

    expect run_command("merge a.bed b.bed --out all").exit_code == 0
    expect report("all/dropped.csv") == [
      "gappy,too many missing,3 of 20 tested",
      "disputed,too many conflicts,3 of 20 with several results",
    ]
    expect report("all/conflicts.csv").size == 3
    expect read_file("all/table.bim") == "1\tonly_here\t0\t3\tA\tG\n"
    expect read_file_bytes("all/table.bed")
      == plain_bed(:by_marker, ["--" + ones[2..] + "-".repeat(20)])

    expect run_command(
      "merge a.bed b.bed --out lax --max-missing 15 --max-conflicts 15.00"
    ).exit_code == 0
    expect report("lax/dropped.csv") == []
    expect run_command("merge a.bed --out bad --max-missing 100.01").exit_code == 2
  })
}

test "one lamb's failed result doesn't cost everyone the marker" with scenarios {
  with_tool(() => {
    write_table(
      "flock",
      "1 m 0 1 A G",
      plain_fam(1000),
      plain_bed(:by_marker, ["0121".repeat(250)]),
    )
    write_table("lamb", "1 m 0 1 0 0", "hill lamb 0 0 1 -9", plain_bed(:by_marker, ["-"]))
    expect run_command("merge lamb.bed flock.bed --out all").exit_code == 0
    expect report("all/dropped.csv") == []
    expect report("all/reversed.csv") == []
    expect read_file("all/table.bim") == "1\tm\t0\t1\tA\tG\n"
    expect read_file_bytes("all/table.bed") == plain_bed(:by_marker, ["-" + "0121".repeat(250)])

    expect run_command("merge flock.bed lamb.bed --max-missing 0 --out strict").exit_code == 0
    expect report("strict/dropped.csv") == ["m,too many missing,1 of 1001 tested"]
  })
}

type AnimalCount = Int where 0 <= it <= 40

test "a whole merge agrees with the plain version" (
  markers: MarkerCount,
  animals: AnimalCount,
  limits: [Limit; 3],
  flags: [Bool; 4],
  seed: u64,
) with scenarios {
  options = Options {
    max_missing: 100 - limits[0],
    max_conflicts: 100 - limits[1],
    max_parent_conflicts: limits[2],
    same_strand: flags[0],
    ignore_flock: flags[1],
    by_animal: flags[2],
    check_unplaced: flags[3],
  }

  with_tool(() => {
    labs = random_labs(markers, animals, seed)
    is_refused = check_merge(labs, options).lines.is_empty()

    // --ignore-flock refuses most of these tables, so they're tried again as a user would mend
    // them.
    if is_refused { _ = check_merge(labs.map(with_one_flock_per_tag), options) }
  })
}

test "a merge with several batches of markers and every finding agrees with the plain version"
    with scenarios {
  set_time_limit(120s)
  with_tool(() => {
    options = Options { max_missing: 45, max_conflicts: 75, max_parent_conflicts: 22 }
    lines = check_merge(random_labs(750, 40, 1), options).lines
    expect lines["table.bim"].size + lines["dropped.csv"].size > 1024
    expect Set.of(lines["dropped.csv"].map(row => row.split(',').list()[1])).size == 6
    expect Set.of(lines["parents.csv"].map(row => row.split(',').list()[6])).size == 5
  })
}
