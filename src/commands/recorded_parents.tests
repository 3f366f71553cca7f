// Checking the parents that the tables record.
import server/scenarios { run_command }
import ../helpers { plain_bed, plain_bim }
import ../main { agreeing_rows, report, unplaced_advice, with_tool, write_table }

test "a lamb is checked against parents that another laboratory tested" with scenarios {
  with_tool(() => {
    // Only the first 60 markers count. The rest are on X, Y and MT, or get dropped.
    places = List<Text>.filled(60, "1") + ["X", "28", "MT", "1"]
    write_table(
      "old",
      plain_bim(64, places, ["G A"]),
      "hill ram 0 0 1 -9\nhill ewe 0 0 2 -9\n",
      plain_bed(:by_animal, ["0".repeat(60) + "2222", "22" + "1".repeat(58) + "222-"]),
    )
    write_table("young", plain_bim(64, places), "vale lamb ram ewe 1 -9\n", plain_bed(:by_animal, [
      "2".repeat(64),
    ]))

    run = run_command("merge old.bed young.bed --out all --ignore-flock")
    expect run.exit_code == 0
    expect run.stdout.ends_with(
      "mismatched: 1\n  vale lamb conflicts with dam ewe at 2 of 60 markers\n"
    )
    expect report("all/parents.csv")
      == ["vale,lamb,dam,ewe,60,2,mismatch", "vale,lamb,sire,ram,60,0,consistent"]

    lax = run_command(
      "merge old.bed young.bed --out lax --ignore-flock --max-parent-conflicts 3.34"
    )
    expect lax.stdout.ends_with("mismatched: 0\n")

    expect run_command("merge old.bed young.bed --out apart").exit_code == 0
    expect report("apart/parents.csv")[0] == "vale,lamb,sire,ram,0,0,parent not in the tables"
  })
}

const sire_and_son = "hill Angus 0 0 1 -9\nhill Bram Angus 0 1 -9\n"

// They agree at 50 markers on 1 to 26 and XY, and differ at five that are or might be on X.
fn write_sire_and_son() {
  places = List.filled_by(49, i => "{1 + i % 26}") + ["XY", "OAR_X", "NC_056080.1", "0", "31", "X"]
  rows = agreeing_rows(50) + List<Text>.filled(5, "20")
  write_table("a", plain_bim(55, places), sire_and_son, plain_bed(:by_marker, rows))
}

test "a true sire isn't reported for markers that might be on X" with scenarios {
  with_tool(() => {
    write_sire_and_son()
    run = run_command("merge a.bed --out all")
    expect report("all/parents.csv") == ["hill,Bram,sire,Angus,50,0,consistent"]
    expect (run.exit_code, run.stderr) == (0, "")
    expect run.stdout.contains("Markers kept: 55\n") and run.stdout.ends_with("mismatched: 0\n")
  })
}

test "--check-unplaced checks everywhere but X, Y and MT" with scenarios {
  with_tool(() => {
    write_sire_and_son()
    run = run_command("merge a.bed --check-unplaced --out all")
    expect (run.exit_code, run.stderr) == (0, "")
    expect run.stdout.ends_with("  hill Bram conflicts with sire Angus at 4 of 54 markers\n")
  })
}

test "--check-unplaced is suggested just when it would bring in a kept marker" with scenarios {
  with_tool(() => {
    (chromosome, results, option, is_suggested) = each(
      ("0", "20", "", true),
      ("OAR_X", "20", " --by-animal", true),
      ("0", "11", " --check-unplaced", false),
      ("X", "20", "", false),
      ("0", "2-", "", false),
    )
    write_table("a", plain_bim(2, [chromosome, "1"]), sire_and_son, plain_bed(:by_marker, [
      results,
      "11",
    ]))
    run = run_command("merge a.bed --out all{option}")
    expect report("all/parents.csv")[0].ends_with("too few markers")
    expect run.exit_code == 0
    expect run.stderr == if is_suggested { unplaced_advice } else { "" }
  })
}
