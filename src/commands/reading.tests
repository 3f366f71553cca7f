// Showing a table, and refusing one that no command can read.
import server/scenarios { CommandResult, remove_file, run_command, start_command, write_file }
import ../helpers { plain_bed }
import ../main { north_bim, north_fam, refusal, with_tool, write_table }

test "show prints a table as it's arranged" with scenarios {
  with_tool(() => {
    expect run_command("show north.bed") == CommandResult {
      stdout: "animal\tm1:A\tm2:C\tm3:A\nhill:ram\t2\t0\t-\nhill:ewe\t1\t1\t2\n",
    }

    write_file("north.bed", plain_bed(:by_marker, ["21", "01", "-2"]))
    expect run_command("show north.bed") == CommandResult {
      stdout: "marker\thill:ram\thill:ewe\nm1:A\t2\t1\nm2:C\t0\t1\nm3:A\t-\t2\n",
    }
  })
}

test "a reader that goes away ends the tool with 141" with scenarios {
  with_tool(() => {
    process = start_command("show north.bed")
    process.close_output()
    expect process.wait_for_exit(1m) == 141
  })
}

test "a table that's damaged or can't be read is refused" with scenarios {
  with_tool(() => {
    write_file("north.fam", "hill ram 0 0 1 -9\n")
    expect run_command("show north.bed")
      == refusal(1, "north.bed: it has 5 bytes, but its .bim and .fam call for 4")

    write_file("north.fam", "hill ram\n")
    expect run_command("show north.bed") == refusal(1, "north.fam: line 1: expected six fields")

    remove_file("north.bim")
    expect run_command("show north.bed") == refusal(2, "north.bim: no such file or folder")
    expect run_command("show north") == refusal(2, "north: expected a table's .bed file")
  })
}

test "transpose refuses a .bed that lacks a marker's row" with scenarios {
  with_tool(() => {
    write_file("north.bed", plain_bed(:by_marker, ["01", "11"]))
    expect run_command("transpose north.bed --out turned")
      == refusal(1, "north.bed: it has 5 bytes, but its .bim and .fam call for 6")
  })
}

test "a heading in a .fam isn't taken for the first animal" with scenarios {
  with_tool(() => {
    fam = "FID IID PAT MAT SEX PHENOTYPE\n{north_fam}"
    write_table("north", north_bim, fam, plain_bed(:by_marker, ["21", "01", "-2"]))
    expect run_command("{each("show", "merge --out all", "transpose --out all")} north.bed")
      == refusal(
        1,
        "north.fam: animal 1 looks like a heading, with words for its sex and phenotype",
      )
  })
}

test "of several bad tables, the first is the one that's named" with scenarios {
  with_tool(() => {
    write_table("extra", north_bim, north_fam, plain_bed(:by_animal, ["20-", "1120"]))
    write_table("short", "1 m1\n", "hill\n", [])
    expect run_command("merge north.bed extra.bed short.bed absent.bed --out all")
      == refusal(1, "extra.bed: animal 2 has more results than the .bim and .fam call for")
    expect run_command("merge short.bed extra.bed --out all")
      == refusal(1, "short.bim: line 1: expected six fields")
    expect run_command("merge absent.bed short.bed --out all")
      == refusal(2, "absent.bed: no such file or folder")
  })
}
