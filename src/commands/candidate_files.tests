// Reading the files that --candidates names.
import server/scenarios { CommandResult, run_command, write_file }
import ../main { nothing_else, refusal, report, with_tool, write_family, write_south }

test "a bad file of candidates is refused, with no summary or folder" with scenarios {
  with_tool(() => {
    command = "merge north.bed --candidates mated.txt --out all{each("", " --ignore-flock")}"
    expect run_command(command) == refusal(2, "mated.txt: no such file or folder")

    write_file("mated.txt", "hill Angus\nBruce\n")
    expect run_command(command) == refusal(1, "mated.txt: line 2: expected a flock and a tag")

    write_file("mated.txt", concat(["hill Sk", [0xe5], "l\n"]))
    expect run_command(command) == refusal(1, "mated.txt: line 1: it isn't UTF-8 text")

    // This would fail if a refusal had left a folder.
    expect run_command("merge north.bed --out all").exit_code == 0
  })
}

test "of several bad files of candidates, the first is named, before any table" with scenarios {
  with_tool(() => {
    write_file("good.txt", "hill ram\n")
    write_file("bad.txt", "hill ewe\nBruce\n")
    (files, expected) = each(
      ("absent good", refusal(2, "absent.txt: no such file or folder")),
      ("good absent bad", refusal(2, "absent.txt: no such file or folder")),
      ("good bad absent", refusal(1, "bad.txt: line 2: expected a flock and a tag")),
    )
    options = files.words().map(name => "--candidates {name}.txt").join(" ")
    expect run_command("merge {each("north", "absent")}.bed {options} --out all") == expected
  })
}

test "a candidate that can't be tried is named once, and can't control the terminal"
    with scenarios {
  with_tool(() => {
    write_south()
    write_file("mated.txt", "hill ewe\nhill ram\nhill \u{1b}[31mGhost\n".repeat(2))
    run = run_command("merge north.bed south.bed --candidates mated.txt --out all")
    expect run.exit_code == 0
    expect run.stderr.lines() == [
      "flockmerge: candidate hill ewe isn't tried: its merged sex isn't 1 or 2",
      `flockmerge: candidate hill \x1b[31mGhost isn't tried: it's in no table`,
    ]
  })
}

// Angus and Bruce are identical twins, and one of them is Fern's sire. Clover is her dam.
fn write_twins() {
  write_family("a", [
    ("hill Angus 0 0 1", "021"),
    ("hill Bruce 0 0 1", "021"),
    ("hill Fern 0 0 2", "012"),
  ])
  write_family("b", [("hill Clover 0 0 2", "102")])
}

// The files list both twins, Clover, and Ghost, who is in no table.
fn check_twins(options: Str) {
  expect run_command("merge a.bed b.bed {options} --out all") == CommandResult {
    stdout: "Animals: 4\nMarkers kept: 60\nMarkers dropped: 0\nMarkers reversed: 0\n{nothing_else}"
      + "Searches unresolved: 1\nParents found: 1\n  hill Fern fits dam hill Clover\n",
    stderr: "flockmerge: candidate hill Ghost isn't tried: it's in no table\n",
  }

  expect report("all/found.csv") == [
    "hill,Fern,sire,hill,Angus,60,0,several fit",
    "hill,Fern,sire,hill,Bruce,60,0,several fit",
    "hill,Fern,dam,hill,Clover,60,0,found",
  ]
}

test "twin rams in separate files of candidates are both tried" with scenarios {
  with_tool(() => {
    write_twins()
    write_file("own.txt", "hill Ghost\nhill Angus")
    write_file("hired.txt", "hill Bruce\n")
    write_file("ewes.txt", "hill Clover\nhill Bruce\n")
    check_twins("--candidates own.txt --candidates hired.txt --candidates ewes.txt")
  })
}

test "twin rams are both tried if their lines end in CR alone" with scenarios {
  with_tool(() => {
    write_twins()
    write_file(
      "mated.txt",
      "hill Angus\rhill Bruce 0 0 1 -9\r\rhill Clover\r\nhill Angus\rhill Ghost\r",
    )
    check_twins("--candidates mated.txt")
  })
}
