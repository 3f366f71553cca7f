// What the tests in commands/ share. They run the real main on a simulated machine, and each file
// there has one subject.
import server/scenarios { CommandResult, read_file, write_file }
import ./helpers { plain_bed, plain_bim }

pub const north_bim = "1 m1 0 100 A G\n1 m2 0 200 C T\n2 m3 0 50 A C\n"
pub const north_fam = "hill ram 0 0 1 -9\nhill ewe 0 0 2 -9\n"

// Runs a test's commands on a machine that starts with the table north.
pub fn with_tool(scene: fn()) {
  scenarios.run(main, autostart: false, () => {
    write_table("north", north_bim, north_fam, plain_bed(:by_animal, ["20-", "112"]))
    scene()
  })
}

pub fn write_table(name: Str, bim: Str, fam: Str, bed: [u8]) {
  write_file("{name}.bim", bim)
  write_file("{name}.fam", fam)
  write_file("{name}.bed", bed)
}

// It has north's ewe and a lamb, with m2 reversed and other variants at m3.
pub fn write_south() {
  write_table(
    "south",
    "1 m2 0 200 T C\n2 m3 0 50 A G\n1 m1 0 100 A G\n",
    "hill lamb ram ewe 1 -9\nhill ewe 0 0 1 -9\n",
    plain_bed(:by_marker, ["21", "00", "12"]),
  )
}

// Each animal has its flock, tag, parents and sex, and results that are repeated to fill 60
// markers.
pub fn write_family(
  name: Str,
  animals: [(Str, Str)],
  chromosome: Str = "1",
  variants: Str = "A G",
) {
  write_table(
    name,
    plain_bim(60, [chromosome], [variants]),
    animals.map(each => "{each.0} -9\n").join(""),
    plain_bed(:by_animal, animals.map(each => each.1.repeat(60 / each.1.size))),
  )
}

// Two animals' results at some markers, which never conflict.
pub fn agreeing_rows(count: Size) -> List<Text> {
  List<Text>.filled_by(count, i => ["01", "11", "21"][i % 3])
}

// Returns a report's rows, without its header.
pub fn report(path: Str) -> List<Text> {
  text = read_file(path) else panic("the report was saved")
  text.lines()[1..].map(line => "{line}")
}

pub fn refusal(exit_code: Int, message: Str) -> CommandResult {
  CommandResult { exit_code, stderr: "flockmerge: {message}\n" }
}

// The end of a summary that has no conflicts, disputes or recorded parents.
pub const nothing_else = """
  Conflicting results: 0
  Disputed records: 0
  Parents consistent: 0
  Parents that couldn't be checked: 0
  Parents mismatched: 0

  """

pub const unplaced_advice = "flockmerge: a parent has too few markers; if no unplaced marker is on X, Y or MT, --check-unplaced uses those too\n"
