// The command line's defaults, and options that are repeated.
import server/scenarios { run_command, write_file }
import ../main { with_tool }

test "the default limits are those in README.md" with scenarios {
  with_tool(() => {
    help = run_command("merge --help").stdout
    (option, limit) = each(("missing", 10), ("conflicts", 10), ("parent-conflicts", 1))
    line = help.lines().last_where(text => text.contains("--max-{option} ")) else ""
    expect line.ends_with("({limit}.00 by default)")
  })
}

// The options come from the help, so this covers any that are added later.
test "an option that's given twice is refused, unless it has no value or takes every value"
    with scenarios {
  with_tool(() => {
    command = each("merge", "transpose")
    write_file("5", "hill ram\n")
    for i, line in run_command("{command} --help").stdout.lines() {
      if not line.starts_with("  --") { continue }
      [option, next, ..] = line.words().list() else panic("an option has its help")
      has_value = next == next.upper_ascii()
      given = if has_value { "{option} 5 {option}=5" } else { "{option} {option}" }
      if has_value and option != "--candidates" {
        run = run_command("{command} absent.bed {given} --out new{i}")
        expect (run.exit_code, run.stdout) == (2, "")
        expect run.stderr.contains("{option} was given twice")
      } else {
        expect run_command("{command} north.bed {given} --out new{i}").exit_code == 0
      }
    }
  })
}
