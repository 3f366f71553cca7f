// The examples in README.md.
import server/scenarios { run_command, write_file }
import ../main { with_tool }

const readme: [u8] = embed "../../README.md"
const samples = embed "../../samples/"

fn as_example(printed: Str) -> Text {
  "\n\n" + printed.lines().map(line => "    {line}\n").join("") + "\n"
}

test "README.md's commands run on the samples, and its merge and search print what it shows"
    with scenarios {
  with_tool(() => {
    for (name, bytes) in samples { write_file("samples/{name}", bytes) }
    write_file("tmp/flockmerge", "")

    var summaries = List<Text>()
    for line in readme.utf8_lossy().lines() {
      command = line.strip_prefix("    tmp/flockmerge ") else continue
      run = run_command(command)
      expect (run.exit_code, run.stderr) == (0, "")
      if command.starts_with("merge ") { summaries.push(run.stdout) }
    }

    [merged, searched] = summaries else panic("README.md shows a merge and then a search")
    expect readme.contains(as_example(merged))
    expect readme.contains(as_example(searched.trim_prefix(merged)))
  })
}
