import ./helpers { packed_row }
import ./merge { family, with_job }

// The rows that a search would get for a family's lamb and its ram.
fn sampled_rows(job: Job) -> List<List<u64>> {
  samples = Samples.of(job, job.rehearse(), [2, 0])
  [samples.row(0), samples.row(1)]
}

test "sampled results stay in order, without markers that are dropped or on X" {
  chromosomes = List<Text>.filled(side + 1, "1") + ["X"]
  results = List<Text>.filled(side - 1, "012") + ["1-1", "201", "111"]
  expected =
    [("2", "1"), ("0", "2")].map(((first, last)) => packed_row(first.repeat(side - 1) + last))
  with_job([family(results, chromosomes)], 10, job => simulate(() => {
    expect sampled_rows(job) == expected
  }))
}

test "a small chip's row is short, even if one table has it and a dense chip of several bands" {
  count = (band_strips + 1) * side
  ram = List<Text>.filled_by(count, i => "{i % 3}")
  results = List.filled_by(count, i => "{ram[i]}{if i % 32 == 7 { "12" } else { "--" }}")
  numbers = List.filled_by(count, i => i).sorted_by(i => i % 32 != 7)
  expected = [
    packed_row("2".repeat(count / 32).pad_end(side, '-')),
    packed_row(numbers.map(i => ram[i]).join("")),
  ]
  with_job([family(results)], 100, job => { expect sampled_rows(job) == expected })
}
