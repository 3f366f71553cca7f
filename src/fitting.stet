// Deciding which of the candidates for one role fit a lamb.
import ./inheritance
import ./packed
import ./parents { Evidence }
import ./quality { Percent }

part proofs/fitting

// An animal's results at the markers where parents are checked.
pub data Sample { animal: Size, results: List<u64> }

// The evidence is about the lamb and this candidate alone.
pub data Trial { candidate: read Sample, evidence: Evidence }

// A lamb's consistent recorded parents in one role, and the candidates that were tried in it.
pub data Side { confirmed: List<Sample>, trials: List<Trial> }

pub table Verdict | message: Str {
  found           | "found"
  several_fit     | "several fit"
  too_few         | "too few markers"
  not_with_other  | "not with the other parent"
  none_fits       | "none fits"
}

pub data Named { animal: Size, evidence: Evidence }

// It names the candidates that fit, or else the nearest, if there is one.
pub data Outcome { verdict: Verdict, named: List<Named> }

pub fn decide(lamb: [u64], trials: [Trial], other: Side, limit: Percent) -> Outcome {
  spec fit = trials.filter(trial => is_fit(trial, lamb, other, limit))
  claim (result.verdict is :found) == (fit.size == 1)
  claim (result.verdict is :several_fit) == (fit.size > 1)
  claim if fit.size > 0 {
    result.named.size == fit.size and every i, trial in fit { is_named(result.named[i], trial) }
  }

  claim (result.verdict is :too_few) == every trial in trials { trial.evidence.compared < 50 }
  claim if result.verdict is :not_with_other | :none_fits {
    any i, trial in trials {
      is_nearest(trials, i, trials.size)
        and result.named is [nearest]
        and is_named(nearest, trial)
        and (result.verdict is :not_with_other) == is_passing(trial.evidence, limit)
    }
  }

  // A breeder who records a found parent won't then see it reported.
  claim if result.verdict is :found {
    result.named is [parent] and is_passing(parent.evidence, limit)
  }

  mates = other.mates(limit)
  fitting = trials.filter(trial => trial.fits(lamb, mates, limit))
  if not fitting.is_empty() {
    verdict: Verdict = if fitting.size == 1 { :found } else { :several_fit }
    return Outcome { verdict, named: fitting.map(trial => trial.named()) }
  }

  at = find_nearest(trials) else return Outcome { verdict: :too_few, named: [] }
  Outcome {
    verdict: if trials[at].passes(limit) { :not_with_other } else { :none_fits },
    named: [trials[at].named()],
  }
}

fn Trial.named(self) -> Named { Named { animal: @candidate.animal, evidence: @evidence } }

fn Trial.passes(self, limit: Percent) -> Bool { parents.judge(@evidence, limit) is :consistent }

fn Side.mates(self, limit: Percent) -> List<[u64]> {
  claim are_mates(result, self, limit)

  if not @confirmed.is_empty() { return @confirmed.map(parent => parent.results[..]) }
  @trials.filter(trial => trial.passes(limit)).map(trial => trial.candidate.results[..])
}

fn Trial.fits(self, lamb: [u64], mates: [[u64]], limit: Percent) -> Bool {
  claim every other: Side {
    if are_mates(mates, other, limit) { result == is_fit(self, lamb, other, limit) }
  }

  @passes(limit)
    and (mates.is_empty() or mates.any(mate => agree(lamb, @candidate.results, mate, limit)))
}

// Two parents are allowed twice the limit, which needn't itself be a percentage.
fn agree(lamb: [u64], candidate: [u64], mate: [u64], limit: Percent) -> Bool {
  claim result == are_agreed(lamb, candidate, mate, limit)

  evidence = inheritance.compare_with_both(lamb, candidate, mate)
  not quality.exceeds(evidence.conflicts, 2 * evidence.compared, limit)
}

fn find_nearest(trials: [Trial]) -> Size? {
  claim (result is none) == every trial in trials { trial.evidence.compared < 50 }
  claim if result is some(best) { is_nearest(trials, best, trials.size) }

  var nearest: Size? = none
  for at, trial in trials {
    if trial.evidence.compared < parents.min_compared { continue }
    if nearest is some(best) and not is_nearer(trial.evidence, trials[best].evidence) { continue }
    nearest = at
  }

  nearest
}

// Whether it has a lower share of conflicts, with no rounding.
fn is_nearer(evidence: Evidence, than: Evidence) -> Bool {
  i128(evidence.conflicts) * than.compared < i128(than.conflicts) * evidence.compared
}
