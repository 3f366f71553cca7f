// Who fits, in README.md's words.
part of fitting

spec fn is_passing(evidence: Evidence, limit: Percent) -> Bool {
  evidence.compared >= 50 and evidence.conflicts * 10_000 <= evidence.compared * limit.units
}

spec fn are_agreed(lamb: [u64], candidate: [u64], mate: [u64], limit: Percent) -> Bool {
  markers = lamb.size * packed.lanes
  inheritance.conflicts_with_both(lamb, candidate, mate, markers) * 10_000
    <= 2 * inheritance.compared_with_both(lamb, candidate, mate, markers) * limit.units
}

spec fn are_mates(mates: [[u64]], other: Side, limit: Percent) -> Bool {
  if other.confirmed.is_empty() {
    (every mate in mates {
      any trial in other.trials {
        is_passing(trial.evidence, limit) and trial.candidate.results == mate
      }
    })
      and every trial in other.trials {
        if is_passing(trial.evidence, limit) {
          any mate in mates { trial.candidate.results == mate }
        }
      }
  } else {
    mates.size == other.confirmed.size
      and every i, mate in mates { mate == other.confirmed[i].results }
  }
}

spec fn is_fit(trial: Trial, lamb: [u64], other: Side, limit: Percent) -> Bool {
  own = trial.candidate.results
  is_passing(trial.evidence, limit)
    and if other.confirmed.is_empty() {
      (every mate in other.trials { not is_passing(mate.evidence, limit) })
        or any mate in other.trials {
          is_passing(mate.evidence, limit) and are_agreed(lamb, own, mate.candidate.results, limit)
        }
    } else {
      any mate in other.confirmed { are_agreed(lamb, own, mate.results, limit) }
    }
}

spec fn is_named(named: Named, trial: Trial) -> Bool {
  named.animal == trial.candidate.animal and named.evidence == trial.evidence
}

spec fn has_lower_share(evidence: Evidence, than: Evidence) -> Bool {
  evidence.conflicts * than.compared < than.conflicts * evidence.compared
}

// Of those before `end` that were compared at 50 markers or more, it has the lowest share of
// conflicts, and is the earliest on a tie.
spec fn is_nearest(trials: [Trial], at: Int, end: Int) -> Bool {
  0 <= at < end <= trials.size and trials[at].evidence.compared >= 50 and every i in 0..end {
    if trials[i].evidence.compared >= 50 {
      not has_lower_share(trials[i].evidence, trials[at].evidence)
        and (i >= at or has_lower_share(trials[at].evidence, trials[i].evidence))
    }
  }
}
