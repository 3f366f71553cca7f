// Choosing the lambs whose parents are searched for, and trying the candidates for each.
import parallel
import ./animals { Roster }
import ./candidates { Candidates, Role }
import ./fitting { Outcome, Sample, Side, Trial }
import ./inheritance
import ./parents { Link }
import ./quality { Percent }
import ./sampling { Samples }

data Lamb {
  animal: Size,
  confirmed: [List<Size>; 2] = [[], []],  // its consistent recorded parents, by role
  children: Set<Size> = Set(),  // the candidates that record it as a parent, which aren't tried
}

fn Lamb.lacks(self, role: Role) -> Bool { @confirmed[Int(role)].is_empty() }

pub type Searches {
  lambs: List<Lamb>,  // those that aren't listed, and lack a parent in a role that has candidates
  candidates: List<List<Size>>,  // by role
  pub readonly sampled: List<Size>,  // the animals whose results are needed
  places: Map<Size, Size>,  // where each is among those
}

pub fn Searches.of(mated: Candidates, roster: Roster, links: [Link]) -> Searches {
  var lambs = List.filled_by(roster.animals.size, animal => Lamb { animal })
  for link in links {
    if mated.listed.has(link.lamb) { lambs[link.parent].children.add(link.lamb) }
    for role in Role.all {
      if link.role == role.field and link.verdict is :consistent {
        lambs[link.lamb].confirmed[Int(role)].push(link.parent)
      }
    }
  }

  by_role = Role.all.map(role => mated.in_role(role, roster))
  lambs.retain(lamb => {
    not mated.listed.has(lamb.animal)
      and Role.all.any(role => lamb.lacks(role) and not by_role[Int(role)].is_empty())
  })

  families = lambs.flat_map(lamb => [lamb.animal] + lamb.confirmed.flatten())
  var places = Map<Size, Size>()
  for animal in by_role.flatten() + families { _ = places.get_or_insert(animal, places.size) }
  Searches { lambs, candidates: by_role, sampled: places.keys(), places }
}

pub data Search { lamb: Size, role: Role, outcome: Outcome }

// The candidates don't all fit in a core's cache, so each is fetched once for this many lambs.
const batch_size = 16

// `samples` has the results of `sampled`. The searches go by lamb, and then by role.
pub fn Searches.run(self, samples: Samples, limit: Percent) -> List<Search> {
  by_role = @candidates.map(animals => parallel.map(animals, animal => @sample(samples, animal)))
  batches = @lambs.chunks(batch_size).list()
  parallel.map(batches, batch => @search(batch, by_role, samples, limit)).flatten()
}

fn Searches.sample(self, samples: Samples, animal: Size) -> Sample {
  place = @places.get(animal) else panic("every animal in a search is sampled")
  Sample { animal, results: sampling.row(samples, place) }
}

fn Searches.search(
  self,
  batch: [Lamb],
  by_role: [List<Sample>],
  samples: Samples,
  limit: Percent,
) -> List<Search> {
  own = batch.map(lamb => @sample(samples, lamb.animal))
  var sides = batch.map(lamb => lamb.confirmed.map(parents => {
    Side { confirmed: parents.map(parent => @sample(samples, parent)), trials: [] }
  }))

  for role in Role.all {
    for candidate in by_role[Int(role)] {
      for i, lamb in batch {
        if not lamb.lacks(role) or lamb.children.has(candidate.animal) { continue }
        evidence = inheritance.compare(own[i].results, candidate.results)
        sides[i][Int(role)].trials.push(Trial { candidate, evidence })
      }
    }
  }

  List.filled_by(batch.size, i => conclude(own[i], sides[i], limit)).flatten()
}

// A lamb has a search for each role in which a candidate was tried.
fn conclude(lamb: Sample, sides: [Side], limit: Percent) -> List<Search> {
  Role.all.filter(role => not sides[Int(role)].trials.is_empty()).map(role => {
    outcome = fitting.decide(lamb.results, sides[Int(role)].trials, sides[1 - Int(role)], limit)
    Search { lamb: lamb.animal, role, outcome }
  })
}
