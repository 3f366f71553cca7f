// Choosing the lambs whose parents are searched for, and trying the candidates for each.
import parallel
import ./animals { Role, Roster }
import ./candidates { Candidates, Untried }
import ./fitting { Outcome, Sample, Side, Trial }
import ./inheritance
import ./merge { Job }
import ./parents { Link, Pedigree }
import ./quality { Percent }
import ./records { Name }
import ./sampling { Samples }

data Lamb {
  animal: Size,
  confirmed: [List<Size>; 2] = [[], []],  // its consistent recorded parents, by role
  children: Set<Size> = Set(),  // the candidates that record it as a parent, which aren't tried
}

fn Lamb.lacks(self, role: Role) -> Bool { @confirmed[Int(role)].is_empty() }

// Everything that the searches for one list of candidates need.
pub type Searches {
  lambs: List<Lamb>,
  candidates: List<List<Size>>,  // by role
  untried: List<Untried>,
  samples: Samples,         // of the lambs, their consistent parents and the candidates
  places: Map<Size, Size>,  // where each of those animals is among the samples
  limit: Percent,
}

// This merges the tables twice. It takes every marker to tell who gets a search, and then just the
// animals in a search need their results kept, and not the whole table.
pub fn Searches.prepare(mated: [Name], job: Job, pedigree: Pedigree, limit: Percent) -> Searches {
  listed = Candidates.of(mated, job.roster)
  by_role = Role.all.map(role => listed.in_role(role, job.roster))
  findings = job.rehearse()
  lambs = lambs_to_search(job.roster, pedigree.links(findings.counts, limit), listed, by_role)

  families = lambs.flat_map(lamb => [lamb.animal] + lamb.confirmed.flatten())
  var places = Map<Size, Size>()
  for animal in by_role.flatten() + families { _ = places.get_or_insert(animal, places.size) }
  samples = Samples.of(job, findings, places.keys())
  Searches { lambs, candidates: by_role, untried: listed.untried, samples, places, limit }
}

// The animals that aren't listed, and lack a parent in a role that has candidates.
fn lambs_to_search(
  roster: Roster,
  links: [Link],
  mated: Candidates,
  by_role: [List<Size>],
) -> List<Lamb> {
  var lambs = List.filled_by(roster.animals.size, animal => Lamb { animal })
  for link in links {
    if mated.listed.has(link.lamb) { lambs[link.parent].children.add(link.lamb) }
    if link.verdict is :consistent { lambs[link.lamb].confirmed[Int(link.role)].push(link.parent) }
  }

  lambs.retain(lamb => {
    not mated.listed.has(lamb.animal)
      and Role.all.any(role => lamb.lacks(role) and not by_role[Int(role)].is_empty())
  })

  lambs
}

pub data Search { lamb: Size, role: Role, outcome: Outcome }

// All that's reported about the searches, which go by lamb, and then by role.
pub data Searched { searches: List<Search>, untried: [Untried] }

// The candidates don't all fit in a core's cache, so each is fetched once for this many lambs.
const batch_size = 16

pub fn Searches.run(self) -> Searched {
  by_role = @candidates.map(animals => parallel.map(animals, animal => @sample(animal)))
  batches = @lambs.chunks(batch_size).list()
  searches = parallel.map(batches, batch => @search(batch, by_role)).flatten()
  Searched { searches, untried: @untried }
}

fn Searches.sample(self, animal: Size) -> Sample {
  place = @places.get(animal) else panic("every animal in a search is sampled")
  Sample { animal, results: @samples.row(place) }
}

fn Searches.search(self, batch: [Lamb], by_role: [List<Sample>]) -> List<Search> {
  own = batch.map(lamb => @sample(lamb.animal))
  var sides = batch.map(lamb => lamb.confirmed.map(parents => {
    Side { confirmed: parents.map(parent => @sample(parent)), trials: [] }
  }))

  for role in Role.all {
    for candidate in by_role[Int(role)] {
      for i, lamb in batch {
        if not lamb.lacks(role) or lamb.children.has(candidate.animal) { continue }
        evidence = inheritance.compare(own[i].results, candidate.results)
        sides[i][Int(role)].trials.push(Trial { candidate, evidence })
      }
    }
  }

  List.filled_by(batch.size, i => conclude(own[i], sides[i], @limit)).flatten()
}

// A lamb has a search for each role in which a candidate was tried.
fn conclude(lamb: Sample, sides: [Side], limit: Percent) -> List<Search> {
  Role.all.filter(role => not sides[Int(role)].trials.is_empty()).map(role => {
    other = sides[Int(role.other())]
    outcome = fitting.decide(lamb.results, sides[Int(role)].trials, other, limit)
    Search { lamb: lamb.animal, role, outcome }
  })
}
