// The rams and ewes that were mated, as they're found among the merged animals.
import ./animals { Role, Roster }
import ./records { Name }

pub table Reason | message: Str {
  untested       | "it's in no table"
  no_sex         | "its merged sex isn't 1 or 2"
}

pub data Untried { name: Name, reason: Reason }

pub data Candidates {
  listed: Set<Size>,  // whether they're tried or not
  untried: List<Untried>,
}

pub fn Candidates.of(names: [Name], roster: Roster) -> Candidates {
  // So the file's order and its repeats make no difference.
  claim every animal: Size {
    result.listed.has(animal) == any name in names { roster.find(name.flock, name.tag) == animal }
  }

  var listed = Set<Size>(), untried = List<Untried>(), untested = Set<(Str, Str)>()
  for name in names {
    if roster.find(name.flock, name.tag) is some(animal) {
      is_new = listed.add(animal)
      has_role = Role.all.any(role => role.suits(roster.animals[animal]))
      if is_new and not has_role { untried.push(Untried { name, reason: :no_sex }) }
    } else if untested.add(roster.key(name.flock, name.tag)) {
      untried.push(Untried { name, reason: :untested })
    }
  }

  Candidates { listed, untried }
}

// Those to try in a role, in the merged table's order.
pub fn Candidates.in_role(self, role: Role, roster: Roster) -> List<Size> {
  claim every i in 1..result.size { result[i - 1] < result[i] }
  claim every place, animal in roster.animals {
    result.has(place) == (@listed.has(place) and role.suits(animal))
  }

  List<Size>
    .filled_by(roster.animals.size, animal => animal)
    .filter(animal => @listed.has(animal) and role.suits(roster.animals[animal]))
}
