// Works out where a clerk needs to be told that an amendment was set aside.
import ./acts { Amendment }
import ./law { Id, Law, Problem, Provision }
import ./numbers { Number }

type Search { law: read Law, includes_former: Bool, ids: Set<Id> = Set() }

// Returns every provision that the amendment might have been meant for. It's empty only if the law
// has no trace of any section that the amendment names.
pub fn of(amendment: Amendment, problem: Problem, law: Law) -> Set<Id> {
  var search = Search { law, includes_former: suggests_old_numbers(problem) }
  for instruction in amendment.instructions {
    for subject in instruction.subjects() { search.add(subject.number, with_subdivisions: true) }
    for number in instruction.new_numbers() { search.add(number) }
    if instruction.anchor() is some(anchor) { search.add(anchor.number) }
  }

  search.ids
}

// True if the problem could come of drafting from an out-of-date copy of the statute.
fn suggests_old_numbers(problem: Problem) -> Bool {
  match problem {
    :missing(_) | :words_missing(_, _) | :crossed(_, _) => true
    :ambiguous(_, _) | :words_ambiguous(_, _, _) | :renumbered_twice(_) | :moved_into_itself(_) =>
      false
  }
}

// If nothing has the number now, this adds whatever used to, and tries the parent's number too,
// since that's where a clerk would look.
fn Search.add(edit self, number: Number, with_subdivisions: Bool = false) {
  is_used = @law.provisions.any(provision => holds(provision, number))
  for at, provision in @law.provisions {
    is_match = if is_used and not @includes_former {
      holds(provision, number)
    } else {
      provision.history.any(mark => mark.number == number)
    }

    if not is_match { continue }
    end = if with_subdivisions { @law.end_of(at) } else { at + 1 }
    for concerned in @law.provisions[at..end] { @ids.add(concerned.id) }
  }

  if not is_used and number.parent() is some(parent) { @add(parent) }
}

fn holds(provision: Provision, number: Number) -> Bool {
  provision.is_in_force and provision.number == number
}
