// Works out where a clerk needs to be told that an amendment was set aside.
import ./acts { Amendment, Instruction }
import ./law { Law, Problem }
import ./numbers { Number }
import ./provisions { Id }
import ./wording { Step }

// `concerns` has the provisions on which the amendment is flagged from its turn on.
pub data SetAside { problem: Problem, concerns: Set<Id> }

type Search { law: read Law, includes_former: Bool, ids: Set<Id> = Set() }
  claim every id in @ids { id.value < @law.provisions.size }

// True if `ids` has each provision in force whose number the amendment names, and no id that isn't
// in the law.
pub spec fn covers_targets(ids: Set<Id>, amendment: Amendment, law: Law) -> Bool {
  (every id in ids { id.value < law.provisions.size })
    and every instruction in amendment.instructions {
      every target in instruction.targets() { has_holders(ids, target.number, law) }
    }
}

spec fn has_holders(ids: Set<Id>, number: Number, law: Law) -> Bool {
  every each in law.provisions {
    if each.holds(number) { ids.has(each.id) }
  }
}

// Returns every provision that the amendment might have been meant for, of those there at its turn.
// It's empty only if the law has no trace of any section that the amendment names.
pub fn of(amendment: Amendment, problem: Problem, law: Law) -> Set<Id> {
  claim covers_targets(result, amendment, law)

  var search = Search { law, includes_former: suggests_old_numbers(problem) }
  for index, instruction in amendment.instructions {
    invariant identical(search.law, law)
    invariant every earlier in amendment.instructions[..index] {
      every target in earlier.targets() { has_holders(search.ids, target.number, law) }
    }

    search.add_named_by(instruction)
  }

  search.ids
}

fn Search.add_named_by(edit self, instruction: Instruction) {
  claim identical(@law, old @law) and every id in old @ids { @ids.has(id) }
  claim every target in instruction.targets() { has_holders(@ids, target.number, @law) }

  for number in instruction.new_numbers() { @add(number) }
  subjects = instruction.subjects()
  for index, subject in subjects {
    invariant identical(@law, old @law) and every id in old @ids { @ids.has(id) }
    invariant every target in subjects[..index] { has_holders(@ids, target.number, @law) }

    @add(subject.number, with_subdivisions: true)
  }

  if instruction.anchor() is some(anchor) { @add(anchor.number) }
}

// True if the problem could come of drafting from an out-of-date copy of the statute.
fn suggests_old_numbers(problem: Problem) -> Bool {
  match problem {
    :missing(_) | :words_missing(_, _) | :crossed(_, _) => true
    :ambiguous(_, _) | :words_ambiguous(_, _, _) | :renumbered_twice(_) | :moved_into_itself(_) =>
      false
  }
}

// If nothing has the number now, this adds whatever used to, and tries the parent's number too,
// since that's where a clerk would look.
fn Search.add(edit self, number: Number, with_subdivisions: Bool = false) {
  claim identical(@law, old @law) and every id in old @ids { @ids.has(id) }
  claim has_holders(@ids, number, @law)

  is_used = @law.provisions.any(provision => provision.holds(number))
  for at, provision in @law.provisions {
    is_match = if is_used and not @includes_former {
      provision.holds(number)
    } else {
      provision.history.any(mark => mark.number == number)
    }

    if not is_match { continue }
    end = if with_subdivisions { @law.end_of(at) } else { at + 1 }
    for concerned in @law.provisions[at..end] { @ids.add(concerned.id) }
  }

  if not is_used and number.parent() is some(parent) { @add(parent) }
}

// The amendment that was set aside at step `turn` concerns a provision from the later step `since`.
pub data LateConcern { turn: Step, since: Step }

// A target whose number nothing had at the amendment's turn may be yet to come. So this finds each
// provision that gets such a number later, and all that's ever under it from then on.
//
// `laws` has one for each step, and `set_asides` one for each amendment.
pub fn late(
  amendments: [Amendment],
  laws: [Law],
  set_asides: [SetAside?],
) -> Map<Id, List<LateConcern>> {
  var awaited = Map<Number, List<Step>>()
  for index, amendment in amendments {
    if set_asides[index] is none { continue }
    for target in amendment.instructions.flat_map(each => each.targets()) {
      if laws[index].provisions.any(provision => provision.holds(target.number)) { continue }
      awaited.get_or_insert(target.number, []).push(index + 1)
    }
  }

  with_subdivisions(arrivals(awaited, laws[amendments.size]), laws)
}

// `awaited` has the turns of the amendments that found each number unused.
fn arrivals(awaited: Map<Number, List<Step>>, last_law: Law) -> Map<Id, List<LateConcern>> {
  var found = Map<Id, List<LateConcern>>()
  for provision in last_law.provisions {
    var turns = Set<Step>()
    for mark in provision.history {
      for turn in awaited.get(mark.number) else continue {
        if turn < mark.step and turns.add(turn) {
          found.get_or_insert(provision.id, []).push(LateConcern { turn, since: mark.step })
        }
      }
    }
  }

  found
}

// Every step is searched, since a subdivision may be added later, or moved out again.
fn with_subdivisions(
  arrived: Map<Id, List<LateConcern>>,
  laws: [Law],
) -> Map<Id, List<LateConcern>> {
  var found = Map<Id, List<LateConcern>>(), seen = Set<(Id, Step)>()
  if arrived.is_empty() { return found }
  for step, law in laws {
    for at, provision in law.provisions {
      for concern in arrived.get(provision.id) else continue {
        if concern.since > step { continue }
        for member in law.provisions[at..law.end_of(at)] {
          if seen.add((member.id, concern.turn)) {
            found.get_or_insert(member.id, []).push(LateConcern { ..concern, since: step })
          }
        }
      }
    }
  }

  found
}
