// Works out where a clerk needs to be told that an amendment was set aside.
import ./acts { Amendment, Instruction }
import ./ambiguities { Ambiguities }
import ./doubts { Doubt, Doubts }
import ./law { Law, Problem }
import ./missed_words { Miss }
import ./numbers { Number }
import ./provisions { Id, Mark, Provision }
import ./steps { Step }
import ./timing { Timing }
import ./trials { Trial }

pub data SetAside {
  problem: Problem,
  // The provisions on which the amendment is flagged from its turn on.
  concerns: Set<Id>,
  // The words to replace that it didn't find.
  misses: List<Miss>,
  doubt: Frozen<Doubt>,
}

type Search { law: read Law, includes_former: Bool, ids: Set<Id> = Set() }
  claim every id in @ids { id.value < @law.provisions.size }

// True if `ids` has each provision in force whose number the amendment names, and no id that isn't
// in the law.
pub spec fn covers_targets(ids: Set<Id>, amendment: Amendment, law: Law) -> Bool {
  (every id in ids { id.value < law.provisions.size })
    and every instruction in amendment.instructions {
      every target in instruction.targets() { has_holders(ids, target.number, law) }
    }
}

spec fn has_holders(ids: Set<Id>, number: Number, law: Law) -> Bool {
  every each in law.provisions {
    if each.holds(number) { ids.has(each.id) }
  }
}

// Returns every provision that the amendment might have been meant for, of those there at its turn.
// It's empty only if the law has no trace of any section that the amendment names.
pub fn of(amendment: Amendment, timing: Timing, faults: Faults, law: Law) -> Set<Id> {
  claim covers_targets(result, amendment, law)

  includes_former = (timing.refusals.by_target.values() + faults.refusals.values()).any(
    problem => suggests_old_numbers(problem)
  )
  var search = Search { law, includes_former }
  others = timing.meant().filter_map(origin => law.position_by(origin))
    + faults.claimants.filter_map(id => law.provisions.find_where(each => each.id == id))
  for at in others {
    for concerned in law.provisions[at..law.end_of(at)] { search.ids.add(concerned.id) }
  }

  for index, instruction in amendment.instructions {
    invariant every done in amendment.instructions[..index] {
      every target in done.targets() { has_holders(search.ids, target.number, law) }
    }

    search.add_named_by(instruction)
  }

  search.ids
}

fn Search.add_named_by(edit self, instruction: Instruction) {
  claim identical(@law, old @law) and every id in old @ids { @ids.has(id) }
  claim every target in instruction.targets() { has_holders(@ids, target.number, @law) }

  for number in instruction.new_numbers() { @add(number) }
  subjects = instruction.subjects()
  for index, subject in subjects {
    invariant identical(@law, old @law) and every id in old @ids { @ids.has(id) }
    invariant every target in subjects[..index] { has_holders(@ids, target.number, @law) }

    @add(subject.number, with_subdivisions: true)
  }

  if instruction.anchor() is some(anchor) { @add(anchor.number) }
}

// All that's wrong with an amendment on the law that it meets, and not just what's found first.
// `claimants` would have had the numbers that are in doubt.
pub data Faults { refusals: Map<Size, Problem>, claimants: Set<Id> }

pub fn Faults.new(
  amendment: Amendment,
  doubts: Doubts,
  ambiguities: Ambiguities,
  before: Law,
  turn: Step,
) -> Faults {
  var trial = Trial.new(amendment, before, turn), claimants = Set<Id>()
  for index, instruction in amendment.instructions {
    claimants.extend(doubts.claimants(instruction, trial.law()))
    trial.run_paired(index + 1, ambiguities)
  }

  Faults { refusals: trial.refusals, claimants }
}

// True if the problem could come of drafting from an out-of-date copy of the statute.
fn suggests_old_numbers(problem: Problem) -> Bool {
  match problem {
    :missing(_) | :words_missing(_, _) | :crossed(_, _) => true
    :ambiguous(_, _) | :in_doubt(_) | :words_ambiguous(_, _, _) | :words_moved(_) => false
    :quote_shared(_) | :renumbered_twice(_) | :moved_into_itself(_) => false
    :paired_twice(_) | :paired_from_outside(_, _) => false
  }
}

// If nothing has the number now, this adds whatever used to, and tries the parent's number too,
// since that's where a clerk would look.
fn Search.add(edit self, number: Number, with_subdivisions: Bool = false) {
  claim identical(@law, old @law) and every id in old @ids { @ids.has(id) }
  claim has_holders(@ids, number, @law)

  is_used = @law.provisions.any(provision => provision.holds(number))
  for at, provision in @law.provisions {
    is_match = if is_used and not @includes_former {
      provision.holds(number)
    } else {
      provision.history.any(mark => mark.number == number)
    }

    if not is_match { continue }
    end = if with_subdivisions { @law.end_of(at) } else { at + 1 }
    for concerned in @law.provisions[at..end] { @ids.add(concerned.id) }
  }

  if not is_used and number.parent() is some(parent) { @add(parent) }
}

// The amendment that was set aside at step `turn` concerns a provision from the later step `since`.
pub data LateConcern { turn: Step, since: Step }

pub spec fn is_late_concern(
  found: Map<Id, List<LateConcern>>,
  id: Id,
  turn: Int,
  step: Int,
) -> Bool {
  found.get(id) is some(listed) and any each in listed { each.turn == turn and each.since <= step }
}

// True if the amendment has a target with this number, and nothing in the law answers to it.
pub spec fn misses(amendment: Amendment, number: Number, law: Law) -> Bool {
  any instruction in amendment.instructions {
    any target in instruction.targets() {
      target.number == number and every each in law.provisions { not each.answers_to(target) }
    }
  }
}

// True if the history of the provision with this id gains the number after `turn`, and by `step`.
pub spec fn gets_number(law: Law, id: Id, number: Number, turn: Int, step: Int) -> Bool {
  any each in law.provisions {
    each.id == id
      and each.number_at(turn) != number
      and any mark in each.history { mark.number == number and turn < mark.step <= step }
  }
}

// True if `found` has each provision that comes by a number that a set-aside amendment missed.
pub spec fn covers_late_targets(
  found: Map<Id, List<LateConcern>>,
  amendments: [Amendment],
  laws: [Law],
  set_asides: [SetAside?],
) -> Bool {
  set_asides.size == amendments.size
    and laws.size == amendments.size + 1
    and every index, amendment in amendments {
      every number: Number {
        if set_asides[index] is not none and misses(amendment, number, laws[index]) {
          every id: Id {
            every step: Step {
              if gets_number(laws[amendments.size], id, number, index + 1, step) {
                is_late_concern(found, id, index + 1, step)
              }
            }
          }
        }
      }
    }
}

spec fn is_awaited(awaited: Map<Number, List<Step>>, number: Number, turn: Step) -> Bool {
  awaited.get(number) is some(turns) and turns.has(turn)
}

// A target that nothing answered to at the amendment's turn may be yet to come, and so may a
// retroactive amendment's, or one that lacked the words to replace. So this finds each provision
// that gets such a number later, and all that's ever under it from then on.
//
// `laws` has one for each step, and `set_asides` and `timings` one for each amendment.
pub fn late(
  amendments: [Amendment],
  laws: [Law],
  set_asides: [SetAside?],
  timings: [Timing],
) -> Map<Id, List<LateConcern>> {
  proved require set_asides.size == amendments.size and laws.size == amendments.size + 1
  claim covers_late_targets(result, amendments, laws, set_asides)

  var awaited = Map<Number, List<Step>>()
  for index, amendment in amendments {
    invariant every earlier in 0..index {
      every number: Number {
        if set_asides[earlier] is not none and misses(amendments[earlier], number, laws[earlier]) {
          is_awaited(awaited, number, earlier + 1)
        }
      }
    }

    if set_asides[index] is none { continue }
    await_all(edit awaited, missed_numbers(amendment, laws[index]), index + 1)
    await_all(edit awaited, timings[index].awaited, index + 1)
  }

  var arrived = arrivals(awaited, laws[amendments.size])
  note_all(edit arrived, missed_words.late_targets(amendments, laws, set_asides))
  with_subdivisions(arrived, laws)
}

fn await_all(edit awaited: Map<Number, List<Step>>, numbers: [Number], turn: Step) {
  claim every number: Number {
    every other: Step {
      if is_awaited(old awaited, number, other) { is_awaited(awaited, number, other) }
    }
  }

  claim every number in numbers { is_awaited(awaited, number, turn) }

  for number in numbers { awaited.get_or_insert(number, []).push(turn) }
}

fn missed_numbers(amendment: Amendment, law: Law) -> List<Number> {
  claim every number: Number {
    if misses(amendment, number, law) { result.has(number) }
  }

  amendment.instructions
    .flat_map(each => each.targets())
    .filter(target => not law.provisions.any(provision => provision.answers_to(target)))
    .map(target => target.number)
}

// `awaited` has the turns of the amendments that missed each number.
fn arrivals(awaited: Map<Number, List<Step>>, last_law: Law) -> Map<Id, List<LateConcern>> {
  claim every provision in last_law.provisions { has_arrivals(result, provision, awaited) }

  var found = Map<Id, List<LateConcern>>()
  for provision in last_law.provisions { add_arrivals(edit found, provision, awaited) }

  found
}

fn is_gained_after(provision: Provision, mark: Mark, turn: Step) -> Bool {
  turn < mark.step and provision.number_at(turn) != mark.number
}

spec fn has_arrival(
  found: Map<Id, List<LateConcern>>,
  provision: Provision,
  mark: Mark,
  awaited: Map<Number, List<Step>>,
) -> Bool {
  every turn: Step {
    if is_awaited(awaited, mark.number, turn) and is_gained_after(provision, mark, turn) {
      is_late_concern(found, provision.id, turn, mark.step)
    }
  }
}

spec fn has_arrivals(
  found: Map<Id, List<LateConcern>>,
  provision: Provision,
  awaited: Map<Number, List<Step>>,
) -> Bool {
  every mark in provision.history { has_arrival(found, provision, mark, awaited) }
}

spec fn keeps(found: Map<Id, List<LateConcern>>, earlier: Map<Id, List<LateConcern>>) -> Bool {
  every id: Id {
    every turn: Step {
      every step: Step {
        if is_late_concern(earlier, id, turn, step) { is_late_concern(found, id, turn, step) }
      }
    }
  }
}

fn add_arrivals(
  edit found: Map<Id, List<LateConcern>>,
  provision: Provision,
  awaited: Map<Number, List<Step>>,
) {
  claim keeps(found, old found) and has_arrivals(found, provision, awaited)

  for mark in provision.history {
    turns = awaited.get(mark.number) else continue
    for at, turn in turns {
      invariant every done in turns[..at] {
        if is_gained_after(provision, mark, done) {
          is_late_concern(found, provision.id, done, mark.step)
        }
      }

      if is_gained_after(provision, mark, turn) { note(edit found, provision.id, turn, mark.step) }
    }
  }
}

// Notes that an amendment concerns a provision from `since`, unless it already does by then.
fn note(edit found: Map<Id, List<LateConcern>>, id: Id, turn: Step, since: Step) {
  claim keeps(found, old found) and is_late_concern(found, id, turn, since)

  edit listed = found.get_or_insert(id, [])
  if not listed.any(each => each.turn == turn and each.since <= since) {
    listed.push(LateConcern { turn, since })
  }
}

fn note_all(edit found: Map<Id, List<LateConcern>>, more: [(Id, LateConcern)]) {
  claim keeps(found, old found)

  for (id, concern) in more { note(edit found, id, concern.turn, concern.since) }
}

// Every step is searched, since a subdivision may be added later, or moved out again.
fn with_subdivisions(
  arrived: Map<Id, List<LateConcern>>,
  laws: [Law],
) -> Map<Id, List<LateConcern>> {
  claim keeps(result, arrived)

  var found = copy arrived, seen = Set<(Id, Step)>()
  if arrived.is_empty() { return found }
  for step, law in laws {
    for at, provision in law.provisions {
      for concern in arrived.get(provision.id) else continue {
        if concern.since > step { continue }
        for member in law.provisions[at + 1..law.end_of(at)] {
          if seen.add((member.id, concern.turn)) { note(edit found, member.id, concern.turn, step) }
        }
      }
    }
  }

  found
}
