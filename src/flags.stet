// Where a clerk is told of the amendments that have been set aside so far. Each goes by its turn,
// which is the step that it would have made.
part proofs/flags

import ./concerns
import ./numbers { Number }
import ./provisions { Id }
import ./steps { Step }
import ./timeline { Timeline, history_is_true, sizes_grow }

pub type Flags {
  // Those that named nothing that the law had a trace of at their turn.
  unplaced: List<Step>,
  placed: Map<Id, List<Step>>,
}

// True if a page that shows this provision has to tell of the amendment.
pub spec fn Flags.warns(self, id: Id, turn: Step) -> Bool {
  @unplaced.has(turn) or is_listed(@placed, id, turn)
}

spec fn is_listed(turns: Map<Id, List<Step>>, id: Id, turn: Step) -> Bool {
  turns.get(id) is some(listed) and listed.has(turn)
}

pub spec fn is_set_aside_by(timeline: Timeline, turn: Int, step: Int) -> Bool {
  1 <= turn <= step
    and turn <= timeline.amendments.size
    and timeline.set_asides[turn - 1] is not none
}

pub spec fn is_late_target(timeline: Timeline, id: Id, turn: Step, step: Step) -> Bool {
  is_set_aside_by(timeline, turn, step)
    and step <= timeline.amendments.size
    and any number: Number {
      concerns.misses(timeline.amendments[turn - 1], number, timeline.laws[turn - 1])
        and not timeline.laws[turn - 1].gives(id, number)
        and any later in turn..=step { timeline.laws[later].gives(id, number) }
    }
}

pub fn Flags.new(timeline: Timeline, step: Step) -> Flags {
  require step <= timeline.amendments.size

  // Rule 4 in NOTES.md. Each is flagged somewhere in the law as it stands.
  spec standing = timeline.laws[step].provisions
  claim every turn in 1..=step {
    if is_set_aside_by(timeline, turn, step) and not standing.is_empty() {
      any each in standing { result.warns(each.id, turn) }
    }
  }

  // It's flagged on every provision that had one of its targets' numbers at its turn.
  claim every turn in 1..=step {
    if is_set_aside_by(timeline, turn, step) {
      every instruction in timeline.amendments[turn - 1].instructions {
        every target in instruction.targets() {
          every each in timeline.laws[turn - 1].provisions {
            if each.holds(target.number) { result.warns(each.id, turn) }
          }
        }
      }
    }
  }

  // And on every provision that has since come by a target's number, if nothing answered then.
  claim every turn in 1..=step {
    every id: Id {
      if is_late_target(timeline, id, turn, step) { result.warns(id, turn) }
    }
  }

  flags = Flags { unplaced: unplaced_by(timeline, step), placed: placed_by(timeline, step) }
  prove every turn in 1..=step {
    if timeline.set_asides[turn - 1] is some(found) {
      concerns.covers_targets(
        found.concerns,
        timeline.amendments[turn - 1],
        timeline.laws[turn - 1],
      ) and every id in found.concerns { flags.warns(id, turn) }
    }
  }

  prove every turn in 1..=step {
    if is_set_aside_by(timeline, turn, step) and not standing.is_empty() {
      any each in standing { flags.warns(each.id, turn) }
    }
  } by {
    concerned_are_standing(timeline, turn, step)
    prove if not standing.is_empty() and flags.unplaced.has(turn) {
      flags.warns(standing[0].id, turn)
    }
  }

  prove every turn in 1..=step {
    every id: Id {
      if is_late_target(timeline, id, turn, step) { flags.warns(id, turn) }
    }
  } by {
    late_targets_are_noted(timeline, turn, step)
  }

  flags
}

fn unplaced_by(timeline: Timeline, step: Step) -> List<Step> {
  require step <= timeline.amendments.size
  claim every turn: Step {
    result.has(turn)
      == (1 <= turn <= step
        and timeline.set_asides[turn - 1] is some(found)
        and found.concerns.is_empty())
  }

  var turns = List<Step>()
  for index, each in timeline.set_asides[..step] {
    if each is some(found) and found.concerns.is_empty() { turns.push(index + 1) }
  }

  turns
}

fn placed_by(timeline: Timeline, step: Step) -> Map<Id, List<Step>> {
  require step <= timeline.amendments.size
  claim every index in 0..step {
    if timeline.set_asides[index] is some(found) {
      every id in found.concerns { is_listed(result, id, index + 1) }
    }
  }

  claim every id: Id {
    every turn: Step {
      if concerns.is_late_concern(timeline.late_concerns, id, turn, step) {
        is_listed(result, id, turn)
      }
    }
  }

  var turns = Map<Id, List<Step>>()
  for index, each in timeline.set_asides[..step] {
    found = each else continue
    for id in found.concerns { turns.get_or_insert(id, []).push(index + 1) }
  }

  for id, late in timeline.late_concerns { list_due(edit turns, id, late, step) }

  turns
}

spec fn keeps(turns: Map<Id, List<Step>>, earlier: Map<Id, List<Step>>) -> Bool {
  every id: Id {
    every turn: Step {
      if is_listed(earlier, id, turn) { is_listed(turns, id, turn) }
    }
  }
}

fn list_due(edit turns: Map<Id, List<Step>>, id: Id, late: [concerns.LateConcern], step: Step) {
  claim keeps(turns, old turns)
  claim every concern in late {
    if concern.since <= step { is_listed(turns, id, concern.turn) }
  }

  for concern in late {
    if concern.since <= step { turns.get_or_insert(id, []).push(concern.turn) }
  }
}

// Returns the amendments to flag on a page, in order. One that has no place of its own goes on
// every page.
pub fn Flags.among(self, ids: [Id]) -> List<Step> {
  claim every id in ids {
    every turn: Step {
      if @warns(id, turn) { result.has(turn) }
    }
  }

  var turns = copy @unplaced
  for id in ids {
    if @placed.get(id) is some(found) { turns.extend(found) }
  }

  turns.sort()
  turns.dedup()
  turns
}

// True if a set-aside amendment concerns this provision, even one whose warning is on every page.
pub fn Flags.has_concern(self, id: Id) -> Bool { @placed.has(id) }

// True if the warning of this amendment is on every page.
pub spec fn Flags.is_everywhere(self, turn: Step) -> Bool { @unplaced.has(turn) }

// True if the provision has a warning that isn't on every page.
pub fn Flags.has_concern_not_on_every_page(self, id: Id) -> Bool {
  claim result == any turn: Step { @warns(id, turn) and not @is_everywhere(turn) }

  @placed.get(id) is some(turns) and turns.any(turn => not @unplaced.has(turn))
}
