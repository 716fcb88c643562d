// Lemmas that carry what an amendment concerns forward to a later step.
part of flags

proof fn late_targets_are_noted(timeline: Timeline, turn: Step, step: Step) {
  require 1 <= turn <= step <= timeline.amendments.size
  claim every id: Id {
    if is_late_target(timeline, id, turn, step) {
      concerns.is_late_concern(timeline.late_concerns, id, turn, step)
    }
  }

  if timeline.set_asides[turn - 1] is none { return }
  prove every id: Id {
    every number: Number {
      every later in turn..=step {
        if concerns.misses(timeline.amendments[turn - 1], number, timeline.laws[turn - 1])
            and not timeline.laws[turn - 1].gives(id, number)
            and timeline.laws[later].gives(id, number) {
          concerns.is_late_concern(timeline.late_concerns, id, turn, step)
        }
      }
    }
  } by {
    arrival_is_noted(timeline, turn, later, step, id, number)
  }
}

proof fn arrival_is_noted(
  timeline: Timeline,
  turn: Step,
  later: Step,
  step: Step,
  id: Id,
  number: Number,
) {
  require 1 <= turn <= later <= step <= timeline.amendments.size
  require timeline.set_asides[turn - 1] is not none
  require concerns.misses(timeline.amendments[turn - 1], number, timeline.laws[turn - 1])
  require not timeline.laws[turn - 1].gives(id, number)
  require timeline.laws[later].gives(id, number)
  claim concerns.is_late_concern(timeline.late_concerns, id, turn, step)

  last = timeline.amendments.size
  history_is_true(timeline, later, last, id, number)
  history_is_true(timeline, turn, last, id, number)
  prove not timeline.laws[turn].gives(id, number)

  // A provision can only have come by the number through a mark in its history.
  prove every each in timeline.laws[last].provisions {
    if each.number_at(later) == number and each.number_at(turn) != number {
      any mark in each.history { mark.number == number and turn < mark.step <= step }
    }
  }

  prove concerns.gets_number(timeline.laws[last], id, number, turn, step)
}

proof fn concerned_are_standing(timeline: Timeline, turn: Step, step: Step) {
  require 1 <= turn <= step <= timeline.amendments.size
  claim if timeline.set_asides[turn - 1] is some(found) and not found.concerns.is_empty() {
    any each in timeline.laws[step].provisions { found.concerns.has(each.id) }
  }

  sizes_grow(timeline, step)
  if timeline.set_asides[turn - 1] is some(found) and not found.concerns.is_empty() {
    id = found.concerns.keys()[0]
    prove found.concerns.has(id)
  }
}
