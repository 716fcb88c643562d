// Lemmas that connect the register with the law at each step.
part of references

proof fn others_never_held(provisions: [Frozen<Provision>], number: Number, step: Step) {
  claim holders_at(ever_numbered(provisions, number), number, step)
    == holders_at(provisions, number, step)

  if provisions.last() is some(last) {
    others_never_held(provisions[..provisions.size - 1], number, step)
  }
}

proof fn history_ends_now(law: Law, step: Step) {
  require law.is_as_of(step)
  claim every number: Number {
    holders_at(law.provisions, number, step) == law.holders(number)
  }

  prove every number: Number {
    every each in law.provisions { (each.number_at(step) == number) == each.holds(number) }
  }
}

proof fn holders_had_arrived(law: Law, now: Step, number: Number, step: Step) {
  require law.is_as_of(now)
  claim every id in holders_at(law.provisions, number, step) {
    any each in law.provisions {
      each.id == id and each.arrival(number) is some(mark) and mark.step <= step
    }
  }
}

proof fn holders_are_tallied(provisions: [Frozen<Provision>], number: Number, step: Step, id: Id) {
  claim holders_at(provisions, number, step).count_of(id) == tally(provisions, id, number, step)

  if not provisions.is_empty() {
    holders_are_tallied(provisions[..provisions.size - 1], number, step, id)
  }
}

// The histories at `step` give the very provisions that had the number at `past`.
proof fn same_holders(timeline: Timeline, past: Step, step: Step, number: Number) {
  require step <= timeline.amendments.size
  claim if past <= step {
    is_permutation(
      holders_at(timeline.laws[step].provisions, number, past),
      timeline.laws[past].holders(number),
    )
  }

  if past > step { return }
  (then, now) = (timeline.laws[past], timeline.laws[step])
  history_ends_now(then, past)
  prove every id: Id {
    holders_at(now.provisions, number, past).count_of(id) == then.holders(number).count_of(id)
  } by {
    holders_are_tallied(then.provisions, number, past, id)
    prove every later in past..=step {
      tally(timeline.laws[later].provisions, id, number, past)
        == tally(then.provisions, id, number, past)
    }
  }
}
