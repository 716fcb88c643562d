// Lemmas that connect the register with the law at each step.
part of references

proof fn others_never_held(provisions: [Frozen<Provision>], number: Number, step: Step) {
  claim holders_at(ever_numbered(provisions, number), number, step)
    == holders_at(provisions, number, step)

  if provisions.last() is some(last) {
    prove if last.number_at(step) == number { last.has_had(number) }
    others_never_held(provisions[..provisions.size - 1], number, step)
  }
}

proof fn history_ends_now(law: Law, step: Step) {
  require law.is_as_of(step)
  claim every number: Number {
    holders_at(law.provisions, number, step) == law.holders(number)
  }

  prove every number: Number {
    every each in law.provisions { (each.number_at(step) == number) == each.holds(number) }
  }
}
