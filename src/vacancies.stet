// A number that named nothing for an amendment's drafter changes hands if an amendment that they
// hadn't seen gives it out. The first provision ever to be inserted with it is the one exception,
// since an amendment may be written for a provision that's still to come.
import ./law { Law, Problem }
import ./numbers { Number }
import ./provisions { Mark, Provision }
import ./turns { Turn }

// Returns the number of an unseen amendment that filled this vacant number, or one above it.
pub fn filler_of(number: Number, turn: Turn) -> Int? {
  claim if not turn.has_unseen() { result is none }

  if not turn.may_be_given_out_unseen(number) { return none }
  var filler: Int? = none
  for provision in turn.law().provisions {
    if not provision.holds(number) { continue }

    // It wasn't vacant if the drafter knew of any holder.
    mark = try turn.unseen_arrival(provision)
    if not is_first_insertion(provision, mark, turn.law()) { filler = turn.maker_of(mark).number }
  }

  filler else filler_of(try number.parent(), turn)
}

// A number that gains a twin was never vacant, but the amendment may itself take it from the holder
// that its drafter knew. This returns each instruction, by its position, whose number alone then
// reaches a provision that was renumbered to it unseen.
pub fn left_to_twins(turn: Turn) -> Map<Size, Problem> {
  var trial = turn.trial(), problems = Map<Size, Problem>()
  for index, instruction in turn.own().instructions {
    for target in instruction.targets().filter(each => each.quote is none) {
      if not turn.may_be_given_out_unseen(target.number) { continue }
      trial.run_unpaired(index)
      if renumberer_of(target.number, trial.law(), turn) is some(other) {
        problems[index] = :crossed(target, other)
      }
    }
  }

  problems
}

// The same for the numbers that it cites, as it leaves them.
pub fn cited_twins(turn: Turn) -> List<Number> {
  claim if not turn.has_unseen() { result.is_empty() }

  cited = turn.own().citations().filter(number => turn.may_be_given_out_unseen(number))
  if cited.is_empty() { return cited }
  var trial = turn.trial()
  trial.run_unpaired(turn.own().instructions.size)
  cited.filter(number => renumberer_of(number, trial.law(), turn) is not none)
}

// Returns the number of an unseen amendment that renumbered the number's one holder in `law` to it.
fn renumberer_of(number: Number, law: Law, turn: Turn) -> Int? {
  [at] = law.positions_of(number) else return none
  mark = try turn.unseen_arrival(law.provisions[at])
  if mark.change is :renumbered(_) and mark.number == number {
    turn.maker_of(mark).number
  } else {
    none
  }
}

fn is_first_insertion(provision: Provision, mark: Mark, law: Law) -> Bool {
  mark.change is :inserted and not law.provisions.any(other => {
    other.id != provision.id and other.arrival(mark.number) is some(used) and used.step <= mark.step
  })
}
