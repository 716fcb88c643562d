// Two provisions in force with one number are *twins*. A number that only gains a twin between an
// amendment's dates hasn't changed hands, but the amendment can still reach the wrong one:
// - Its quote may fit one twin at its turn, and have fitted the other in between.
// - It may itself take the number from the twin that its drafter knew, and then name or cite the
//   one that was renumbered to it unseen.
import ./law { Law, Problem }
import ./numbers { Number }
import ./passing { Mention }
import ./turns { Turn }

// Returns the quoted targets whose number is shared, at the amendment's turn or as its earlier
// instructions leave it, if anything between its dates could have changed which twin they fit.
pub fn quoted(turn: Turn) -> Set<Mention> {
  instructions = turn.own().instructions
  has_quotes = instructions.any(each => each.targets().any(target => target.quote is not none))
  if not has_quotes or not passing.may_have_changed(turn) { return Set() }

  var trial = turn.trial(), found = Set<Mention>()
  for index, instruction in instructions {
    for target in instruction.targets().filter(each => each.quote is not none) {
      trial.run_unpaired(index)
      if is_shared(target.number, trial.law()) or is_shared(target.number, turn.law()) {
        found.add((index, target))
      }
    }
  }

  found
}

fn is_shared(number: Number, law: Law) -> Bool { law.positions_of(number).size > 1 }

// Refuses each instruction, by its position, whose number alone reaches a provision that was
// renumbered to it unseen.
pub fn refusals(turn: Turn) -> Map<Size, Problem> {
  var trial = turn.trial(), problems = Map<Size, Problem>()
  for index, instruction in turn.own().instructions {
    for target in instruction.targets().filter(each => each.quote is none) {
      if not turn.may_be_given_out_unseen(target.number) { continue }
      trial.run_unpaired(index)
      if renumberer_of(target.number, trial.law(), turn) is some(other) {
        problems[index] = :crossed(target, other)
      }
    }
  }

  problems
}

// Returns the numbers that the amendment cites, and leaves with just such a provision.
pub fn cited(turn: Turn) -> List<Number> {
  claim if not turn.has_unseen() { result.is_empty() }

  numbers = turn.own().citations().filter(number => turn.may_be_given_out_unseen(number))
  if numbers.is_empty() { return numbers }
  var trial = turn.trial()
  trial.run_unpaired(turn.own().instructions.size)
  numbers.filter(number => renumberer_of(number, trial.law(), turn) is not none)
}

// Returns the number of an unseen amendment that renumbered the number's one holder in `law` to it.
fn renumberer_of(number: Number, law: Law, turn: Turn) -> Int? {
  [at] = law.positions_of(number) else return none
  mark = try turn.unseen_arrival(law.provisions[at])
  if mark.change is :renumbered(_) and mark.number == number {
    turn.maker_of(mark).number
  } else {
    none
  }
}
