// A number that named nothing for an amendment's drafter changes hands if an amendment that they
// hadn't seen gives it out. The first provision ever to be inserted with it is the one exception,
// since an amendment may be written for a provision that's still to come.
import ./law { Law }
import ./numbers { Number }
import ./provisions { Mark, Provision }
import ./turns { Turn }

// Returns the number of an unseen amendment that filled this vacant number, or one above it.
pub fn filler_of(number: Number, turn: Turn) -> Int? {
  claim if not turn.has_unseen() { result is none }

  if not turn.may_be_given_out_unseen(number) { return none }
  var filler: Int? = none
  for provision in turn.law().provisions {
    if not provision.holds(number) { continue }

    // It wasn't vacant if the drafter knew of any holder.
    mark = try turn.unseen_arrival(provision)
    if not is_first_insertion(provision, mark, turn.law()) { filler = turn.maker_of(mark).number }
  }

  filler else filler_of(try number.parent(), turn)
}

fn is_first_insertion(provision: Provision, mark: Mark, law: Law) -> Bool {
  mark.change is :inserted and not law.provisions.any(other => {
    other.id != provision.id and other.arrival(mark.number) is some(used) and used.step <= mark.step
  })
}
