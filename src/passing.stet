// Tries an amendment on the law that its drafter saw, to find what its targets stood for.
import ./acts { Amendment, Target, is_undone_by, was_in_force_at_passing }
import ./concerns { SetAside }
import ./law { Law, Origin }
import ./wording { Step }

// A target, and the position of its instruction in an amendment.
pub type Mention = (Size, Target)

// Returns those of `suspects` that named other provisions for the drafter than they do at the
// amendment's turn, each with those provisions.
//
// It looks at the amendment that comes after those in `set_asides`. `laws` has each step so far.
pub fn redirected(
  suspects: Set<Mention>,
  amendments: [Amendment],
  laws: [Law],
  set_asides: [SetAside?],
) -> Map<Mention, List<Origin>> {
  at = set_asides.size
  own = amendments[at]
  var found = Map<Mention, List<Origin>>()
  if suspects.is_empty() { return found }
  now = named_by(own, suspects, laws[at], at + 1)
  for_each_drafters_law(amendments, laws, set_asides, law => {
    for mention, origins in named_by(own, suspects, law, at + 1) {
      for meant in origins {
        if not (now.get(mention) else []).has(meant) {
          found.get_or_insert(mention, []).push_unique(meant)
        }
      }
    }
  })

  found
}

// It carries on past an instruction that's refused, since that's judged at the amendment's turn.
fn named_by(
  amendment: Amendment,
  suspects: Set<Mention>,
  before: Law,
  step: Step,
) -> Map<Mention, List<Origin>> {
  var law = copy before, named = Map<Mention, List<Origin>>()
  for index, instruction in amendment.instructions {
    for target in instruction.targets().filter(each => suspects.has((index, each))) {
      named[(index, target)] =
        law.provisions.filter(each => each.answers_to(target)).map(each => law.origin_of(each))
    }

    law.apply(instruction, step) catch _ {}
  }

  named
}

// Visits the law with just the amendments that the drafter knew of. A retroactive drafter knew
// every version from the effective date to the day of passing, and may have gone by any of them.
fn for_each_drafters_law(
  amendments: [Amendment],
  laws: [Law],
  set_asides: [SetAside?],
  visit: fn(Law),
) {
  at = set_asides.size
  own = amendments[at]
  shared = amendments[..at].find_where(other => not was_in_force_at_passing(other, own)) else at
  var law = copy laws[shared]
  for index in shared..at {
    if was_in_force_at_passing(amendments[index], own) and set_asides[index] is none {
      amend(edit law, amendments[index], index + 1)
    }
  }

  visit(law)
  for index, other in amendments {
    if not is_undone_by(other, own) { continue }
    amend(edit law, other, index + 1)
    visit(law)
  }
}

// It changes nothing if an instruction is refused.
fn amend(edit law: Law, amendment: Amendment, step: Step) {
  var after = copy law
  for instruction in amendment.instructions {
    after.apply(instruction, step) catch _ { return }
  }

  law = after
}
