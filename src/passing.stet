// Tries an amendment on the law that its drafter saw, to find what its targets stood for.
import ./acts { Amendment, Target, is_undone_by, was_in_force_at_passing }
import ./concerns { SetAside }
import ./law { Law }
import ./provisions { Mark, Provision }
import ./wording { Step }

// A provision's id depends on what was inserted before it, so it may differ in the law that a
// drafter saw. This doesn't. `rank` tells apart those that one act inserted with the same number.
data Origin { mark: Mark, rank: Size }

fn origin(provision: Provision, law: Law) -> Origin {
  mark = provision.history[0]
  rank =
    law.provisions.count(each => each.id.value < provision.id.value and each.history[0] == mark)
  Origin { mark, rank }
}

fn named(law: Law, target: Target) -> List<Origin> {
  law.provisions.filter(each => each.answers_to(target)).map(each => origin(each, law))
}

// Returns the targets that named another provision for the drafter than they do at the amendment's
// turn, each with the position of its instruction.
//
// It looks at the amendment that comes after those in `set_asides`. `laws` has each step so far.
pub fn redirected(
  amendments: [Amendment],
  laws: [Law],
  set_asides: [SetAside?],
) -> Set<(Size, Target)> {
  at = set_asides.size
  var found = Set<(Size, Target)>()
  for law in take drafters_laws(amendments, laws, set_asides) {
    var seen = law, actual = copy laws[at]
    for index, instruction in amendments[at].instructions {
      for target in instruction.targets() {
        now = named(actual, target)
        if named(seen, target).any(meant => not now.has(meant)) { found.add((index, target)) }
      }

      // Whether the amendment is set aside is decided at its turn.
      seen.apply(instruction, at + 1) catch _ {}
      actual.apply(instruction, at + 1) catch _ {}
    }
  }

  found
}

// Returns the law on the day of passing, with just the amendments that the drafter knew of. If this
// one is retroactive, the drafter may have gone by its effective date, so that day's is there too.
fn drafters_laws(amendments: [Amendment], laws: [Law], set_asides: [SetAside?]) -> List<Law> {
  at = set_asides.size
  own = amendments[at]
  shared = amendments[..at].find_where(other => not was_in_force_at_passing(other, own)) else at
  var at_turn = copy laws[shared]
  for index in shared..at {
    if was_in_force_at_passing(amendments[index], own) and set_asides[index] is none {
      amend(edit at_turn, amendments[index], index + 1)
    }
  }

  if own.passed <= own.effective { return [at_turn] }
  var at_passing = copy at_turn
  for index, other in amendments {
    if is_undone_by(other, own) { amend(edit at_passing, other, index + 1) }
  }

  [at_turn, at_passing]
}

// It changes nothing if an instruction is refused.
fn amend(edit law: Law, amendment: Amendment, step: Step) {
  var after = copy law
  for instruction in amendment.instructions {
    after.apply(instruction, step) catch _ { return }
  }

  law = after
}
