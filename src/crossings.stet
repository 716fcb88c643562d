// An amendment is written with the numbers of the day it's passed, and applied to those of the day
// it takes effect. A number that changes hands between the two is *crossed*. It may have meant
// either provision, so it's ambiguous.
import ./acts { Amendment }
import ./law { Problem }
import ./numbers { Number }
import ./wording

// The crossed numbers in one amendment. `targets` goes by the position of the instruction.
pub data Crossings { targets: Map<Size, Problem>, citations: Set<Number> }

// `amendments` is in the order that they apply, and `was_applied` is asked only of those before
// `at`.
pub fn find(amendments: [Amendment], at: Size, was_applied: fn(Size) -> Bool) -> Crossings {
  own = amendments[at]
  var unseen = List<read Amendment>()
  for index, other in amendments[..at] {
    if not was_in_force_at_passing(other, own) and was_applied(index) { unseen.push(other) }
  }

  // Only a retroactive amendment has any of these.
  var undone = List<read Amendment>()
  for other in amendments[at + 1..] {
    if other.effective > own.effective and was_in_force_at_passing(other, own) {
      undone.push(other)
    }
  }

  // There's no doubt about a number that the amendment itself has given out.
  var crossings = Crossings { targets: Map(), citations: Set() }, own_numbers = List<Number>()
  for index, instruction in own.instructions {
    for target in instruction.targets() {
      if target.quote is not none or is_among(target.number, own_numbers) { continue }
      crosser = crosser_of(target.number, unseen, undone) else continue
      crossings.targets[index] = :crossed(target, crosser)
    }

    own_numbers.append(instruction.new_numbers())
  }

  for cited in own.instructions.flat_map(each => wording.citations(each.new_wording())) {
    if is_among(cited, own_numbers) { continue }
    if crosser_of(cited, unseen, undone) is not none { crossings.citations.add(cited) }
  }

  crossings
}

fn was_in_force_at_passing(other: Amendment, own: Amendment) -> Bool {
  other.passed <= own.passed and other.effective <= own.passed
}

fn is_among(number: Number, outer_numbers: [Number]) -> Bool {
  outer_numbers.any(outer => number.is_within(outer))
}

// Returns the number of an amendment that moves `number` from one provision to another.
fn crosser_of(number: Number, unseen: [read Amendment], undone: [read Amendment]) -> Int? {
  for other in unseen {
    if other.instructions.any(each => each.frees(number)) { return other.number }
  }

  for other in undone {
    if other.instructions.any(each => is_among(number, each.new_numbers())) { return other.number }
  }

  none
}
