// An amendment is written with the numbers of the day it's passed, and applied to those of the day
// it takes effect. A number that changes hands between the two is *crossed*. It may have meant
// either provision, so it's ambiguous.
import ./acts { Amendment, Instruction, Target }
import ./law { Problem }
import ./numbers { Number }
import ./wording { Step }

// The crossed numbers in one amendment.
pub data Crossings {
  // By the position of the instruction.
  targets: Map<Size, Problem> = Map(),
  citations: Set<Number> = Set(),
  // A retroactive amendment may cite a provision that's still to come. For a crossed citation, this
  // has the last later step to give out or free its number, of those that the drafter knew of.
  foreseen: Map<Number, Step> = Map(),
}

// `amendments` is in the order that they apply, and `was_applied` is asked only of those before
// `at`.
pub fn find(amendments: [Amendment], at: Size, was_applied: fn(Size) -> Bool) -> Crossings {
  own = amendments[at]
  var unseen = List<read Amendment>()
  for index, other in amendments[..at] {
    if not was_in_force_at_passing(other, own) and was_applied(index) { unseen.push(other) }
  }

  var undone = List<read Amendment>()
  for other in amendments[at + 1..] {
    if is_undone_by(other, own) { undone.push(other) }
  }

  var crossings = Crossings {}
  if unseen.is_empty() and undone.is_empty() { return crossings }
  for index, instruction in own.instructions {
    for target in instruction.targets() {
      if target.quote is not none { continue }
      numbers = former_numbers(target.number, own.instructions[..index])
      crosser = crosser_of(numbers, unseen, undone) else continue
      crossings.targets[index] = :crossed(target, crosser)
    }
  }

  for cited in Set.of(own.instructions.flat_map(each => wording.citations(each.new_wording()))) {
    if crosser_of(former_numbers(cited, own.instructions), unseen, undone) is none { continue }
    crossings.citations.add(cited)
    last = amendments.find_last_where(other => is_undone_by(other, own) and moves(other, cited))
    if last is some(index) { crossings.foreseen[cited] = index + 1 }
  }

  crossings
}

// Returns each number that a provision could have had before an amendment's own `instructions`, if
// it has `number` after them. There are none if they say outright which provision has it.
fn former_numbers(number: Number, instructions: [Instruction]) -> List<Number> {
  if not instructions.any(each => is_among(number, each.new_numbers())) { return [number] }
  latest = instructions.last_where(each => assigns(each, number) or each.frees(number))
  if latest is some(instruction) and assigns(instruction, number) { return [] }

  var numbers: List<Number> = [number]
  for instruction in reverse instructions {
    match instruction {
      :renumber(pairs) => {
        outermost_first = pairs.sorted_by(pair => pair.0.number.depth())
        for level in outermost_first.chunks_by(pair => pair.0.number.depth()) {
          numbers = before_renumbering(numbers, level)
        }
      }
      :move(target, to, _) => numbers = before_renumbering(numbers, [(target, to)])
      :repeal(target) | :replace(target, _) =>
        numbers.retain(each => target.quote is not none or not instruction.frees(each))
      :insert(_, _) | :reword(_, _, _) | :retitle(_, _) => {}
    }
  }

  numbers
}

// True if it gives this very number to a provision that it writes out or names, as opposed to one
// that just goes along with its parent.
fn assigns(instruction: Instruction, number: Number) -> Bool {
  match instruction {
    :insert(passage, _) =>
      passage.head.number == number or passage.subdivisions.any(draft => draft.number == number)
    :renumber(pairs) => pairs.any(((_, to)) => to == number)
      and not (number.parent() is some(parent) and instruction.frees(parent))
    else => instruction.new_numbers().has(number)
  }
}

// A quoted target may have a twin, so its number isn't sure to be left free.
fn before_renumbering(numbers: [Number], pairs: [(Target, Number)]) -> List<Number> {
  var former = numbers.filter(number => {
    not pairs.any(((target, _)) => target.quote is none and number.is_within(target.number))
  })

  for number in numbers {
    for (target, to) in pairs {
      if number.is_within(to) { former.push_unique(number.carried(to, target.number)) }
    }
  }

  former
}

// Only a retroactive amendment undoes another, by taking effect before one that its drafter knew.
fn is_undone_by(other: Amendment, own: Amendment) -> Bool {
  other.effective > own.effective and was_in_force_at_passing(other, own)
}

fn moves(amendment: Amendment, number: Number) -> Bool {
  amendment.instructions.any(each => each.frees(number) or is_among(number, each.new_numbers()))
}

fn was_in_force_at_passing(other: Amendment, own: Amendment) -> Bool {
  other.passed <= own.passed and other.effective <= own.passed
}

fn is_among(number: Number, outer_numbers: [Number]) -> Bool {
  outer_numbers.any(outer => number.is_within(outer))
}

// Returns the number of an amendment that moves one of `numbers` from one provision to another.
fn crosser_of(numbers: [Number], unseen: [read Amendment], undone: [read Amendment]) -> Int? {
  for number in numbers {
    for other in unseen {
      if other.instructions.any(each => each.frees(number)) { return other.number }
    }

    for other in undone {
      if other.instructions.any(each => is_among(number, each.new_numbers())) {
        return other.number
      }
    }
  }

  none
}
