// An amendment's earlier instructions may have renumbered what a later one names or cites. This
// traces such a number back to those that the provision could have had before the amendment.
import ./acts { Instruction, Target }
import ./numbers { Number }

// Returns each number that a provision could have had before an amendment's own `instructions`, if
// it has `number` after them. There are none if they say outright which provision has it.
pub fn former_numbers(number: Number, instructions: [Instruction]) -> List<Number> {
  claim if not instructions.any(each => each.gives_out(number)) { result == [number] }

  if not instructions.any(each => each.gives_out(number)) { return [number] }
  latest = instructions.find_last_where(each => assigns(each, number) or each.frees(number))
  if latest is some(at) and assigns(instructions[at], number) { return [] }
  traced_back(number, instructions)
}

// The same for a target. Its quote may be of a twin of the provision that they gave its number to.
pub fn numbers_behind(target: Target, instructions: [Instruction]) -> List<Number> {
  numbers = former_numbers(target.number, instructions)
  if numbers.is_empty() and target.quote is not none {
    traced_back(target.number, instructions)
  } else {
    numbers
  }
}

fn traced_back(number: Number, instructions: [Instruction]) -> List<Number> {
  var numbers: List<Number> = [number]
  for instruction in reverse instructions {
    if not numbers.any(each => instruction.gives_out(each) or instruction.frees(each)) { continue }
    match instruction {
      :renumber(pairs) => {
        outermost_first = pairs.sorted_by(pair => pair.0.number.depth())
        for level in outermost_first.chunks_by(pair => pair.0.number.depth()) {
          numbers = before_renumbering(numbers, level)
        }
      }
      :move(target, to, _) => numbers = before_renumbering(numbers, [(target, to)])
      :repeal(target) | :replace(target, _) | :restate(target, _, _) =>
        numbers.retain(each => target.quote is not none or not instruction.frees(each))
      :insert(_, _) | :reword(_, _, _) | :retitle(_, _) => {}
    }
  }

  numbers
}

// True if it gives this very number to a provision that it writes out or names, as opposed to one
// that just goes along with its parent.
fn assigns(instruction: Instruction, number: Number) -> Bool {
  match instruction {
    :insert(passage, _) =>
      passage.head.number == number or passage.subdivisions.any(draft => draft.number == number)
    :renumber(pairs) => pairs.any(((target, to)) => to == number and to != target.number)
      and not (number.parent() is some(parent) and instruction.frees(parent))
    :replace(_, passage) | :restate(_, passage, _) =>
      passage.subdivisions.any(draft => draft.number == number)
    :move(target, to, _) => to == number and to != target.number
    :reword(_, _, _) | :retitle(_, _) | :repeal(_) => false
  }
}

// A quoted target may have a twin, so its number isn't sure to be left free.
fn before_renumbering(numbers: [Number], pairs: [(Target, Number)]) -> List<Number> {
  var former = numbers.filter(number => {
    not pairs.any(((target, _)) => target.quote is none and number.is_within(target.number))
  })

  for number in numbers {
    for (target, to) in pairs {
      if number.is_within(to) { former.push_unique(number.carried(to, target.number)) }
    }
  }

  former
}
