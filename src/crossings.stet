// Finds the numbers that change hands between the day an amendment is passed and the day it takes
// effect. Such a number is *crossed*, and may have meant either provision.
import ./acts { Amendment, is_undone_by }
import ./law { Law }
import ./numbers { Number }
import ./passing { Mention }
import ./steps { Step }
import ./tracing { former_numbers, numbers_behind }
import ./turns { Turn }
import ./vacancies

// True if the amendment took the number away when it was applied at `step`, which left the law as
// `after`. A restatement doesn't take one that stays with its provision.
pub fn freed(amendment: Amendment, number: Number, after: Law, step: Step) -> Bool {
  amendment.instructions.any(each => {
    each.frees(number) and (each is not :restate(_, _, _) or after.handovers.free(number, step))
  })
}

// Rule 9 in NOTES.md. Either an earlier amendment that wasn't law at this one's passing freed the
// number, or the one that it was carried from, or filled it while it was vacant, or a later one
// that was law gave it out.
pub spec fn changes_hands(number: Number, turn: Turn) -> Bool {
  own = turn.own()
  if displacer_of(number, backdated_amendments(turn)) is not none { return true }
  if vacancies.filler_of(number, turn) is not none { return true }
  any index, other in turn.amendments {
    was_law = other.passed <= own.passed and other.effective <= own.passed
    if index < turn.at {
      not was_law
        and turn.set_asides[index] is none
        and freed(other, number, turn.laws[index + 1], index + 1)
    } else {
      was_law
        and other.effective > own.effective
        and any each in other.instructions { each.gives_out(number) }
    }
  }
}

// Returns those of the numbers that would be crossed as targets of the instruction at `index`.
pub fn among(numbers: [Number], index: Size, turn: Turn) -> List<Number> {
  between = Between.new(turn)
  earlier = turn.own().instructions[..index]
  numbers.filter(number => between.crosser_of(former_numbers(number, earlier)) is not none)
}

// The amendments that come between one's two dates. Its drafter hadn't seen the first kind take
// effect. The second kind had, but only a retroactive amendment has any of those. `backdated` has
// those that a number is traced back through.
pub type Between {
  turn: read Turn,
  unseen: List<Applied>,
  undone: List<read Amendment>,
  backdated: List<Applied>,
}

pub fn Between.is_empty(self) -> Bool {
  @unseen.is_empty() and @undone.is_empty() and @backdated.is_empty() and not @turn.has_unseen()
}

pub spec fn Between.crosses(self, number: Number) -> Bool {
  @unseen.any(each => each.freed(number))
    or @undone.any(other => other.instructions.any(each => each.gives_out(number)))
    or displacer_of(number, @backdated) is not none
    or vacancies.filler_of(number, @turn) is not none
}

pub fn Between.new(turn: Turn) -> Between {
  claim every number: Number { result.crosses(number) == changes_hands(number, turn) }
  claim identical(result.turn, turn)

  (amendments, at, own) = (turn.amendments, turn.at, turn.own())
  var unseen = List<Applied>()
  for index in turn.first_unseen..at {
    invariant every number: Number {
      unseen.any(each => each.freed(number)) == any i in 0..index {
        not turn.has_seen(i)
          and turn.was_applied(i)
          and freed(amendments[i], number, turn.laws[i + 1], i + 1)
      }
    }

    if not turn.has_seen(index) and turn.was_applied(index) {
      unseen.push(Applied.new(turn, index))
    }
  }

  var undone = List<read Amendment>()
  for index in at + 1..amendments.size {
    invariant every number: Number {
      undone.any(seen => seen.instructions.any(each => each.gives_out(number)))
        == any i in at + 1..index {
          is_undone_by(amendments[i], own)
            and amendments[i].instructions.any(each => each.gives_out(number))
        }
    }

    if is_undone_by(amendments[index], own) { undone.push(amendments[index]) }
  }

  Between { turn, unseen, undone, backdated: backdated_amendments(turn) }
}

// An earlier amendment that was applied at `step`, and the law that it left.
type Applied { amendment: read Amendment, after: read Law, step: Step, was_known: Bool }

fn Applied.new(turn: Turn, index: Size) -> Applied {
  require index < turn.at

  Applied {
    amendment: turn.amendments[index],
    after: turn.laws[index + 1],
    step: index + 1,
    was_known: turn.has_seen(index),
  }
}

fn Applied.freed(self, number: Number) -> Bool { freed(@amendment, number, @after, @step) }

// A retroactive amendment that the drafter hadn't seen can apply before some that the drafter had.
// This returns those that were applied from the first such one, up to the day of passing.
fn backdated_amendments(turn: Turn) -> List<Applied> {
  var found = List<Applied>()
  for index in turn.first_unseen..turn.at {
    if turn.amendments[index].effective > turn.own().passed { break }
    if turn.was_applied(index) and not (turn.has_seen(index) and found.is_empty()) {
      found.push(Applied.new(turn, index))
    }
  }

  found
}

// A subdivision may have been carried to `number` by its parent's renumbering. This returns the
// number of an amendment that had already, and unknown to the drafter, freed the one it came from.
fn displacer_of(number: Number, backdated: [Applied]) -> Int? {
  if backdated.is_empty() { return none }
  var numbers = Set.of([number])
  for applied in reverse backdated {
    instructions = applied.amendment.instructions
    if not applied.was_known {
      if numbers.any(each => applied.freed(each)) { return applied.amendment.number }
    } else if numbers.any(each => instructions.any(instruction => instruction.gives_out(each))) {
      numbers = Set.of(numbers.keys().flat_map(each => former_numbers(each, instructions)))
    }
  }

  none
}

// Returns the number of an amendment that moves one of `numbers` from one provision to another.
pub fn Between.crosser_of(self, numbers: [Number]) -> Int? {
  claim (result is not none) == numbers.any(number => @crosses(number))

  for number in numbers {
    for each in @unseen {
      if each.freed(number) { return each.amendment.number }
    }

    for other in @undone {
      if other.instructions.any(each => each.gives_out(number)) { return other.number }
    }

    if displacer_of(number, @backdated) is some(other) { return other }
    if vacancies.filler_of(number, @turn) is some(other) { return other }
  }

  none
}

// Returns the crossed targets that have to be tried on the drafter's law, which is slow to build.
pub fn Between.suspects(self) -> Set<Mention> {
  instructions = @turn.own().instructions
  var found = Set<Mention>()
  for index, instruction in instructions {
    for target in instruction.targets() {
      numbers = numbers_behind(target, instructions[..index])
      if @crosser_of(numbers) is none { continue }
      if former_numbers(target.number, instructions[..index]).is_empty() { continue }
      if target.quote is not none
          or numbers != [target.number]
          or @undone.any(other => moves(other, target.number))
          or @backdated.any(each => each.was_known and moves(each.amendment, target.number)) {
        found.add((index, target))
      }
    }
  }

  found
}

// Returns the numbers that the amendment names, and that one which it undoes gives out.
pub fn Between.awaited_numbers(self) -> List<Number> {
  instructions = @turn.own().instructions
  var numbers = List<Number>()
  if @undone.is_empty() { return numbers }
  for index, instruction in instructions {
    for target in instruction.targets() {
      numbers.append(former_numbers(target.number, instructions[..index]))
    }
  }

  numbers.filter(
    number => @undone.any(other => other.instructions.any(each => each.gives_out(number)))
  )
}

// Returns, for each number, the last step to give it out or free it, of those that the amendment
// undoes.
pub fn foreseen(numbers: Set<Number>, turn: Turn) -> Map<Number, Step> {
  claim every _, step in result { step > turn.step() }

  var steps = Map<Number, Step>()
  for number in numbers {
    last = turn.amendments[turn.at + 1..].find_last_where(
      other => is_undone_by(other, turn.own()) and moves(other, number)
    )
    if last is some(offset) { steps[number] = turn.step() + offset + 1 }
  }

  steps
}

fn moves(amendment: Amendment, number: Number) -> Bool {
  amendment.instructions.any(each => each.frees(number) or each.gives_out(number))
}
