// An amendment is written with the numbers of the day it's passed, and applied to those of the day
// it takes effect. A number that changes hands between the two is *crossed*. It may have meant
// either provision, so it's ambiguous.
import ./acts { Amendment, Instruction, is_undone_by }
import ./law { Law, Origin, Problem }
import ./moved_words
import ./numbers { Number }
import ./passing { Mention }
import ./tracing { former_numbers, numbers_behind }
import ./turns { Turn }
import ./twins
import ./vacancies
import ./wording { Step }

// The crossed numbers in one amendment.
pub data Crossings {
  // By the position of the instruction.
  targets: Map<Size, Problem> = Map(),
  // The same for those that would go astray even if none of their numbers is crossed.
  strays: Map<Size, Problem> = Map(),
  // The other provisions that a target named for the drafter. A quote settles a number that's
  // crossed or shared, unless it's here. An unquoted target is left out if it can only have meant
  // one of its number's holders so far.
  redirected: Map<Mention, List<Origin>> = Map(),
  // The numbers that a retroactive amendment names, and that one which it undoes gives out.
  awaited: List<Number> = [],
  citations: Set<Number> = Set(),
  // A retroactive amendment may cite a provision that's still to come. For a crossed citation, this
  // has the last later step to give out or free its number, of those that the drafter knew of.
  foreseen: Map<Number, Step> = Map(),
}

// Returns the provisions that the drafter meant, and that the amendment would miss.
pub fn Crossings.meant(self) -> List<Origin> {
  @redirected.values().flat_map(origins => origins)
    + @strays.filter_map((_, problem) => if problem is :words_moved(found) {
      found.meant
    } else {
      none
    })
}

// True if the amendment took the number away when it was applied at `step`, which left the law as
// `after`. A restatement doesn't take one that stays with its provision.
pub fn freed(amendment: Amendment, number: Number, after: Law, step: Step) -> Bool {
  amendment.instructions.any(each => {
    each.frees(number) and (each is not :restate(_, _, _) or after.handovers.free(number, step))
  })
}

// Rule 9 in NOTES.md. Either an earlier amendment that wasn't law at this one's passing freed the
// number, or the one that it was carried from, or filled it while it was vacant, or a later one
// that was law gave it out.
pub spec fn changes_hands(number: Number, turn: Turn) -> Bool {
  own = turn.own()
  if displacer_of(number, backdated_amendments(turn)) is not none { return true }
  if vacancies.filler_of(number, turn) is not none { return true }
  any index, other in turn.amendments {
    was_law = other.passed <= own.passed and other.effective <= own.passed
    if index < turn.at {
      not was_law
        and turn.set_asides[index] is none
        and freed(other, number, turn.laws[index + 1], index + 1)
    } else {
      was_law
        and other.effective > own.effective
        and any each in other.instructions { each.gives_out(number) }
    }
  }
}

pub fn find(turn: Turn) -> Crossings {
  // An instruction is crossed just when a number that stands alone has changed hands, or a quote is
  // found to have named another provision (rule 9 in NOTES.md).
  spec instructions = turn.own().instructions
  claim every index, instruction in instructions {
    result.targets.has(index) == any target in instruction.targets() {
      if target.quote is none {
        numbers_behind(target, instructions[..index]).any(number => changes_hands(number, turn))
      } else {
        result.redirected.has((index, target))
      }
    }
  }

  // So is a number that the amendment cites, if it has changed hands or is left to a twin.
  spec left_to_twins = twins.cited(turn)
  claim every cited in turn.own().citations() {
    result.citations.has(cited)
      == (left_to_twins.has(cited)
        or former_numbers(cited, instructions).any(number => changes_hands(number, turn)))
  }

  claim every _, step in result.foreseen { step > turn.step() }

  own = turn.own()
  between = Between.new(turn)
  var crossings = Crossings {}
  if between.is_empty() { return crossings }
  crossings.strays = strays(turn)
  crossings.redirected = between.redirected()
  crossings.targets = between.crossed_targets(own.instructions, crossings.redirected)
  crossings.awaited = between.awaited_numbers(own.instructions)
  crossings.citations = between.crossed_citations(own)
  for cited in copy crossings.citations {
    last = turn.amendments[turn.at + 1..].find_last_where(
      other => is_undone_by(other, own) and moves(other, cited)
    )
    if last is some(offset) { crossings.foreseen[cited] = turn.step() + offset + 1 }
  }

  crossings
}

// Returns those of the numbers that would be crossed as targets of the instruction at `index`.
pub fn among(numbers: [Number], index: Size, turn: Turn) -> List<Number> {
  between = Between.new(turn)
  earlier = turn.own().instructions[..index]
  numbers.filter(number => between.crosser_of(former_numbers(number, earlier)) is not none)
}

// The amendments that come between one's two dates. Its drafter hadn't seen the first kind take
// effect. The second kind had, but only a retroactive amendment has any of those. `backdated` has
// those that a number is traced back through.
type Between {
  turn: read Turn,
  unseen: List<Applied>,
  undone: List<read Amendment>,
  backdated: List<Applied>,
}

fn Between.is_empty(self) -> Bool {
  @unseen.is_empty() and @undone.is_empty() and @backdated.is_empty() and not @turn.has_unseen()
}

spec fn Between.crosses(self, number: Number) -> Bool {
  @unseen.any(each => each.freed(number))
    or @undone.any(other => other.instructions.any(each => each.gives_out(number)))
    or displacer_of(number, @backdated) is not none
    or vacancies.filler_of(number, @turn) is not none
}

fn Between.new(turn: Turn) -> Between {
  claim every number: Number { result.crosses(number) == changes_hands(number, turn) }

  claim identical(result.turn, turn)

  (amendments, at, own) = (turn.amendments, turn.at, turn.own())
  var unseen = List<Applied>()
  for index in turn.first_unseen..at {
    invariant every number: Number {
      unseen.any(each => each.freed(number)) == any i in 0..index {
        not turn.has_seen(i)
          and turn.was_applied(i)
          and freed(amendments[i], number, turn.laws[i + 1], i + 1)
      }
    }

    if not turn.has_seen(index) and turn.was_applied(index) {
      unseen.push(Applied.new(turn, index))
    }
  }

  var undone = List<read Amendment>()
  for index in at + 1..amendments.size {
    invariant every number: Number {
      undone.any(seen => seen.instructions.any(each => each.gives_out(number)))
        == any i in at + 1..index {
          is_undone_by(amendments[i], own)
            and amendments[i].instructions.any(each => each.gives_out(number))
        }
    }

    if is_undone_by(amendments[index], own) { undone.push(amendments[index]) }
  }

  Between { turn, unseen, undone, backdated: backdated_amendments(turn) }
}

// An earlier amendment that was applied at `step`, and the law that it left.
type Applied { amendment: read Amendment, after: read Law, step: Step, was_known: Bool }

fn Applied.new(turn: Turn, index: Size) -> Applied {
  require index < turn.at

  Applied {
    amendment: turn.amendments[index],
    after: turn.laws[index + 1],
    step: index + 1,
    was_known: turn.has_seen(index),
  }
}

fn Applied.freed(self, number: Number) -> Bool { freed(@amendment, number, @after, @step) }

// A retroactive amendment that the drafter hadn't seen can apply before some that the drafter had.
// This returns those that were applied from the first such one, up to the day of passing.
fn backdated_amendments(turn: Turn) -> List<Applied> {
  var found = List<Applied>()
  for index in turn.first_unseen..turn.at {
    if turn.amendments[index].effective > turn.own().passed { break }
    if turn.was_applied(index) and not (turn.has_seen(index) and found.is_empty()) {
      found.push(Applied.new(turn, index))
    }
  }

  found
}

// A subdivision may have been carried to `number` by its parent's renumbering. This returns the
// number of an amendment that had already, and unknown to the drafter, freed the one it came from.
fn displacer_of(number: Number, backdated: [Applied]) -> Int? {
  if backdated.is_empty() { return none }
  var numbers = Set.of([number])
  for applied in reverse backdated {
    instructions = applied.amendment.instructions
    if not applied.was_known {
      if numbers.any(each => applied.freed(each)) { return applied.amendment.number }
    } else if numbers.any(each => instructions.any(instruction => instruction.gives_out(each))) {
      numbers = Set.of(numbers.keys().flat_map(each => former_numbers(each, instructions)))
    }
  }

  none
}

// Returns the number of an amendment that moves one of `numbers` from one provision to another.
fn Between.crosser_of(self, numbers: [Number]) -> Int? {
  claim (result is not none) == numbers.any(number => @crosses(number))

  for number in numbers {
    for each in @unseen {
      if each.freed(number) { return each.amendment.number }
    }

    for other in @undone {
      if other.instructions.any(each => each.gives_out(number)) { return other.number }
    }

    if displacer_of(number, @backdated) is some(other) { return other }
    if vacancies.filler_of(number, @turn) is some(other) { return other }
  }

  none
}

fn strays(turn: Turn) -> Map<Size, Problem> {
  var problems = twins.refusals(turn)
  for index, problem in moved_words.find(turn) { problems[index] = problem }
  problems
}

fn Between.redirected(self) -> Map<Mention, List<Origin>> {
  suspects = @suspects(@turn.own().instructions).union(twins.quoted(@turn))
  passing.redirected(suspects, @turn)
}

// Returns the crossed targets that have to be tried on the drafter's law, which is slow to build.
fn Between.suspects(self, instructions: [Instruction]) -> Set<Mention> {
  var found = Set<Mention>()
  for index, instruction in instructions {
    for target in instruction.targets() {
      numbers = numbers_behind(target, instructions[..index])
      if @crosser_of(numbers) is none { continue }
      if former_numbers(target.number, instructions[..index]).is_empty() { continue }
      if target.quote is not none
          or numbers != [target.number]
          or @undone.any(other => moves(other, target.number))
          or @backdated.any(each => each.was_known and moves(each.amendment, target.number)) {
        found.add((index, target))
      }
    }
  }

  found
}

fn Between.awaited_numbers(self, instructions: [Instruction]) -> List<Number> {
  var numbers = List<Number>()
  if @undone.is_empty() { return numbers }
  for index, instruction in instructions {
    for target in instruction.targets() {
      numbers.append(former_numbers(target.number, instructions[..index]))
    }
  }

  numbers.filter(
    number => @undone.any(other => other.instructions.any(each => each.gives_out(number)))
  )
}

fn Between.crossed_citations(self, own: Amendment) -> Set<Number> {
  claim every cited in own.citations() {
    result.has(cited)
      == (twins.cited(@turn).has(cited)
        or former_numbers(cited, own.instructions).any(number => @crosses(number)))
  }

  crossed = own.citations()
    .filter(cited => @crosser_of(former_numbers(cited, own.instructions)) is not none)
  Set.of(crossed + twins.cited(@turn))
}

fn Between.crossed_targets(
  self,
  instructions: [Instruction],
  redirected: Map<Mention, List<Origin>>,
) -> Map<Size, Problem> {
  claim every index in 0..instructions.size {
    result.has(index) == any target in instructions[index].targets() {
      if target.quote is none {
        numbers_behind(target, instructions[..index]).any(number => @crosses(number))
      } else {
        redirected.has((index, target))
      }
    }
  }

  var problems = Map<Size, Problem>()
  for index in 0..instructions.size {
    if @crossed_target(instructions, index, redirected) is some(problem) {
      problems[index] = problem
    }
  }

  problems
}

fn Between.crossed_target(
  self,
  instructions: [Instruction],
  index: Size,
  redirected: Map<Mention, List<Origin>>,
) -> Problem? {
  require index < instructions.size
  claim (result is not none) == any target in instructions[index].targets() {
    if target.quote is none {
      numbers_behind(target, instructions[..index]).any(number => @crosses(number))
    } else {
      redirected.has((index, target))
    }
  }

  targets = instructions[index].targets()
  for target in reverse targets {
    if target.quote is not none and not redirected.has((index, target)) { continue }
    crosser = @crosser_of(numbers_behind(target, instructions[..index])) else continue
    return :crossed(target, crosser)
  }

  :quote_shared(
    try targets.first_where(each => each.quote is not none and redirected.has((index, each)))
  )
}

fn moves(amendment: Amendment, number: Number) -> Bool {
  amendment.instructions.any(each => each.frees(number) or each.gives_out(number))
}
