// What an amendment's two dates do to it. It's written for the law of the day it's passed, and
// applied to the law at its turn. Where those differ, there are four reasons to refuse an
// instruction, and so to set the amendment aside. An instruction that has several is given the
// first.
//
// 1. A target's number has changed hands (crossings.stet), and no quote settles it. A quote does
//    unless it has fitted another holder of the number (passing.stet).
// 2. A target's number is shared, and its quote has fitted another of the twins (twins.stet).
// 3. The words to replace have left one provision and turned up in another (moved_words.stet).
// 4. A number alone would reach a twin that was renumbered to it unseen (twins.stet).
//
// A citation never sets its amendment aside, but it's flagged for the first reason or the last.
import ./acts { Instruction }
import ./crossings { Between, changes_hands }
import ./law { Origin, Problem }
import ./moved_words
import ./numbers { Number }
import ./passing { Mention }
import ./steps { Step }
import ./tracing { former_numbers, numbers_behind }
import ./turns { Turn }
import ./twins

pub data Timing {
  refusals: Refusals = Refusals {},
  // The other provisions that a target named for the drafter. A quote settles a number that's
  // crossed or shared, unless it's here. An unquoted target is left out if it can only have meant
  // one of its number's holders so far.
  redirected: Map<Mention, List<Origin>> = Map(),
  // The numbers that a retroactive amendment names, and that one which it undoes gives out.
  awaited: List<Number> = [],
  // The numbers that it cites, and that have changed hands or are left to a twin.
  crossed_citations: Set<Number> = Set(),
  // A retroactive amendment may cite a provision that's still to come. For a crossed citation, this
  // has the last later step to give out or free its number, of those that the drafter knew of.
  foreseen: Map<Number, Step> = Map(),
}

// Each has the refused instructions by their positions. The reasons are kept apart, since they flag
// a set-aside amendment on different provisions.
pub data Refusals {
  by_target: Map<Size, Problem> = Map(),       // Reasons 1 and 2.
  by_moved_words: Map<Size, Problem> = Map(),  // Reason 3.
  by_unseen_twin: Map<Size, Problem> = Map(),  // Reason 4.
}

// Returns why the amendment's dates refuse the instruction at `index`, if they do.
pub fn Refusals.at(self, index: Size) -> Problem? {
  @by_target.get(index) else @by_moved_words.get(index) else @by_unseen_twin.get(index)
}

pub spec fn Refusals.has(self, index: Int) -> Bool {
  @by_target.has(index) or @by_moved_words.has(index) or @by_unseen_twin.has(index)
}

pub fn Timing.new(turn: Turn) -> Timing {
  // A target is refused just when a number that stands alone has changed hands, or a quote is found
  // to have named another provision (rule 9 in NOTES.md).
  spec instructions = turn.own().instructions
  claim every index, instruction in instructions {
    result.refusals.by_target.has(index) == any target in instruction.targets() {
      if target.quote is none {
        numbers_behind(target, instructions[..index]).any(number => changes_hands(number, turn))
      } else {
        result.redirected.has((index, target))
      }
    }
  }

  // A number that the amendment cites is crossed just when it has changed hands or is left to a
  // twin.
  spec left_to_twins = twins.cited(turn)
  claim every cited in turn.own().citations() {
    result.crossed_citations.has(cited)
      == (left_to_twins.has(cited)
        or former_numbers(cited, instructions).any(number => changes_hands(number, turn)))
  }

  claim every _, step in result.foreseen { step > turn.step() }

  between = Between.new(turn)
  if between.is_empty() { return Timing {} }
  redirected = passing.redirected(between.suspects().union(twins.quoted(turn)), turn)
  citations = crossed_citations(between, turn)
  Timing {
    refusals: Refusals {
      by_target: refusals_by_target(between, turn.own().instructions, redirected),
      by_moved_words: moved_words.refusals(turn),
      by_unseen_twin: twins.refusals(turn),
    },
    redirected,
    awaited: between.awaited_numbers(),
    crossed_citations: citations,
    foreseen: crossings.foreseen(citations, turn),
  }
}

// Returns the provisions that the drafter meant, and that the amendment would miss.
pub fn Timing.meant(self) -> List<Origin> {
  @redirected.values().flat_map(origins => origins)
    + @refusals.by_moved_words.filter_map((_, problem) => {
      :words_moved(found) = problem else return none
      found.meant
    })
}

fn refusals_by_target(
  between: Between,
  instructions: [Instruction],
  redirected: Map<Mention, List<Origin>>,
) -> Map<Size, Problem> {
  claim every index in 0..instructions.size {
    result.has(index) == any target in instructions[index].targets() {
      if target.quote is none {
        numbers_behind(target, instructions[..index]).any(number => between.crosses(number))
      } else {
        redirected.has((index, target))
      }
    }
  }

  var problems = Map<Size, Problem>()
  for index in 0..instructions.size {
    if target_refusal(between, instructions, index, redirected) is some(problem) {
      problems[index] = problem
    }
  }

  problems
}

fn target_refusal(
  between: Between,
  instructions: [Instruction],
  index: Size,
  redirected: Map<Mention, List<Origin>>,
) -> Problem? {
  require index < instructions.size
  claim (result is not none) == any target in instructions[index].targets() {
    if target.quote is none {
      numbers_behind(target, instructions[..index]).any(number => between.crosses(number))
    } else {
      redirected.has((index, target))
    }
  }

  targets = instructions[index].targets()
  for target in reverse targets {
    if target.quote is not none and not redirected.has((index, target)) { continue }
    crosser = between.crosser_of(numbers_behind(target, instructions[..index])) else continue
    return :crossed(target, crosser)
  }

  // The number never changed hands, so the quote has fitted a twin.
  :quote_shared(
    try targets.first_where(each => each.quote is not none and redirected.has((index, each)))
  )
}

fn crossed_citations(between: Between, turn: Turn) -> Set<Number> {
  claim every cited in turn.own().citations() {
    result.has(cited)
      == (twins.cited(turn).has(cited)
        or former_numbers(cited, turn.own().instructions).any(number => between.crosses(number)))
  }

  crossed = turn.own()
    .citations()
    .filter(cited => between.crosser_of(former_numbers(cited, turn.own().instructions)) is not none)
  Set.of(crossed + twins.cited(turn))
}
