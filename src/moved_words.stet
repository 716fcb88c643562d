// A delayed amendment's words to replace may have left the provision that had them on the day of
// passing, and turned up in another under the same target. Either may have been meant.
import ./acts { Phrase, Target }
import ./law { Law, MovedWords, Problem }
import ./passing
import ./provisions { Provision }
import ./turns { Turn }
import ./wording { Step }

// Returns each instruction whose words have moved, by its position.
pub fn find(turn: Turn) -> Map<Size, Problem> {
  own = turn.own()
  var problems = Map<Size, Problem>()
  if own.effective <= own.passed { return problems }
  last = own.instructions.find_last_where(each => each is :reword(_, _, _)) else return problems
  var seen = passing.drafters_sections(turn) else return problems
  var law = copy turn.law()
  for index, instruction in own.instructions[..last + 1] {
    if instruction is :reword(target, words, _)
        and moved(target, words, seen, law, turn.at) is some(found) {
      problems[index] = :words_moved(found)
    }

    seen.apply(instruction.before_its_turn(), turn.step()) catch _ {}
    law.apply(instruction.before_its_turn(), turn.step()) catch _ {}
  }

  problems
}

// The target is looked for in `law`, since its quote may be of how it would come to stand. The
// warning has the numbers of step `before`, since none that the amendment gives out will be used.
fn moved(target: Target, words: Phrase, seen: Law, law: Law, before: Step) -> MovedWords? {
  start = try law.provisions.find_where(each => each.answers_to(target))
  [holder] = holders(words, law, start) else return none
  earlier = holders(words, seen, try seen.position_by(law.origin_of(law.provisions[start])))
  first = try earlier.first()
  if earlier.map(each => seen.origin_of(each)).has(law.origin_of(holder)) { return none }
  MovedWords {
    words: wording.plain_text(words),
    meant: seen.origin_of(first),
    from: first.number_at(before) else first.number,
    to: holder.number_at(before) else holder.number,
  }
}

// Returns those that have the words, of the provision at `start` and its subdivisions.
fn holders(words: Phrase, law: Law, start: Size) -> List<Frozen<Provision>> {
  law.provisions[start..law.end_of(start)].filter(
    each => not wording.occurrences(each.wording, words).is_empty()
  )
}
