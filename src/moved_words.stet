// A delayed amendment's words to replace may have left the provision that had them on the day of
// passing, and turned up in another under the same target. Either may have been meant.
import ./acts { Phrase, Target }
import ./law { Law, MovedWords, Problem }
import ./matching
import ./passing
import ./provisions { Provision }
import ./steps { Step }
import ./trials { Trial }
import ./turns { Turn }
import ./wording

// Refuses each instruction whose words have moved, by its position.
pub fn refusals(turn: Turn) -> Map<Size, Problem> {
  own = turn.own()
  var problems = Map<Size, Problem>()
  if own.effective <= own.passed { return problems }
  if not own.instructions.any(each => each is :reword(_, _, _)) { return problems }
  drafters_law = passing.drafters_sections(turn) else return problems
  var seen = Trial.new(own, drafters_law, turn.step()), actual = turn.trial()
  for index, instruction in own.instructions {
    :reword(target, words, _) = instruction else continue
    seen.run_unpaired(index)
    actual.run_unpaired(index)
    if moved(target, words, seen.law(), actual.law(), turn.at) is some(found) {
      problems[index] = :words_moved(found)
    }
  }

  problems
}

// The target is looked for in `law`, since its quote may be of how it would come to stand. The
// warning has the numbers of step `before`, since none that the amendment gives out will be used.
fn moved(target: Target, words: Phrase, seen: Law, law: Law, before: Step) -> MovedWords? {
  start = try law.provisions.find_where(each => each.answers_to(target))
  [holder] = holders(words, law, start) else return none
  earlier = holders(words, seen, try seen.position_by(law.origin_of(law.provisions[start])))
  first = try earlier.first()
  if earlier.map(each => seen.origin_of(each)).has(law.origin_of(holder)) { return none }
  MovedWords {
    words: wording.plain_text(words),
    meant: seen.origin_of(first),
    from: first.number_at(before) else first.number,
    to: holder.number_at(before) else holder.number,
  }
}

// Returns those that have the words, of the provision at `start` and its subdivisions.
fn holders(words: Phrase, law: Law, start: Size) -> List<Frozen<Provision>> {
  law.provisions[start..law.end_of(start)].filter(
    each => not matching.occurrences(each.wording, words).is_empty()
  )
}
