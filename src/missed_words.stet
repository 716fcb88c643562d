// If a set-aside amendment's target lacked the words to replace, it may have been meant for a
// provision that has them, and that comes by the target's number later.
import ./acts { Amendment, Phrase }
import ./ambiguities { Ambiguities }
import ./concerns { LateConcern, SetAside }
import ./law { Law }
import ./numbers { Number }
import ./provisions { Id }
import ./turns { Turn }
import ./wording { Step }

// The amendment that was set aside at `turn` didn't find `words` under `number`.
data Miss { turn: Step, number: Number, words: Phrase }

// Returns each provision that had the missing words when it got the number.
//
// `laws` has one for each step, and `set_asides` one for each amendment.
pub fn late_targets(
  amendments: [Amendment],
  laws: [Law],
  set_asides: [SetAside?],
) -> List<(Id, LateConcern)> {
  var misses = List<Miss>(), found = List<(Id, LateConcern)>()
  for index, amendment in amendments {
    step = index + 1
    if set_asides[index] is not none {
      misses.append(misses_of(amendment, laws[index], step))
      continue
    }

    given_out =
      misses.filter(miss => amendment.instructions.any(each => each.gives_out(miss.number)))
    if not given_out.is_empty() {
      ambiguities = Ambiguities.new(Turn.new(index, amendments, laws, set_asides))
      found.append(arrivals(given_out, amendment, ambiguities, laws[index], step))
    }
  }

  found
}

// It carries on past an instruction that's refused, so that one fault can't hide another.
fn misses_of(amendment: Amendment, before: Law, turn: Step) -> List<Miss> {
  last = amendment.instructions.find_last_where(each => each is :reword(_, _, _)) else return []
  var law = copy before, misses = List<Miss>()
  for instruction in amendment.instructions[..last + 1] {
    law.apply(instruction, turn) catch problem {
      if problem is :words_missing(_, _) and instruction is :reword(target, words, _) {
        misses.push(Miss { turn, number: target.number, words })
      }
    }
  }

  misses
}

// The words count if they're there just after the instruction that gives the number, or as the
// whole amendment leaves the provision, which is how a clerk first sees it.
fn arrivals(
  misses: [Miss],
  amendment: Amendment,
  ambiguities: Ambiguities,
  before: Law,
  step: Step,
) -> List<(Id, LateConcern)> {
  var law = copy before, arrived = Set<(Id, Number)>(), found = List<(Id, LateConcern)>()
  for index, instruction in amendment.instructions {
    due = misses.filter(miss => instruction.gives_out(miss.number))
    held = holders(due, law)
    law.apply(instruction, step, ambiguities.at(index)) catch _ {
      panic("the amendment was applied")
    }

    newcomers = holders(due, law).difference(held)
    found.append(with_words(newcomers, due, law, step))
    arrived.add_all(newcomers)
  }

  found + with_words(arrived, misses, law, step)
}

fn holders(misses: [Miss], law: Law) -> Set<(Id, Number)> {
  Set.of(
    misses.flat_map(
      miss => law.positions_of(miss.number).map(at => (law.provisions[at].id, miss.number))
    )
  )
}

// Returns those of `newcomers` that have the words, in their own wording or their subdivisions'.
fn with_words(
  newcomers: Set<(Id, Number)>,
  misses: [Miss],
  law: Law,
  step: Step,
) -> List<(Id, LateConcern)> {
  var found = List<(Id, LateConcern)>()
  for miss in misses {
    for at in law.positions_of(miss.number) {
      family = law.provisions[at..law.end_of(at)]
      if newcomers.has((family[0].id, miss.number))
          and family.any(each => not wording.occurrences(each.wording, miss.words).is_empty()) {
        found.push((family[0].id, LateConcern { turn: miss.turn, since: step }))
      }
    }
  }

  found
}
