// If a set-aside amendment's target lacked the words to replace, it may have been meant for a
// provision that has them, and that comes by the target's number later.
import ./acts { Amendment, Phrase }
import ./ambiguities { Ambiguities }
import ./concerns { LateConcern, SetAside }
import ./law { Law, Problem }
import ./matching
import ./numbers { Number }
import ./provisions { Id }
import ./steps { Step }
import ./turns { Turn }

// The amendment that was set aside at `turn` didn't find `words` under `number`.
pub data Miss { turn: Step, number: Number, words: Phrase }

// `refusals` has why the law refused each instruction, by its position.
pub fn misses_of(amendment: Amendment, refusals: Map<Size, Problem>, turn: Step) -> List<Miss> {
  refusals.filter_map((index, problem) => {
    :reword(target, words, _) = amendment.instructions[index] else return none
    if problem is :words_missing(_, _) { Miss { turn, number: target.number, words } } else { none }
  })
}

// Returns each provision that had the missing words when it got the number.
//
// `laws` has one for each step, and `set_asides` one for each amendment.
pub fn late_targets(
  amendments: [Amendment],
  laws: [Law],
  set_asides: [SetAside?],
) -> List<(Id, LateConcern)> {
  var misses = List<Miss>(), found = List<(Id, LateConcern)>()
  for index, amendment in amendments {
    if set_asides[index] is some(set_aside) {
      misses.extend(set_aside.misses)
      continue
    }

    given_out =
      misses.filter(miss => amendment.instructions.any(each => each.gives_out(miss.number)))
    if not given_out.is_empty() {
      found.append(arrivals(given_out, Turn.new(index, amendments, laws, set_asides)))
    }
  }

  found
}

// The words count if they're there just after the instruction that gives the number, or as the
// whole amendment leaves the provision, which is how a clerk first sees it.
fn arrivals(misses: [Miss], turn: Turn) -> List<(Id, LateConcern)> {
  ambiguities = Ambiguities.new(turn)
  var trial = turn.trial(), arrived = Set<(Id, Number)>(), found = List<(Id, LateConcern)>()
  for index, instruction in turn.own().instructions {
    due = misses.filter(miss => instruction.gives_out(miss.number))
    held = holders(due, trial.law())
    trial.run_paired(index + 1, ambiguities)
    newcomers = holders(due, trial.law()).difference(held)
    found.append(with_words(newcomers, due, trial.law(), turn.step()))
    arrived.add_all(newcomers)
  }

  if not trial.refusals.is_empty() { panic("the amendment was applied") }
  found + with_words(arrived, misses, trial.law(), turn.step())
}

fn holders(misses: [Miss], law: Law) -> Set<(Id, Number)> {
  Set.of(
    misses.flat_map(
      miss => law.positions_of(miss.number).map(at => (law.provisions[at].id, miss.number))
    )
  )
}

// Returns those of `newcomers` that have the words, in their own wording or their subdivisions'.
fn with_words(
  newcomers: Set<(Id, Number)>,
  misses: [Miss],
  law: Law,
  step: Step,
) -> List<(Id, LateConcern)> {
  var found = List<(Id, LateConcern)>()
  for miss in misses {
    for at in law.positions_of(miss.number) {
      family = law.provisions[at..law.end_of(at)]
      if newcomers.has((family[0].id, miss.number))
          and family.any(each => not matching.occurrences(each.wording, miss.words).is_empty()) {
        found.push((family[0].id, LateConcern { turn: miss.turn, since: step }))
      }
    }
  }

  found
}
