// A restatement pairs two subdivisions whose words differ by their number alone. That would be a
// guess if the same amendment couldn't use the number as a target.
import ./crossings
import ./doubts { Doubts }
import ./numbers { Number, repeated }
import ./turns { Turn }

// Those numbers, for each restatement in one amendment, by the position of the instruction.
pub data Ambiguities { numbers: Map<Size, Set<Number>> = Map() }

pub fn Ambiguities.at(self, index: Int) -> Set<Number> { @numbers.get(index) else Set() }

pub fn Ambiguities.new(turn: Turn) -> Ambiguities {
  own = turn.own()
  var found = Ambiguities {}
  if not own.restates() { return found }
  doubts = Doubts.new(own, turn.set_asides)
  var trial = turn.trial()
  for index, instruction in own.instructions {
    :restate(target, _, _) = instruction else continue
    trial.run_paired(index, found)
    law = trial.law()
    positions = law.positions_within(target.number)
    numbers = positions.map(at => law.provisions[at].number)
    found.numbers[index] = Set.of(
      repeated(numbers)
        + crossings.among(numbers, index, turn)
        + positions.filter(at => doubts.cover(law, at)).map(at => law.provisions[at].number)
    )
  }

  found
}

// Returns those that the amendment at `index` met. Finding its turn means searching the amendments,
// so that's left out for the many that restate nothing.
pub fn Ambiguities.of_earlier(turn: Turn, index: Size) -> Ambiguities {
  if turn.amendments[index].restates() {
    Ambiguities.new(turn.earlier(index))
  } else {
    Ambiguities {}
  }
}
