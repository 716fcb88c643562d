// A restatement pairs two subdivisions whose words differ by their number alone. That would be a
// guess if the same amendment couldn't use the number as a target.
import ./acts { Amendment }
import ./concerns { SetAside }
import ./crossings
import ./doubts { Doubts }
import ./law { Law }
import ./numbers { Number, repeated }

// Those numbers, for each restatement in one amendment, by the position of the instruction.
pub data Ambiguities { numbers: Map<Size, Set<Number>> = Map() }

pub fn Ambiguities.at(self, index: Int) -> Set<Number> { @numbers.get(index) else Set() }

// It looks at the amendment that comes after those in `set_asides`. `laws` has each step so far.
pub fn Ambiguities.new(
  amendments: [Amendment],
  laws: [Law],
  set_asides: [SetAside?],
) -> Ambiguities {
  own = amendments[set_asides.size]
  var found = Ambiguities {}
  last = own.instructions.find_last_where(each => each is :restate(_, _, _)) else return found
  doubts = Doubts.new(own, set_asides)
  var law = copy laws[set_asides.size]
  for index, instruction in own.instructions {
    if instruction is :restate(target, _, _) {
      positions = law.positions_within(target.number)
      numbers = positions.map(at => law.provisions[at].number)
      found.numbers[index] = Set.of(
        repeated(numbers)
          + crossings.among(numbers, index, amendments, laws, set_asides)
          + positions.filter(at => doubts.cover(law, at)).map(at => law.provisions[at].number)
      )
    }

    if index == last { break }
    law.apply(instruction, set_asides.size + 1, found.at(index)) catch _ {}
  }

  found
}
