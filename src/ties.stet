// Decides which of the citations in an amendment's new words are the ones that it quoted, which are
// corrections, and which are new.
import ./numbers { Number }
import ./steps { Step }

// A citation is tied to the provision that had its number at step `written`.
pub data Citation { number: Number, written: Step, kind: Kind = :ordinary }

// A correction is known to mean that provision, even if the number was changing hands. There's no
// telling for one that's untied.
pub type Kind = ordinary | correction | untied

// A citation in the old words. If the provision that it was written for is left as the only one
// with some other number, that's `corrected`.
pub data Quoted { citation: Citation, corrected: Number? }

// Returns a citation for each of `numbers`, which the new words cite.
pub fn after_splice(quoted: [Quoted], numbers: [Number], step: Step) -> List<Citation> {
  claim result.size == numbers.size
  claim every at, citation in result { citation.number == numbers[at] }

  // Each is one that was quoted, or else it's tied at this step.
  claim every citation in result {
    citation.written == step or any each in quoted { each.citation == citation }
  }

  // Citations that are quoted and left as they were keep their ties.
  claim if quoted.map(each => each.citation.number) == numbers {
    result == quoted.map(each => each.citation)
  }

  if quoted.is_empty() {
    return numbers.map(number => Citation { number, written: step })
  }

  old_numbers = quoted.map(each => each.citation.number)
  rewording = Rewording {
    quoted,
    numbers,
    origins: pair_off(numbers, old_numbers),
    successors: pair_off(old_numbers, numbers),
  }

  corrections = rewording.corrections()
  List.filled_by(numbers.size, at => {
    if corrections.has(at) {
      return Citation { number: numbers[at], written: step, kind: :correction }
    }

    if rewording.origin(at) is some(from) { return quoted[from].citation }
    Citation { number: numbers[at], written: step }
  })
}

// `origins` has the old citation that each new one pairs off with, and `successors` is the reverse.
type Rewording {
  quoted: [Quoted],
  numbers: [Number],
  origins: List<Size?>,
  successors: List<Size?>,
}

// Returns the positions of `number` from `start` on, with the first of them last.
spec fn stacked(numbers: [Number], number: Number, start: Int) -> [Int] {
  decreases numbers.size - start
  claim every i in result { 0 <= i < numbers.size and numbers[i] == number }

  if not 0 <= start < numbers.size { return [] }
  later = stacked(numbers, number, start + 1)
  if numbers[start] == number { later + [start] } else { later }
}

// Returns where each of `numbers` is among `others`, with repeats taken in order.
fn pair_off(numbers: [Number], others: [Number]) -> List<Size?> {
  claim result.size == numbers.size
  claim every at, partner in result {
    if partner is some(i) { i < others.size and others[i] == numbers[at] }
  }

  claim if numbers == others {
    every at, partner in result { partner == at }
  }

  var unpaired = Map<Number, List<Size>>(), partners = List<Size?>()
  for at, number in reverse others {
    invariant every each: Number { (unpaired.get(each) else []) == stacked(others, each, at) }

    unpaired.get_or_insert(number, []).push(at)
  }

  for at, number in numbers {
    invariant every each: Number {
      every i in unpaired.get(each) else [] { i < others.size and others[i] == each }
    }

    invariant if numbers == others {
      every each: Number { (unpaired.get(each) else []) == stacked(others, each, at) }
    }

    partners.push(unpaired.get_or_insert(number, []).pop())
  }

  partners
}

// Returns the positions of the new citations that are corrections. One can reveal another: where
// "[2] [3] [4]" becomes "[3] [4] [5]", the old [3] has only gone if the new [3] corrects the [2].
fn Rewording.corrections(self) -> Set<Size> {
  claim every at in result { not @is_in_place(at) }

  positions = List.filled_by(@numbers.size, at => at).group_by(at => @numbers[at])
  var found = Set<Size>()
  loop {
    known = found.size
    for from, each in @quoted {
      for at in positions.get(each.corrected else continue) else continue {
        if not @is_in_place(at) and not @are_both_left(at, from, found) { found.add(at) }
      }
    }

    if found.size == known { return found }
  }
}

// True if the old words have as many citations as the new, with the same number in this place.
fn Rewording.is_in_place(self, at: Size) -> Bool {
  @quoted.size == @numbers.size and @quoted[at].citation.number == @numbers[at]
}

// True if the new citation at `at` and the old one at `from` are both in both sets of words, in the
// same order. Then neither has taken the other's place.
fn Rewording.are_both_left(self, at: Size, from: Size, corrections: Set<Size>) -> Bool {
  origin = @origins[at] else return false
  successor = @successors[from] else return false
  not corrections.has(successor) and (origin < from) == (at < successor)
}

// Returns the old citation that a new one is, given that it isn't a correction. If only its place
// kept it from being one, it's the one that had that place, since earlier repeats may be
// corrections.
fn Rewording.origin(self, at: Size) -> Size? {
  if @is_in_place(at) and @quoted.any(each => each.corrected == @numbers[at]) { return at }
  @origins[at]
}
