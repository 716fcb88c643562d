// Which numbers one amendment's restatements took from their provisions, and which they left.
import ./numbers { Number }
import ./provisions { Id }
import ./steps { Step }

pub data Holding { id: Id, number: Number }

pub type Handovers { step: Step = 0, freed: Set<Number> = Set(), held: Set<Number> = Set() }

pub fn Handovers.new() -> Handovers { Handovers {} }

// Notes what's in force under a restatement's target, before it and after. It forgets earlier
// steps.
pub fn Handovers.note(edit self, before: [Holding], after: [Holding], step: Step) {
  // A number that a provision loses is freed, and so is one that it lost earlier in the amendment.
  claim @step == step and every each in before {
    if not after.has(each) { @freed.has(each.number) }
  }

  claim if old @step == step {
    every number in old @freed { @freed.has(number) }
  }

  if @step != step { self = Handovers { step } }
  kept = Set.of(after)
  @held.extend(before.map(each => each.number))
  @freed.extend(before.filter(each => not kept.has(each)).map(each => each.number))

  // A number that's left shared counts too, since a quote may have come to fit the twin.
  @freed.extend(numbers.repeated(after.map(each => each.number)))
}

// A number that nothing had goes by the one above it.
pub fn Handovers.free(self, number: Number, step: Step) -> Bool {
  claim if @step == step and (@freed.has(number) or @held.has(number)) {
    result == @freed.has(number)
  }

  if @step != step { return false }
  if @freed.has(number) { return true }
  not @held.has(number) and number.parent() is some(parent) and @free(parent, step)
}

// True if the number was in use under a restatement's target, and stayed with its provision.
pub fn Handovers.keep(self, number: Number, step: Step) -> Bool {
  @step == step and @held.has(number) and not @freed.has(number)
}
