// The statute and its amendments, as their files give them.
import time { Date }
import ./numbers { Number }
import ./wording { Wording }

// A provision as it's written. In a list of them, subdivisions come right after their parent.
pub data Draft { number: Number, heading: Text = "", wording: Wording = [] }

pub data Statute { title: Text, effective: Date, drafts: List<Draft> }

// How an amendment names a provision. `quote` is its heading or its opening words.
pub data Target { number: Number, quote: Text? = none }

pub Target is Shown {
  fn text(self) -> Text {
    if @quote is some(quote) { "{@number} “{quote}”" } else { "{@number}" }
  }
}

// `last_in` is after a provision's last subdivision, and `last` is after the last section.
pub type Place = after(Target) | before(Target) | last_in(Target) | last

pub fn Place.anchor(self) -> Target? {
  match self {
    :after(anchor) | :before(anchor) | :last_in(anchor) => anchor
    :last => none
  }
}

// A provision with its subdivisions.
pub data Passage { head: Draft, subdivisions: List<Draft> = [] }

pub fn Passage.drafts(self) -> List<Draft> { [@head] + @subdivisions }

// A restatement's subdivision is the one that `target` names. `at` is its position in `drafts()`.
pub data Was { at: Size, target: Target }

// No list can be longer than 2^48. This shows the prover that `subjects` has room for the target
// too.
pub type WasList = List<Was> where it.size < 1 << 48

pub type Phrase = Wording where not it.is_empty()

// What a restatement keeps depends on the law that it meets. The methods here don't see that, so
// they count it as freeing, giving out and adding all that a replacement would.
pub type Instruction =
  | insert(Passage, Place)
  | replace(Target, Passage)
  | restate(Target, Passage, WasList)
  | reword(Target, before: Phrase, after: Wording)
  | retitle(Target, heading: Text)
  | repeal(Target)
  | renumber(List<(Target, Number)>)  // All at once, and each under the parent that it has.
  | move(Target, Number, Place)

pub data Amendment {
  number: Int,
  title: Text,
  passed: Date,
  effective: Date,
  instructions: List<Instruction>,
}

pub fn was_in_force_at_passing(other: Amendment, own: Amendment) -> Bool {
  other.passed <= own.passed and other.effective <= own.passed
}

// Only a retroactive amendment undoes another, by taking effect before one that its drafter knew.
pub fn is_undone_by(other: Amendment, own: Amendment) -> Bool {
  other.effective > own.effective and was_in_force_at_passing(other, own)
}

// Until a restatement has had its turn, there's no telling what it will pair.
pub fn Instruction.before_its_turn(self) -> Instruction {
  if self is :restate(target, passage, _) { :replace(target, passage) } else { self }
}

// Returns the provisions that the instruction would change.
pub fn Instruction.subjects(self) -> List<Target> {
  match self {
    :insert(_, _) => []
    :replace(target, _) | :reword(target, _, _) | :retitle(target, _) => [target]
    :restate(target, _, named) => [target] + named.map(was => was.target)
    :repeal(target) | :move(target, _, _) => [target]
    :renumber(pairs) => pairs.map(((target, _)) => target)
  }
}

// True if one of its subjects has this number, or one above it.
pub fn Instruction.reaches(self, number: Number) -> Bool {
  claim result == @subjects().any(target => number.is_within(target.number))

  match self {
    :insert(_, _) => false
    :replace(target, _) | :reword(target, _, _) | :retitle(target, _) =>
      number.is_within(target.number)
    :restate(target, _, named) =>
      number.is_within(target.number) or named.any(was => number.is_within(was.target.number))
    :repeal(target) | :move(target, _, _) => number.is_within(target.number)
    :renumber(pairs) => pairs.any(((target, _)) => number.is_within(target.number))
  }
}

// Returns the provisions whose numbers it would change, each with its new one. A provision that
// keeps its number, as one that's moved may, neither frees it nor is given it.
pub fn Instruction.renumberings(self) -> List<(Target, Number)> {
  match self {
    :renumber(pairs) => pairs.filter(((target, to)) => to != target.number)
    :move(target, to, _) => if to != target.number { [(target, to)] } else { [] }
    :insert(_, _) | :replace(_, _) | :restate(_, _, _) => []
    :reword(_, _, _) | :retitle(_, _) | :repeal(_) => []
  }
}

// Returns the new provisions that it would add.
pub fn Instruction.additions(self) -> List<Draft> {
  match self {
    :insert(passage, _) => passage.drafts()
    :replace(_, passage) | :restate(_, passage, _) => passage.subdivisions
    :reword(_, _, _) | :retitle(_, _) | :repeal(_) | :renumber(_) | :move(_, _, _) => []
  }
}

// Returns the provision that it names just to say where another goes.
pub fn Instruction.anchor(self) -> Target? {
  if self is :insert(_, place) | :move(_, _, place) { place.anchor() } else { none }
}

pub fn Instruction.targets(self) -> List<Target> {
  if @anchor() is some(anchor) { @subjects() + [anchor] } else { @subjects() }
}

// Returns the numbers that it would give out. Those below them are given out too.
pub fn Instruction.new_numbers(self) -> List<Number> {
  match self {
    :insert(passage, _) => [passage.head.number]
    :replace(_, passage) | :restate(_, passage, _) =>
      passage.subdivisions.map(draft => draft.number)
    :renumber(_) | :move(_, _, _) => @renumberings().map(((_, to)) => to)
    :reword(_, _, _) | :retitle(_, _) | :repeal(_) => []
  }
}

// True if it would give out this number, or one above it.
pub fn Instruction.gives_out(self, number: Number) -> Bool {
  claim result == @new_numbers().any(outer => number.is_within(outer))

  match self {
    :insert(passage, _) => number.is_within(passage.head.number)
    :replace(_, passage) | :restate(_, passage, _) =>
      passage.subdivisions.any(draft => number.is_within(draft.number))
    :renumber(pairs) => pairs.any(((target, to)) => number.is_within(to) and to != target.number)
    :move(target, to, _) => number.is_within(to) and to != target.number
    :reword(_, _, _) | :retitle(_, _) | :repeal(_) => false
  }
}

// Returns the wording that it would add.
pub fn Instruction.new_wording(self) -> Wording {
  match self {
    :insert(passage, _) | :replace(_, passage) | :restate(_, passage, _) =>
      passage.drafts().flat_map(draft => draft.wording)
    :reword(_, _, after) => after
    :retitle(_, _) | :repeal(_) | :renumber(_) | :move(_, _, _) => []
  }
}

pub fn Amendment.restates(self) -> Bool { @instructions.any(each => each is :restate(_, _, _)) }

// Returns the numbers that its new wording cites.
pub fn Amendment.citations(self) -> List<Number> {
  @instructions.flat_map(each => wording.citations(each.new_wording()))
}

// True if it would take this number away from a provision that had it.
pub fn Instruction.frees(self, number: Number) -> Bool {
  match self {
    :replace(target, _) | :restate(target, _, _) =>
      number != target.number and number.is_within(target.number)
    :repeal(target) => number.is_within(target.number)
    :renumber(pairs) =>
      pairs.any(((target, to)) => number.is_within(target.number) and to != target.number)
    :move(target, to, _) => number.is_within(target.number) and to != target.number
    :insert(_, _) | :reword(_, _, _) | :retitle(_, _) => false
  }
}
