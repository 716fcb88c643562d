// Follows one provision through instructions that may never be carried out. It doesn't look at the
// rest of the law, so nothing there can stop it. Where the outcome depends on that, it keeps both.
import ./acts { Draft, Instruction, Phrase, Target }
import ./numbers { Number }
import ./provisions { Provision }
import ./wording { Wording }

// One way that it could come to stand. If `is_cut`, just the start of its wording is known.
data Prospect { number: Number, heading: Text, wording: Wording, is_cut: Bool = false }

// There are none once it's sure to be repealed.
pub type Prospects { ways: Set<Prospect> }

pub fn Prospects.new(draft: Draft) -> Prospects {
  Draft { number, heading, .. } = draft
  Prospects { ways: Set.of([Prospect { number, heading, wording: draft.wording }]) }
}

pub fn Prospects.of(provision: Provision) -> Prospects {
  Prospects.new(Draft {
    number: provision.number,
    heading: provision.heading,
    wording: provision.wording,
  })
}

pub fn Prospects.may_answer_to(self, target: Target) -> Bool {
  @ways.any(way => way.may_answer_to(target))
}

pub fn Prospects.numbers(self) -> List<Number> { @ways.map(way => way.number) }

pub fn Prospects.are_reached_by(self, instruction: Instruction) -> Bool {
  @ways.any(way => instruction.reaches(way.number))
}

pub fn Prospects.apply(edit self, instruction: Instruction) {
  if not @are_reached_by(instruction) { return }
  @ways = Set.of(@ways.keys().flat_map(way => way.after(instruction)))
  @thin_out()
}

// Allows for an amendment that may be applied, or may be set aside.
pub fn Prospects.allow_for(edit self, instructions: [Instruction]) {
  if not instructions.any(each => @are_reached_by(each)) { return }
  unchanged = copy @ways
  for instruction in instructions { @apply(instruction) }
  @ways.add_all(unchanged)
}

const max_wordings = 64

// Each rewording that may or may not happen can double the wordings. A quote is of the opening
// words, so when there are too many, their ends are cut off until few enough differ.
fn Prospects.thin_out(edit self) {
  while Set.of(@ways.map(way => way.wording)).size > max_wordings {
    longest = @ways.map(way => way.wording.size).max() else panic("there are many")
    @ways = Set.of(@ways.map(way => way.cut_to(longest * 3 / 4)))
  }
}

fn Prospect.cut_to(self, size: Size) -> Prospect {
  if @wording.size <= size { return self }
  Prospect { ..self, wording: @wording[..size], is_cut: true }
}

fn Prospect.may_answer_to(self, target: Target) -> Bool {
  if @number != target.number { return false }
  quote = target.quote else return true
  wording.fits(quote, @heading, @wording) or @is_cut and wording.goes_on_from(quote, @wording)
}

// True if it may be the target, or one of the target's subdivisions.
fn Prospect.may_be_in(self, target: Target) -> Bool {
  if @number == target.number { @may_answer_to(target) } else { @number.is_within(target.number) }
}

// A quote on a number above its own may be there to pick out its parent's twin.
fn Prospect.must_be_in(self, target: Target) -> Bool {
  quote = target.quote else return @number.is_within(target.number)
  @number == target.number and wording.fits(quote, @heading, @wording)
}

fn Prospect.after(self, instruction: Instruction) -> List<Prospect> {
  if instruction is :renumber(pairs) { return @renumbered(pairs) }
  if instruction is :move(moved, to, _) { return @renumbered([(moved, to)]) }
  [target] = instruction.subjects() else return [self]
  if not @may_be_in(target) { return [self] }

  is_named = @number == target.number
  changed: List<Prospect> = match instruction {
    :replace(_, passage) if is_named => {
      heading = if passage.head.heading.is_empty() { @heading } else { passage.head.heading }
      [Prospect { number: @number, heading, wording: passage.head.wording }]
    }
    :replace(_, _) | :repeal(_) => []
    :retitle(_, heading) if is_named => [Prospect { ..self, heading }]
    :reword(_, before, after) => @reworded(before, after)
    :retitle(_, _) | :insert(_, _) | :renumber(_) | :move(_, _, _) => [self]
  }

  if @must_be_in(target) { changed } else { changed + [self] }
}

// Each level of its number is relabeled by at most one pair.
fn Prospect.renumbered(self, pairs: [(Target, Number)]) -> List<Prospect> {
  innermost_first =
    pairs.filter(pair => @may_be_in(pair.0)).sorted_by(pair => -pair.0.number.depth())
  var numbers: List<Number> = [@number]
  for level in innermost_first.chunks_by(pair => pair.0.number.depth()) {
    moved = level.flat_map(((target, to)) => numbers.map(each => each.carried(target.number, to)))
    numbers = if level.any(pair => @must_be_in(pair.0)) { moved } else { moved + numbers }
  }

  numbers.map(number => Prospect { ..self, number })
}

fn Prospect.reworded(self, before: Phrase, after: Wording) -> List<Prospect> {
  found = wording.occurrences(@wording, before)
  if found is [start] { return [@spliced(start, start + before.size, after)] }

  var ways: List<Prospect> = [self]
  if found.is_empty() and @is_cut {
    // The words may start here, and end in the part that was cut off.
    for start in max(@wording.size - before.size, 0)..@wording.size {
      if wording.occurrences(before, @wording[start..]).has(0) {
        ways.push(@spliced(start, @wording.size, after))
      }
    }
  }

  ways
}

fn Prospect.spliced(self, start: Size, end: Size, words: Wording) -> Prospect {
  Prospect { ..self, wording: wording.spliced(@wording, start, end, words) }
}
