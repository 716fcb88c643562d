// Follows one provision through instructions that may never be carried out. It doesn't look at the
// rest of the law, so nothing there can stop it. Where the outcome depends on that, it keeps both.
import ./acts { Draft, Instruction, Phrase, Target }
import ./matching
import ./numbers { Number }
import ./provisions { Provision }
import ./spacing
import ./wording { Token, Wording }

// One way that it could come to stand. If `is_cut`, just the start of its wording is known.
data Way { number: Number, heading: Text, wording_at: Size, is_cut: Bool = false }

// There are no ways once it's sure to be repealed. They share `wordings`, since copying those at
// each renumbering would take most of the time.
pub type Prospects { ways: Set<Way>, wordings: Set<Wording> }

pub fn Prospects.new(draft: Draft) -> Prospects {
  way = Way { number: draft.number, heading: draft.heading, wording_at: 0 }
  Prospects { ways: Set.of([way]), wordings: Set.of([draft.wording]) }
}

pub fn Prospects.of(provision: Provision) -> Prospects {
  Prospects.new(Draft {
    number: provision.number,
    heading: provision.heading,
    wording: provision.wording,
  })
}

pub fn Prospects.may_answer_to(self, target: Target) -> Bool {
  @ways.any(way => way.number == target.number and @may_be_in(way, target))
}

pub fn Prospects.numbers(self) -> List<Number> { @ways.map(way => way.number) }

pub fn Prospects.are_reached_by(self, instruction: Instruction) -> Bool {
  @ways.any(way => instruction.reaches(way.number))
}

pub fn Prospects.apply(edit self, instruction: Instruction) {
  @ways = @all_after(replace(edit @ways, Set()), instruction)
}

// Allows for an amendment that may be applied, or may be set aside.
pub fn Prospects.allow_for(edit self, instructions: [Instruction]) {
  var changed = @ways.filter(way => instructions.any(each => each.reaches(way.number)))
  if changed.is_empty() { return }
  for instruction in instructions { changed = @all_after(changed, instruction) }
  @ways = @thinned_out(replace(edit @ways, Set()).union(changed))
}

fn Prospects.all_after(edit self, ways: Set<Way>, instruction: Instruction) -> Set<Way> {
  var found = Set<Way>()
  for way in ways { found.extend(@after(way, instruction)) }
  @thinned_out(found)
}

fn Prospects.words_of(self, way: Way) -> [Token] { @wordings.key_at(way.wording_at) }

fn Prospects.with_words(edit self, way: Way, words: Wording) -> Way {
  @wordings.add(words)
  Way { ..way, wording_at: @wordings.position(words) else panic("it was just added") }
}

const max_wordings = 64

// Each rewording that may or may not happen can double the wordings. A quote is of the opening
// words, so when there are too many, their ends are cut off until few enough differ.
fn Prospects.thinned_out(edit self, take ways: Set<Way>) -> Set<Way> {
  if @wordings.size <= max_wordings { return ways }
  while Set.of(ways.map(way => way.wording_at)).size > max_wordings {
    longest = ways.map(way => @words_of(way).size).max() else panic("there are many")
    ways = Set.of(ways.map(way => @cut_to(way, longest * 3 / 4)))
  }

  ways
}

fn Prospects.cut_to(edit self, way: Way, size: Size) -> Way {
  if @words_of(way).size <= size { return way }
  @with_words(Way { ..way, is_cut: true }, copy @words_of(way)[..size])
}

// True if it may be the target, or one of the target's subdivisions.
fn Prospects.may_be_in(self, way: Way, target: Target) -> Bool {
  if way.number != target.number { return way.number.is_within(target.number) }
  quote = target.quote else return true
  words = @words_of(way)
  matching.fits(quote, way.heading, words) or way.is_cut and matching.goes_on_from(quote, words)
}

// A quote on a number above its own may be there to pick out its parent's twin.
fn Prospects.must_be_in(self, way: Way, target: Target) -> Bool {
  quote = target.quote else return way.number.is_within(target.number)
  way.number == target.number and matching.fits(quote, way.heading, @words_of(way))
}

fn Prospects.after(edit self, way: Way, instruction: Instruction) -> List<Way> {
  if instruction is :renumber(pairs) { return @renumbered(way, pairs) }
  if instruction is :move(moved, to, _) { return @renumbered(way, [(moved, to)]) }
  target = instruction.subjects().first() else return [way]
  if not @may_be_in(way, target) { return [way] }

  is_named = way.number == target.number
  changed: List<Way> = match instruction {
    :replace(_, passage) | :restate(_, passage, _) if is_named => {
      heading = if passage.head.heading.is_empty() { way.heading } else { passage.head.heading }
      [@with_words(Way { ..way, heading, is_cut: false }, passage.head.wording)]
    }
    :replace(_, _) | :restate(_, _, _) | :repeal(_) => []
    :retitle(_, heading) if is_named => [Way { ..way, heading }]
    :reword(_, before, after) => @reworded(way, before, after)
    :retitle(_, _) | :insert(_, _) | :renumber(_) | :move(_, _, _) => [way]
  }

  if @must_be_in(way, target) { changed } else { changed + [way] }
}

// Each level of its number is relabeled by at most one pair.
fn Prospects.renumbered(self, way: Way, pairs: [(Target, Number)]) -> List<Way> {
  innermost_first =
    pairs.filter(pair => @may_be_in(way, pair.0)).sorted_by(pair => -pair.0.number.depth())
  var numbers: List<Number> = [way.number]
  for level in innermost_first.chunks_by(pair => pair.0.number.depth()) {
    moved = level.flat_map(((target, to)) => numbers.map(each => each.carried(target.number, to)))
    numbers = if level.any(pair => @must_be_in(way, pair.0)) { moved } else { moved + numbers }
  }

  numbers.map(number => Way { ..way, number })
}

fn Prospects.reworded(edit self, way: Way, before: Phrase, after: Wording) -> List<Way> {
  words = @words_of(way)
  found = matching.occurrences(words, before)
  if found is [start] {
    return [@with_words(way, spacing.spliced(words, start, start + before.size, after))]
  }

  if not found.is_empty() or not way.is_cut { return [way] }

  // The words may start here, and end in the part that was cut off.
  var results = List<Wording>()
  for start in max(words.size - before.size, 0)..words.size {
    if matching.occurrences(before, words[start..]).has(0) {
      results.push(spacing.spliced(words, start, words.size, after))
    }
  }

  [way] + results.map(each => @with_words(way, each))
}
