// A drafter may have believed in an amendment that was set aside. If that one would have given a
// provision's number to another, the provision is *in doubt*, with its subdivisions: their numbers
// alone no longer say which is meant.
import time { Date }
import ./acts { Amendment, Draft, Instruction, Passage, Target }
import ./concerns { SetAside }
import ./law { InDoubt, Law, Problem }
import ./matching
import ./numbers { Number }
import ./outlines { Outline, Words }
import ./prospects { Prospects }
import ./provisions { Id, Provision }
import ./steps { Step }

// What one set-aside amendment leaves in doubt.
pub type Doubt {
  amendment: Int,
  passed: Date,
  turn: Step,
  // Each provision whose number it would have given to another, with that number.
  numbers: Map<Id, Number> = Map(),
  // The provisions that it would have renumbered to each number.
  claimants: Map<Number, List<Id>> = Map(),
  written: List<Written> = [],
}

// A provision that it wrote out. That's a new one, unless it replaces or repeats `id`.
data Written { draft: Draft, id: Id? = none }

pub fn Doubt.new(amendment: Amendment, law: Law, turn: Step) -> Doubt {
  var doubt = Doubt { amendment: amendment.number, passed: amendment.passed, turn }
  given = Set.of(amendment.instructions.flat_map(each => each.new_numbers()))
  if not law.provisions.any(each => each.is_in_force and given.has(each.number)) { return doubt }

  involved = law.provisions.filter(provision => {
    provision.is_in_force
      and (given.has(provision.number)
        or amendment.instructions.any(each => each.reaches(provision.number)))
  })

  var followed = involved.map(provision => Prospects.of(provision))
  var instructions = List<Instruction>()
  for whole in amendment.instructions {
    (instruction, repeats) = without_repeats(whole, law, involved, followed)
    var replaced = List<Id>()
    for at, provision in involved {
      if given.has(provision.number) and gives_away(instruction, provision.number, followed[at]) {
        doubt.numbers[provision.id] = provision.number
      }

      if repeats.get(provision.id) is some(draft) {
        followed[at] = Prospects.new(draft)
        doubt.written.push(Written { draft, id: provision.id })
        continue
      }

      if not followed[at].are_reached_by(instruction) { continue }
      if instruction is :replace(target, _) and followed[at].may_answer_to(target) {
        replaced.push(provision.id)
      }

      followed[at].apply(instruction)
      for number in followed[at].numbers().filter(each => each != provision.number) {
        doubt.claimants.get_or_insert(number, []).push_unique(provision.id)
      }
    }

    doubt.written.append(instruction.additions().map(draft => Written { draft }))
    if instruction is :replace(_, passage) {
      doubt.written.push(Written {
        draft: passage.head,
        id: if replaced is [id] { id } else { none },
      })
    }

    instructions.push(instruction)
  }

  doubt.add_subdivisions(involved, instructions)
  doubt
}

// A restatement raises doubts as a replacement does, but for each line that *repeats* a
// subdivision: it has its number and the same words, and no `was` is involved. This returns a
// replacement with just the other lines, and the repeats. Any other instruction is returned as it
// is.
//
// `followed` has what the amendment's earlier instructions would have made of each of `involved`.
fn without_repeats(
  instruction: Instruction,
  law: Law,
  involved: [Frozen<Provision>],
  followed: [Prospects],
) -> (Instruction, Map<Id, Draft>) {
  :restate(target, passage, named) = instruction else return (instruction, Map())
  sources = Set.of(named.map(was => was.target.number))
  var in_place = Set<Id>()
  for at, provision in involved {
    if followed[at].numbers().has(provision.number) and not sources.has(provision.number) {
      in_place.add(provision.id)
    }
  }

  var standing = subdivisions_by_words(target, law, in_place)
  var others = List<Draft>(), repeats = Map<Id, Draft>()
  (outline, with_was) = (Outline.of_drafts(passage.drafts()), Set.of(named.map(was => was.at)))
  for index, draft in passage.subdivisions {
    edit alike = standing.get_or_insert((draft.number, outline.nodes[index + 1].words), [])
    if not with_was.has(index + 1) and alike.pop() is some(id) {
      repeats[id] = draft
    } else {
      others.push(draft)
    }
  }

  (:replace(target, Passage { head: passage.head, subdivisions: others }), repeats)
}

// Returns those of `ids` that are in the target, by their number and words, with the first last.
fn subdivisions_by_words(target: Target, law: Law, ids: Set<Id>) -> Map<(Number, Words), List<Id>> {
  var found = Map<(Number, Words), List<Id>>()
  for start in reverse candidates(target, law) {
    family = law.provisions[start..law.end_of(start)]
    outline = Outline.of_provisions(family)
    for at, node in reverse outline.nodes {
      if ids.has(family[at].id) {
        found.get_or_insert((node.number, node.words), []).push(family[at].id)
      }
    }
  }

  found
}

// A section that's renumbered and then given its number back isn't in doubt, but it may bring back
// another provision under a subdivision's number.
fn Doubt.add_subdivisions(edit self, involved: [Frozen<Provision>], instructions: [Instruction]) {
  var added = List<Prospects>()
  for instruction in instructions {
    for edit each in added { each.apply(instruction) }
    added.append(instruction.additions().map(draft => Prospects.new(draft)))
  }

  taken = Set.of(@claimants.keys() + added.flat_map(each => each.numbers()))
  for provision in involved {
    if taken.has(provision.number)
        and not @numbers.any((_, outer) => provision.number.is_within(outer)) {
      @numbers[provision.id] = provision.number
    }
  }
}

// True if the instruction would give the number to some provision other than `holder`.
fn gives_away(instruction: Instruction, number: Number, holder: Prospects) -> Bool {
  if not instruction.gives_out(number) { return false }
  if instruction is :insert(_, _) | :replace(_, _) { return instruction.new_numbers().has(number) }

  changes = instruction.renumberings()

  // A subdivision that's renumbered along with its parent has no number in between.
  if instruction is :renumber(_)
      and number.parent() is some(parent)
      and changes.any(((target, _)) => target.quote is none and parent.is_within(target.number)) {
    return false
  }

  changes.any(((target, to)) => to == number and not holder.may_answer_to(target))
}

// True if it's in doubt in its own right, and not just as a subdivision.
fn Doubt.is_about(self, provision: Provision) -> Bool {
  @numbers.has(provision.id) and provision.renumbered_at < @turn
}

// True if it leaves the provision at `at` in doubt.
spec fn Doubt.covers(self, law: Law, at: Int) -> Bool {
  any outer, provision in law.provisions { law.encloses(outer, at) and @is_about(provision) }
}

// True if the quote fits a provision that the amendment wrote out, other than this one.
fn Doubt.wrote_another(self, quote: Str, id: Id) -> Bool {
  @written.any(
    each => each.id != id and matching.fits(quote, each.draft.heading, each.draft.wording)
  )
}

// Returns the provision that puts the one at `at` in doubt, which is that one or is above it.
fn Doubt.source(self, law: Law, at: Size) -> Frozen<Provision> {
  law.lineage(at).map(outer => law.provisions[outer]).first_where(each => @is_about(each))
    else panic("it's in doubt")
}

// Returns the provisions that would have had the number of the one at `at`, which is in doubt.
// A number above them may have changed since.
fn Doubt.claimants_to(self, law: Law, at: Size) -> List<Id> {
  number = law.provisions[at].number
  outer = @source(law, at)
  former = number.carried(outer.number, @numbers[outer.id])
  (@claimants.get(former) else []) + (@claimants.get(number) else [])
}

// The doubts that affect one amendment.
pub type Doubts { raised: List<Frozen<Doubt>> }

// `earlier` has one for each amendment whose turn came before this one's.
pub fn Doubts.new(amendment: Amendment, earlier: [SetAside?]) -> Doubts {
  var raised = List<Frozen<Doubt>>()
  for each in earlier {
    doubt = each?.doubt else continue
    if doubt.passed <= amendment.passed and not doubt.numbers.is_empty() { raised.push(doubt) }
  }

  Doubts { raised }
}

// Returns those that the provision at `at` is in.
fn Doubts.over(self, law: Law, at: Size) -> List<Frozen<Doubt>> {
  require at < law.provisions.size
  claim identical(result, @raised.filter(doubt => doubt.covers(law, at)))

  lineage = law.lineage(at)
  @raised.filter(doubt => lineage.any(outer => doubt.is_about(law.provisions[outer])))
}

// True if the provision at `at` is in doubt.
pub fn Doubts.cover(self, law: Law, at: Size) -> Bool {
  not @raised.is_empty() and not @over(law, at).is_empty()
}

fn fits_another(quote: Str, id: Id, law: Law) -> Bool {
  law.provisions.any(each => {
    each.is_in_force and each.id != id and matching.fits(quote, each.heading, each.wording)
  })
}

// Returns those that the provision at `at` is in, and that the target's quote doesn't settle.
fn Doubts.left_by(self, target: Target, law: Law, at: Size) -> List<Frozen<Doubt>> {
  require at < law.provisions.size
  claim result.is_empty() == @are_settled(target, law, at)

  (over, id) = (@over(law, at), law.provisions[at].id)
  quote = target.quote else return over
  if over.is_empty() or fits_another(quote, id, law) { return over }
  over.filter(doubt => doubt.wrote_another(quote, id))
}

// Returns the positions of the provisions that answer to the target. If none does, its quote may be
// of one that would have had the number, so this returns those that do have it.
fn candidates(target: Target, law: Law) -> List<Size> {
  claim every at in result { at < law.provisions.size }
  claim if law.provisions.any(each => each.answers_to(target)) {
    every at, provision in law.provisions { result.has(at) == provision.answers_to(target) }
  }

  holders = law.positions_of(target.number)
  answering = holders.filter(at => law.provisions[at].answers_to(target))
  if answering.is_empty() { holders } else { answering }
}

// Rule 11 in NOTES.md. True if the provision at `at` isn't in doubt, or the target has a quote that
// fits no other provision, whether in force or written out in the set-aside amendment.
spec fn Doubts.are_settled(self, target: Target, law: Law, at: Size) -> Bool {
  provision = law.provisions.get(at) else return true
  every doubt in @raised {
    if doubt.covers(law, at) {
      target.quote is some(quote)
        and not fits_another(quote, provision.id, law)
        and not doubt.wrote_another(quote, provision.id)
    }
  }
}

pub spec fn Doubts.allow(self, instruction: Instruction, law: Law) -> Bool {
  every target in instruction.targets() {
    every at, provision in law.provisions {
      if provision.answers_to(target) { @are_settled(target, law, at) }
    }
  }
}

// Returns why the instruction can't be carried out on this law, if that's because of a doubt.
pub fn Doubts.objection(self, instruction: Instruction, law: Law) -> Problem? {
  claim if every target in instruction.targets() { law.has_just_one(target) } {
    (result is none) == @allow(instruction, law)
  }

  if @raised.is_empty() { return none }
  for target in instruction.targets() {
    for at in candidates(target, law) {
      if @left_by(target, law, at).first() is some(doubt) {
        return @problem(doubt, target, law, at)
      }
    }
  }

  none
}

fn Doubts.problem(self, doubt: Doubt, target: Target, law: Law, at: Size) -> Problem {
  others = doubt.claimants_to(law, at)
    .filter_map(id => law.provisions.find_where(each => each.id == id and each.is_in_force))
  :in_doubt(InDoubt {
    target,
    is_missing: not law.provisions[at].answers_to(target),
    by_amendment: doubt.amendment,
    number: doubt.numbers[doubt.source(law, at).id],
    suggestions: Set.of([at] + others).filter_map(each => @suggestion(law, each)),
  })
}

// A longer quote would do as well, but would swamp the warning.
const suggested_tokens = 24

// Returns a short way to name the provision at `at`, with a quote that fits nothing else.
fn Doubts.suggestion(self, law: Law, at: Size) -> Target? {
  (provision, over) = (law.provisions[at], @over(law, at))
  quotes = [provision.heading] + matching.openings(provision.wording.first_items(suggested_tokens))
  quote = try quotes.first_where(each => {
    not each.is_empty()
      and not over.any(doubt => doubt.wrote_another(each, provision.id))
      and not fits_another(each, provision.id, law)
  })

  Target { number: provision.number, quote }
}

// Returns the provisions that would have had the numbers of the instruction's unsettled targets.
pub fn Doubts.claimants(self, instruction: Instruction, law: Law) -> List<Id> {
  var ids = List<Id>()
  if @raised.is_empty() { return ids }
  for target in instruction.targets() {
    for at in candidates(target, law) {
      for doubt in @left_by(target, law, at) { ids.append(doubt.claimants_to(law, at)) }
    }
  }

  ids
}

// Returns those of the numbers that lead to a provision in doubt, each with the amendment that
// raised the doubt.
pub fn Doubts.among(self, numbers: [Number], law: Law) -> Map<Number, Int> {
  // Rule 11 in NOTES.md.
  claim every number in numbers {
    if law.provisions.any(each => each.holds(number)) {
      result.has(number) == @are_over(number, law)
    }
  }

  var found = Map<Number, Int>()
  for number in numbers {
    if @raiser(number, law) is some(amendment) { found[number] = amendment }
  }

  found
}

// True if a provision with this number is in doubt.
pub spec fn Doubts.are_over(self, number: Number, law: Law) -> Bool {
  any at, provision in law.provisions {
    provision.holds(number) and any doubt in @raised { doubt.covers(law, at) }
  }
}

// A number that nothing has goes by the one above it, since that's where it would be inserted.
fn Doubts.raiser(self, number: Number, law: Law) -> Int? {
  claim if law.provisions.any(each => each.holds(number)) {
    (result is not none) == @are_over(number, law)
  }

  if @raised.is_empty() { return none }
  holders = law.positions_of(number)
  if holders.is_empty() { return @raiser(try number.parent(), law) }
  for at in holders {
    if @over(law, at).first() is some(doubt) { return doubt.amendment }
  }

  none
}
