// The statute as it stands at one step, and what each instruction does to it.
import ./acts { Draft, Instruction, Passage, Phrase, Place, Statute, Target, Was }
import ./handovers { Handovers, Holding }
import ./matching
import ./numbers { Number }
import ./provisions { Id, Mark, Provision }
import ./restating { Fate, Plan }
import ./steps { Step }
import ./wording { Token, Wording }

// Provisions are in reading order, with subdivisions after their parent. One that's repealed stays
// in its place, with no wording. Each is Frozen so that the steps can share it.
pub type Law {
  pub readonly provisions: List<Frozen<Provision>>,
  // For the last step that had a restatement.
  pub readonly handovers: Frozen<Handovers>,
}
  // The ids count up from 0 and none is shared, so a law that's no smaller has lost no provision.
  claim every id: Id {
    @provisions.count(each => each.id == id) == if id.value < @provisions.size { 1 } else { 0 }
  }

// Why an instruction can't be carried out.
pub type Problem =
  | missing(Target)
  | ambiguous(Target, count: Size)
  | crossed(Target, by_amendment: Int)
  | quote_shared(Target)
  | in_doubt(InDoubt)
  | words_missing(Target, words: Text)
  | words_ambiguous(Target, words: Text, count: Size)
  | words_moved(MovedWords)
  | renumbered_twice(Target)
  | moved_into_itself(Target)
  | paired_twice(Target)
  | paired_from_outside(Target, restated: Target)

// An amendment that was set aside would have given `number` to another provision. That was the
// number of the target, or of a provision above it.
pub data InDoubt {
  target: Target,
  // True if the target's quote doesn't fit the provision that has its number.
  is_missing: Bool,
  by_amendment: Int,
  number: Number,
  // Ways to name the provisions that may have been meant.
  suggestions: List<Target>,
}

// On the day of passing the words to replace were in `meant`, which was numbered `from`. At the
// amendment's turn they're in another provision, which is numbered `to`.
pub data MovedWords { words: Text, meant: Origin, from: Number, to: Number }

pub fn Law.empty() -> Law {
  Law { provisions: [], handovers: Frozen.of(Handovers.new()) }
}

pub fn Law.enacted(statute: Statute) -> Law {
  claim result.is_as_of(0)

  var law = Law.empty()
  law.add(0, statute.drafts, 0)
  law
}

pub spec fn Law.is_as_of(self, step: Int) -> Bool {
  every each in @provisions { each.is_as_of(step) }
}

// Returns the provisions in force that have the number.
pub spec fn Law.holders(self, number: Number) -> [Id] {
  @provisions.filter(each => each.holds(number)).map(each => each.id)
}

// True if the provision with this id is in force with this number.
pub spec fn Law.gives(self, id: Id, number: Number) -> Bool {
  any each in @provisions { each.id == id and each.holds(number) }
}

// Returns 1 if the history of the provision with this id says that it had the number at `step`.
pub spec fn tally(provisions: [Frozen<Provision>], id: Id, number: Number, step: Step) -> Int {
  provisions.count(each => each.id == id and each.number_at(step) == number)
}

// True if the changes since `earlier` were all made at `step`. They've removed no provision, and
// haven't altered the record of who had which number before.
pub spec fn Law.follows(self, earlier: Law, step: Step) -> Bool {
  @provisions.size >= earlier.provisions.size
    and (if earlier.is_as_of(step) { @is_as_of(step) })
    and every past in 0..step {
      every id: Id {
        every number: Number {
          tally(@provisions, id, number, past) == tally(earlier.provisions, id, number, past)
        }
      }
    }
}

pub proof fn ids_differ(law: Law) {
  claim every j in 0..law.provisions.size {
    every i in 0..j { law.provisions[i].id != law.provisions[j].id }
  }
}

// A provision's id depends on what was inserted before it, so it may differ in the law that a
// drafter saw. This doesn't. `rank` tells apart those that one act inserted with the same number.
pub data Origin { mark: Mark, rank: Size }

pub fn Law.origin_of(self, provision: Provision) -> Origin {
  mark = provision.history[0]
  rank = @provisions.count(each => each.id.value < provision.id.value and each.history[0] == mark)
  Origin { mark, rank }
}

pub fn Law.position_by(self, origin: Origin) -> Size? {
  @provisions.find_where(each => each.history[0] == origin.mark and @origin_of(each) == origin)
}

// Returns the position just past the last subdivision of the provision at `at`.
pub fn Law.end_of(self, at: Size) -> Size {
  require at < @provisions.size
  claim at < result <= @provisions.size

  depth = @provisions[at].number.depth()
  var end = at + 1
  while end < @provisions.size and @provisions[end].number.depth() > depth { end += 1 }
  end
}

// True if the provision at `at` is the one at `outer`, or a subdivision of it.
pub spec fn Law.encloses(self, outer: Int, at: Int) -> Bool {
  0 <= outer <= at < @provisions.size and every i in outer + 1..=at {
    @provisions[i].number.depth() > @provisions[outer].number.depth()
  }
}

// Returns `at`, and then the position of each provision above that one.
pub fn Law.lineage(self, at: Size) -> List<Size> {
  require at < @provisions.size
  claim every outer: Size { result.has(outer) == @encloses(outer, at) }

  var found: List<Size> = [at], depth = @provisions[at].number.depth(), outer = at
  while outer > 0 and depth > 0 {
    invariant every i in outer..=at { @provisions[i].number.depth() >= depth }
    invariant any i in outer..=at { @provisions[i].number.depth() == depth }
    invariant every i: Size { found.has(i) == (i >= outer and @encloses(i, at)) }

    outer -= 1
    if @provisions[outer].number.depth() < depth {
      found.push(outer)
      depth = @provisions[outer].number.depth()
    }
  }

  found
}

// Returns the positions of the provisions in force that have the number.
pub fn Law.positions_of(self, number: Number) -> List<Size> {
  claim every at: Size {
    result.has(at) == (at < @provisions.size and @provisions[at].holds(number))
  }

  var positions = List<Size>()
  for at, provision in @provisions {
    if provision.holds(number) { positions.push(at) }
  }

  positions
}

// Returns the positions of the provisions in force that have the number, or one below it.
pub fn Law.positions_within(self, number: Number) -> List<Size> {
  var positions = List<Size>()
  for start in @positions_of(number) {
    for at in start..@end_of(start) {
      if @provisions[at].is_in_force { positions.push(at) }
    }
  }

  positions
}

fn Law.holdings_within(self, number: Number) -> List<Holding> {
  @positions_within(number)
    .map(at => Holding { id: @provisions[at].id, number: @provisions[at].number })
}

pub spec fn Law.has_just_one(self, target: Target) -> Bool {
  @provisions.count(provision => provision.answers_to(target)) == 1
}

// Returns the position of the one provision that answers to the target.
fn Law.find(self, target: Target) -> Size {
  claim succeeds == @has_just_one(target)
  claim if succeeds {
    result < @provisions.size and @provisions[result].answers_to(target)
  }

  claim if succeeds { result == @position_of(target) }

  count = @provisions.count(provision => provision.answers_to(target))
  if count > 1 { fail Problem.ambiguous(target, count) }
  @provisions.find_where(provision => provision.answers_to(target))
    else fail Problem.missing(target)
}

fn Law.find_place(self, place: Place) -> Size {
  match place {
    :after(anchor) | :last_in(anchor) => @end_of(@find(anchor))
    :before(anchor) => @find(anchor)
    :last => @provisions.size
  }
}

spec fn Law.position_of(self, target: Target) -> Int {
  @provisions.find_where(provision => provision.answers_to(target)) else -1
}

// Returns the positions of the provision that answers to the target, and of its subdivisions.
spec fn Law.extent_of(self, target: Target) -> (Int, Int) {
  at = @provisions.find_where(provision => provision.answers_to(target)) else return (0, 0)
  (at, @end_of(at))
}

spec fn times_among(provisions: [Frozen<Provision>], words: [Token]) -> Int {
  provisions.sum(provision => matching.times_in(provision.wording, words))
}

spec fn Law.has_words_once(self, target: Target, words: [Token]) -> Bool {
  (start, end) = @extent_of(target)
  times_among(@provisions[start..end], words) == 1
}

spec fn Law.are_different(self, pairs: [(Target, Number)]) -> Bool {
  every j in 0..pairs.size {
    every i in 0..j { @position_of(pairs[i].0) != @position_of(pairs[j].0) }
  }
}

spec fn Law.is_outside(self, place: Place, target: Target) -> Bool {
  (start, end) = @extent_of(target)
  not (place.anchor() is some(anchor) and start <= @position_of(anchor) < end)
}

// True if each `was` names a subdivision of the target, and no two name the same one.
spec fn Law.can_pair(self, target: Target, named: [Was]) -> Bool {
  (start, end) = @extent_of(target)
  every j, was in named {
    start < @position_of(was.target) < end
      and every i in 0..j { @position_of(named[i].target) != @position_of(was.target) }
  }
}

// True if the instruction's targets are sound: nothing that it names is missing or ambiguous.
pub spec fn Law.allows(self, instruction: Instruction) -> Bool {
  if not every target in instruction.targets() { @has_just_one(target) } { return false }
  match instruction {
    :reword(target, words, _) => @has_words_once(target, words)
    :renumber(pairs) => @are_different(pairs)
    :move(target, _, place) => @is_outside(place, target)
    :restate(target, _, named) => @can_pair(target, named)
    :insert(_, _) | :replace(_, _) | :retitle(_, _) | :repeal(_) => true
  }
}

// Returns none if the instruction is refused. Claims use this, since they can't edit a Law.
pub fn Law.after(
  self,
  instruction: Instruction,
  step: Step,
  ambiguous: Set<Number> = Set(),
) -> Law? {
  var law = copy self
  law.apply(instruction, step, ambiguous) catch _ { return none }
  law
}

// A failure may leave the instruction half done, so the caller works on a copy. A restatement
// doesn't pair by number alone where the number is `ambiguous`.
pub fn Law.apply(edit self, instruction: Instruction, step: Step, ambiguous: Set<Number> = Set())
    fails Problem {
  // It never guesses: each provision that the instruction names was there, and just once.
  claim if succeeds {
    every target in instruction.targets() { (old self).has_just_one(target) }
  }

  // An instruction is carried out whenever its targets are sound.
  claim succeeds == (old self).allows(instruction)
  claim @follows(old self, step)

  match instruction {
    :insert(passage, place) => @add(@find_place(place), passage.drafts(), step)
    :replace(target, passage) => @replace(@find(target), passage, step)
    :restate(target, passage, named) => @restate(target, passage, named, ambiguous, step)
    :reword(target, before, after) => @reword(target, before, after, step)
    :retitle(target, heading) => @retitle(@find(target), heading, step)
    :repeal(target) => {
      at = @find(target)
      @repeal(at, @end_of(at), step)
    }
    :renumber(pairs) => @renumber(pairs, step)
    :move(target, to, place) => @move(target, to, place, step)
  }
}

fn Law.add(edit self, at: Size, drafts: [Draft], step: Step) {
  claim @follows(old self, step)

  first_id = @provisions.size
  following = @provisions.split_off(at)
  for offset, draft in drafts {
    @provisions.push(Frozen.of(Provision.new(Id(first_id + offset), draft, step)))
  }

  @provisions.append(following)
}

// The new subdivisions are new provisions, since nothing says that they match the old ones.
fn Law.replace(edit self, at: Size, passage: Passage, step: Step) {
  proved require at < @provisions.size and @provisions[at].is_in_force
  claim @follows(old self, step)

  end = @end_of(at)
  @repeal(at + 1, end, step)
  @add(end, passage.subdivisions, step)
  @provisions[at].edit_value(provision => provision.replace(passage.head, step))
}

// Returns the position of the provision that each `was` names.
fn Law.find_named(self, target: Target, named: [Was]) -> List<Size> {
  claim succeeds
    == (@has_just_one(target)
      and (every was in named { @has_just_one(was.target) })
      and @can_pair(target, named))

  start = @find(target)
  end = @end_of(start)
  var positions = List<Size>()
  for was in named {
    at = @find(was.target)
    if not start < at < end { fail Problem.paired_from_outside(was.target, target) }
    if positions.has(at) { fail Problem.paired_twice(was.target) }
    positions.push(at)
  }

  positions
}

fn Law.restate(
  edit self,
  target: Target,
  passage: Passage,
  named: [Was],
  ambiguous: Set<Number>,
  step: Step,
) {
  claim succeeds
    == ((old self).has_just_one(target)
      and (every was in named { (old self).has_just_one(was.target) })
      and (old self).can_pair(target, named))
  claim @follows(old self, step)

  at = @find(target)
  end = @end_of(at)
  positions = @find_named(target, named)
  stated = List.filled_by(named.size, i => (Size(positions[i] - at), named[i].at))
  before = @holdings_within(target.number)
  plan = Plan.new(@provisions[at..end], passage, stated, ambiguous)
  @provisions[at].edit_value(provision => provision.restate(passage.head, step))
  for (offset, fate) in plan.fates {
    invariant @follows(old self, step)

    @give_fate(at + offset, fate, step)
  }

  @add(end, plan.inserted, step)
  @arrange(at, plan.order)
  after = @holdings_within(target.number)
  @handovers.edit_value(record => record.note(before, after, step))
}

fn Law.give_fate(edit self, at: Size, fate: Fate, step: Step) {
  claim @follows(old self, step)

  match fate {
    :paired(pair) => {
      @conform(at, pair.draft, step)
      for (from, to) in pair.departures { @lose_subdivision(at, from, to, step) }

      if pair.is_rearranged { @note_restatement(at, step) }
      if pair.is_renumbered_itself { @note_own_renumbering(at, step) }
    }
    :repealed(number) => {
      @repeal(at, at + 1, step)
      @give_number(at, number, step)
    }
  }
}

// Reorders the provisions from `start` on. `order` has each one's offset from there.
fn Law.arrange(edit self, start: Size, order: [Size]) {
  claim is_permutation(@provisions, old @provisions)

  var ranks = Map<Id, Size>()
  for rank, offset in order { ranks[@provisions[start + offset].id] = rank }
  @provisions[start..start + order.size].sort_by(each => ranks[each.id])
}

fn Law.reword(edit self, target: Target, before: Phrase, after: Wording, step: Step) {
  claim succeeds == ((old self).has_just_one(target) and (old self).has_words_once(target, before))
  claim @follows(old self, step)

  first = @find(target)
  var found = List<(Size, Size)>()
  for at in first..@end_of(first) {
    invariant found.size == times_among(@provisions[first..at], before)

    found.append(matching.occurrences(@provisions[at].wording, before).map(start => (at, start)))
  }

  words = wording.plain_text(before)
  if found.size > 1 { fail Problem.words_ambiguous(target, words, found.size) }
  (at, start) = found.first() else fail Problem.words_missing(target, words)
  @provisions[at].edit_value(provision => provision.reword(start, start + before.size, after, step))
}

fn Law.retitle(edit self, at: Size, heading: Str, step: Step) {
  proved require at < @provisions.size and @provisions[at].is_in_force
  claim @follows(old self, step)

  @provisions[at].edit_value(provision => provision.retitle(heading, step))
}

fn Law.repeal(edit self, start: Size, end: Size, step: Step) {
  claim @follows(old self, step)

  for at in start..end {
    invariant @follows(old self, step)

    if @provisions[at].is_in_force {
      @provisions[at].edit_value(provision => provision.repeal(step))
    }
  }
}

// Every target is found before any number changes, so that two provisions can swap.
fn Law.renumber(edit self, pairs: [(Target, Number)], step: Step) {
  claim succeeds
    == ((every pair in pairs { (old self).has_just_one(pair.0) })
      and (old self).are_different(pairs))
  claim @follows(old self, step)

  var positions = List<Size>()
  for (target, _) in pairs {
    at = @find(target)
    if positions.has(at) { fail Problem.renumbered_twice(target) }
    positions.push(at)
  }

  // A subdivision that's renumbered along with its parent goes straight to the number it ends with.
  var numbers = Map<Size, Number>()
  for index, start in positions {
    outer = copy (numbers.get(start) else @provisions[start].number)
    to = outer.relabeled(pairs[index].1)
    for at in start..@end_of(start) {
      numbers[at] = (numbers.get(at) else @provisions[at].number).carried(outer, to)
    }
  }

  for at, number in numbers { @give_number(at, number, step) }
  for index, (target, to) in pairs {
    if to != target.number { @note_own_renumbering(positions[index], step) }
  }
}

fn Law.move(edit self, target: Target, to: Number, place: Place, step: Step) {
  claim succeeds
    == ((old self).has_just_one(target)
      and (if place.anchor() is some(anchor) { (old self).has_just_one(anchor) })
      and (old self).is_outside(place, target))
  claim @follows(old self, step)

  start = @find(target)
  end = @end_of(start)
  if place.anchor() is some(anchor) and start <= @find(anchor) < end {
    fail Problem.moved_into_itself(target)
  }

  destination = @find_place(place)
  if @parent_of(start) is some(parent) and not @would_be_under(parent, destination, to) {
    @lose_subdivision(parent, target.number, to, step)
  }

  for at in start..end {
    @give_number(at, @provisions[at].number.carried(target.number, to), step)
  }

  if to != target.number { @note_own_renumbering(start, step) }
  @shift(start, end, destination)
}

fn Law.parent_of(self, at: Size) -> Size? {
  depth = @provisions[at].number.depth()
  @provisions[..at].find_last_where(each => each.number.depth() < depth)
}

// True if a provision with this number, put at `destination`, would be under the one at `outer`.
fn Law.would_be_under(self, outer: Size, destination: Size, number: Number) -> Bool {
  outer < destination <= @end_of(outer) and number.depth() > @provisions[outer].number.depth()
}

fn Law.lose_subdivision(edit self, at: Size, from: Number, to: Number, step: Step) {
  claim @follows(old self, step)

  @provisions[at].edit_value(provision => provision.lose_subdivision(from, to, step))
}

// Takes out the provisions from `start` to `end`, and puts them before the one at `destination`.
fn Law.shift(edit self, start: Size, end: Size, destination: Size) {
  claim is_permutation(@provisions, old @provisions)

  moved = copy @provisions[start..end]
  @provisions.remove_range(start, end)
  following =
    @provisions.split_off(if destination >= end { destination - moved.size } else { destination })
  @provisions.append(moved)
  @provisions.append(following)
}

fn Law.give_number(edit self, at: Size, number: Number, step: Step) {
  claim @follows(old self, step)

  @provisions[at].edit_value(provision => provision.renumber(number, step))
}

fn Law.note_own_renumbering(edit self, at: Size, step: Step) {
  claim @follows(old self, step)

  @provisions[at].edit_value(provision => provision.note_own_renumbering(step))
}

fn Law.conform(edit self, at: Size, draft: Draft, step: Step) {
  claim @follows(old self, step)

  @provisions[at].edit_value(provision => provision.conform_to(draft, step))
}

fn Law.note_restatement(edit self, at: Size, step: Step) {
  claim @follows(old self, step)

  @provisions[at].edit_value(provision => provision.note_restatement(step))
}
