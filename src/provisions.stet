// One section or subdivision, and each way that it can be changed.
import ./acts { Draft, Target }
import ./matching
import ./numbers { Number }
import ./spacing
import ./steps { Step }
import ./wording { Wording }

// A provision keeps its id for life, whatever happens to its number.
pub type Id = distinct Size

pub type Change =
  | enacted
  | inserted
  | replaced
  | restated
  | reworded
  | retitled
  | renumbered(from: Number)
  | lost_subdivision(from: Number, to: Number)
  | repealed

// `number` is the one that the provision had after the change.
pub data Mark { step: Step, change: Change, number: Number }

// True if an amendment inserted the provision, or gave it another number than it had.
pub fn Mark.gives_a_number(self) -> Bool {
  @change is :inserted or @change is :renumbered(from) and from != @number
}

// At `step`, citations of `numbers` took the place of a provision's citations from `start` to
// `end`.
pub data Splice { step: Step, start: Size, end: Size, numbers: List<Number> }

pub type Provision {
  pub readonly id: Id,
  pub readonly number: Number,
  pub readonly heading: Text,
  pub readonly wording: Wording,
  // How its citations came to be there, since the wording was last written whole.
  pub readonly splices: List<Frozen<Splice>>,
  pub readonly is_in_force: Bool = true,
  pub readonly history: List<Mark>,
  // When it was last given a new number itself, as opposed to going along with its parent.
  pub readonly renumbered_at: Step = 0,
}
  // The record of its citations never drifts from its wording.
  claim replayed(@splices) == wording.cited(@wording)
  // Its history ends where it stands now.
  claim @history.last() is some(mark)
    and if @is_in_force {
      mark.change is not :repealed and mark.number == @number
    } else {
      mark.change is :repealed
    }
  claim @is_in_force or @wording.is_empty()

// Returns the numbers that the splices leave cited, or none if one of them doesn't fit.
pub spec fn replayed(splices: [Frozen<Splice>]) -> [Number]? {
  last = splices.last() else return []
  numbers = try replayed(splices[..splices.size - 1])
  if not last.start <= last.end <= numbers.size { return none }
  numbers[..last.start] + last.numbers + numbers[last.end..]
}

pub fn Provision.new(id: Id, draft: Draft, step: Step) -> Provision {
  change: Change = if step == 0 { :enacted } else { :inserted }
  Provision {
    id,
    number: draft.number,
    heading: draft.heading,
    wording: draft.wording,
    splices: written_whole(draft.wording, step),
    history: [Mark { step, change, number: draft.number }],
  }
}

pub fn Provision.holds(self, number: Number) -> Bool { @is_in_force and @number == number }

pub spec fn Provision.has_had(self, number: Number) -> Bool {
  any mark in @history { mark.number == number }
}

// Returns the mark with which it first got the number.
pub fn Provision.arrival(self, number: Number) -> Mark? {
  @history.first_where(mark => mark.number == number)
}

pub fn Provision.answers_to(self, target: Target) -> Bool {
  claim if result { @is_in_force and @number == target.number }
  claim if @is_in_force and @number == target.number and target.quote is none { result }

  if not @is_in_force or @number != target.number { return false }
  quote = target.quote else return true
  matching.fits(quote, @heading, @wording)
}

// Returns none if it wasn't in force at that step.
pub fn Provision.number_at(self, step: Step) -> Number? {
  mark = try @history.last_where(mark => mark.step <= step)
  if mark.change is :repealed { none } else { mark.number }
}

// True if its history is in order, and it has nothing from after `step`.
pub spec fn Provision.is_as_of(self, step: Int) -> Bool {
  (every splice in @splices { splice.step <= step }) and every j, mark in @history {
    mark.step <= step and every i in 0..j { @history[i].step <= mark.step }
  }
}

// With no heading in the draft, the old one stays.
pub fn Provision.replace(edit self, draft: Draft, step: Step) {
  proved require @is_in_force

  if not draft.heading.is_empty() { @heading = draft.heading }
  @wording = draft.wording
  @splices = written_whole(draft.wording, step)
  @history.push(Mark { step, change: :replaced, number: @number })
}

// For the target of a restatement. With no heading in the draft, the old one stays.
pub fn Provision.restate(edit self, draft: Draft, step: Step) {
  proved require @is_in_force

  if not draft.heading.is_empty() { @heading = draft.heading }
  @replace_all_words(draft.wording, step)
  @note_restatement(step)
}

// For a subdivision that pairs with the draft. Its history gets just what changes.
pub fn Provision.conform_to(edit self, draft: Draft, step: Step) {
  require @is_in_force

  // It's the same provision, and reads as it's written.
  claim @id == old @id and @is_in_force
  claim @number == draft.number and @heading == draft.heading and @wording == draft.wording

  // If it's written as it stood, nothing changes but the record of its citations.
  claim if old @number == draft.number
      and old @heading == draft.heading
      and old @wording == draft.wording {
    identical(self, Provision { ..old self, splices: @splices })
  }

  if @number != draft.number { @renumber(draft.number, step) }
  if @heading != draft.heading { @retitle(draft.heading, step) }
  if @wording != draft.wording {
    @history.push(Mark { step, change: :reworded, number: @number })
  }

  @replace_all_words(draft.wording, step)
}

// The old citations count as quoted, so the new ones may keep their ties, or correct them. That's
// recorded even if the words are the same, since the drafter may never have seen the old ones.
fn Provision.replace_all_words(edit self, words: Wording, step: Step) {
  proved require @is_in_force

  (end, numbers) = (wording.citations(@wording).size, wording.citations(words))
  if end > 0 or not numbers.is_empty() {
    @splices.push(Frozen.of(Splice { step, start: 0, end, numbers }))
  }

  @wording = words
}

pub fn Provision.note_restatement(edit self, step: Step) {
  require @is_in_force

  @history.push(Mark { step, change: :restated, number: @number })
}

// Puts `words` in place of the tokens from `start` to `end`.
pub fn Provision.reword(edit self, start: Size, end: Size, words: Wording, step: Step) {
  proved require start < end <= @wording.size

  earlier = wording.citations(@wording[..start]).size
  @splices.push(Frozen.of(Splice {
    step,
    start: earlier,
    end: earlier + wording.citations(@wording[start..end]).size,
    numbers: wording.citations(words),
  }))

  @wording = spacing.spliced(@wording, start, end, words)
  @history.push(Mark { step, change: :reworded, number: @number })
}

pub fn Provision.retitle(edit self, heading: Str, step: Step) {
  proved require @is_in_force

  @heading = heading
  @history.push(Mark { step, change: :retitled, number: @number })
}

// A subdivision that's moved out takes its own history with it, so the move is recorded here too.
pub fn Provision.lose_subdivision(edit self, from: Number, to: Number, step: Step) {
  if @is_in_force {
    @history.push(Mark { step, change: :lost_subdivision(from, to), number: @number })
  }
}

pub fn Provision.repeal(edit self, step: Step) {
  @is_in_force = false
  @wording.clear()
  @splices.clear()
  @history.push(Mark { step, change: :repealed, number: @number })
}

// One that has been repealed goes along with its parent, but its history is over.
pub fn Provision.renumber(edit self, take number: Number, step: Step) {
  from = replace(edit @number, number)
  if @is_in_force {
    @history.push(Mark { step, change: :renumbered(from), number: @number })
  }
}

pub fn Provision.note_own_renumbering(edit self, step: Step) { @renumbered_at = step }

fn written_whole(words: Wording, step: Step) -> List<Frozen<Splice>> {
  [Frozen.of(Splice { step, start: 0, end: 0, numbers: wording.citations(words) })]
}
