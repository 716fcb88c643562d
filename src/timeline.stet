// Applies the amendments in order, and keeps the law as it stood after each.
import time { Date }
import ./acts { Amendment, Instruction, Statute }
import ./ambiguities { Ambiguities }
import ./concerns { Faults, LateConcern, SetAside }
import ./doubts { Doubt, Doubts }
import ./law { Law, Problem }
import ./missed_words
import ./numbers { Number }
import ./provisions { Id, Provision }
import ./steps { Step }
import ./timing { Timing }
import ./turns { Turn }

pub type Timeline {
  pub readonly title: Text,
  pub readonly effective: Date,
  // In the order that they apply, so the one at `i` makes step `i + 1`.
  pub readonly amendments: List<Amendment>,
  // For each amendment, none if it was applied.
  pub readonly set_asides: List<SetAside?>,
  // Where set-aside amendments come to be flagged after their turns.
  pub readonly late_concerns: Map<Id, List<LateConcern>>,
  // For each amendment.
  pub readonly timings: List<Timing>,
  // For each amendment, the numbers that it cites and leaves in doubt, each with the amendment that
  // raised the doubt.
  pub readonly doubted_citations: List<Map<Number, Int>>,
  // For each step.
  pub readonly laws: List<Law>,
}
  claim @set_asides.size == @amendments.size and @laws.size == @amendments.size + 1
  claim @timings.size == @amendments.size and @doubted_citations.size == @amendments.size
  claim every i, timing in @timings {
    every _, step in timing.foreseen { step > i + 1 }
  }
  claim is_in_order(@amendments)
  // An amendment that's set aside changes nothing.
  claim every i in 0..@amendments.size {
    if @set_asides[i] is not none { identical(@laws[i + 1], @laws[i]) }
  }
  // Rule 4: it's flagged on each provision that it names.
  claim every i, each in @set_asides {
    if each is some(found) {
      concerns.covers_targets(found.concerns, @amendments[i], @laws[i])
    }
  }
  claim concerns.covers_late_targets(@late_concerns, @amendments, @laws, @set_asides)
  // No step removes a provision, or rewrites its history.
  claim every i in 0..@amendments.size { @laws[i + 1].follows(@laws[i], i + 1) }
  claim every step, law in @laws { law.is_as_of(step) }

pub proof fn sizes_grow(timeline: Timeline, step: Step) {
  require step <= timeline.amendments.size
  claim every past in 0..=step {
    timeline.laws[past].provisions.size <= timeline.laws[step].provisions.size
  }

  if step > 0 { sizes_grow(timeline, step - 1) }
}

// A provision that's there at one step is there at every later one.
pub proof fn no_provision_is_lost(timeline: Timeline, past: Step, step: Step) {
  require past <= step <= timeline.amendments.size
  claim every was in timeline.laws[past].provisions {
    any provision in timeline.laws[step].provisions { provision.id == was.id }
  }
}

// At any step, the provisions' histories say truly which of them had a number at an earlier one.
pub proof fn history_is_true(timeline: Timeline, past: Step, step: Step, id: Id, number: Number) {
  require past <= step <= timeline.amendments.size
  claim (law.tally(timeline.laws[step].provisions, id, number, past) > 0)
    == timeline.laws[past].gives(id, number)

  if past < step { history_is_true(timeline, past, step - 1, id, number) }
}

// Rule 2 in NOTES.md.
spec fn may_come_before(a: Amendment, b: Amendment) -> Bool {
  if a.effective != b.effective { return a.effective < b.effective }
  if a.passed != b.passed { return a.passed < b.passed }
  a.number <= b.number
}

spec fn is_in_order(amendments: [Amendment]) -> Bool {
  every j in 0..amendments.size {
    every i in 0..j { may_come_before(amendments[i], amendments[j]) }
  }
}

fn put_in_order(edit amendments: List<Amendment>) {
  claim is_in_order(amendments) and is_permutation(amendments, old amendments)

  amendments.sort_with(
    (a, b) => (a.effective, a.passed, a.number) < (b.effective, b.passed, b.number)
  )
}

pub fn Timeline.new(statute: Statute, take amendments: List<Amendment>) -> Timeline {
  // No amendment is dropped or repeated.
  claim is_permutation(result.amendments, old amendments)

  // Each takes its turn on the law that the one before it left, starting from the statute.
  claim result.effective == statute.effective and identical(result.laws[0], Law.enacted(statute))
  claim every i in 0..result.amendments.size {
    identical(
      (result.laws[i + 1], result.set_asides[i]),
      take_turn(
        result.laws[i],
        result.amendments[i],
        result.timings[i],
        Doubts.new(result.amendments[i], result.set_asides[..i]),
        Ambiguities.new(result.turn(i)),
        i + 1,
      ),
    )
  }

  claim every i in 0..result.amendments.size {
    identical(result.timings[i], Timing.new(result.turn(i)))
  }

  claim every i, amendment in result.amendments {
    identical(
      result.doubted_citations[i],
      Doubts.new(amendment, result.set_asides[..i])
        .among(amendment.citations(), result.laws[i + 1]),
    )
  }

  put_in_order(edit amendments)
  var laws: List<Law> = [Law.enacted(statute)], set_asides = List<SetAside?>()
  var timings = List<Timing>(), doubted_citations = List<Map<Number, Int>>()
  for index, amendment in amendments {
    turn = Turn.new(index, amendments, laws, set_asides)
    timing = Timing.new(turn)
    doubts = Doubts.new(amendment, set_asides)
    ambiguities = Ambiguities.new(turn)
    (law, set_aside) = take_turn(laws[index], amendment, timing, doubts, ambiguities, index + 1)
    timings.push(timing)
    doubted_citations.push(doubts.among(amendment.citations(), law))
    laws.push(law)
    set_asides.push(set_aside)
  }

  late_concerns = concerns.late(amendments, laws, set_asides, timings)
  Timeline {
    title: statute.title,
    effective: statute.effective,
    amendments,
    set_asides,
    late_concerns,
    timings,
    doubted_citations,
    laws,
  }
}

// Returns the law after all of the instructions, or none if one of them is refused.
pub spec fn carried_out(
  law: Law,
  instructions: [Instruction],
  ambiguities: Ambiguities,
  step: Step,
) -> Law? {
  last = instructions.last() else return law
  index = instructions.size - 1
  (try carried_out(law, instructions[..index], ambiguities, step)).after(
    last,
    step,
    ambiguities.at(index),
  )
}

// True if the instruction at `index` gets its turn, and has a target that's missing or ambiguous.
pub spec fn is_refused(
  amendment: Amendment,
  index: Int,
  before: Law,
  timing: Timing,
  doubts: Doubts,
  ambiguities: Ambiguities,
  step: Step,
) -> Bool {
  if not 0 <= index < amendment.instructions.size { return false }
  law = carried_out(before, amendment.instructions[..index], ambiguities, step) else return false
  instruction = amendment.instructions[index]
  timing.refusals.has(index) or not law.allows(instruction) or not doubts.allow(instruction, law)
}

// Applies all of the amendment, or none of it.
fn take_turn(
  before: Law,
  amendment: Amendment,
  timing: Timing,
  doubts: Doubts,
  ambiguities: Ambiguities,
  step: Step,
) -> (Law, SetAside?) {
  // It's set aside if an instruction is refused, and for no other reason.
  claim (result.1 is not none) == any index in 0..amendment.instructions.size {
    is_refused(amendment, index, before, timing, doubts, ambiguities, step)
  }

  claim if result.1 is none {
    carried_out(before, amendment.instructions, ambiguities, step) is some(law)
      and identical(result.0, law)
  } else {
    identical(result.0, before)
  }

  claim result.0.follows(before, step)
  claim if result.1 is some(found) { concerns.covers_targets(found.concerns, amendment, before) }

  var after = copy before
  for index, instruction in amendment.instructions {
    invariant carried_out(before, amendment.instructions[..index], ambiguities, step) is some(law)
      and identical(after, law)
    invariant every earlier in 0..index {
      not is_refused(amendment, earlier, before, timing, doubts, ambiguities, step)
    }

    {
      if doubts.objection(instruction, after) is some(problem) { fail problem }
      after.apply(instruction, step, ambiguities.at(index))
      if timing.refusals.at(index) is some(problem) { fail problem }
    } catch problem {
      faults = Faults.new(amendment, doubts, ambiguities, before, step)
      return (
        before,
        SetAside {
          problem,
          concerns: concerns.of(amendment, timing, faults, before),
          misses: missed_words.misses_of(amendment, faults.refusals, step),
          doubt: Frozen.of(Doubt.new(amendment, before, step)),
        },
      )
    }
  }

  (after, none)
}

// Returns the step that's in force on a day.
pub fn Timeline.step_on(self, day: Date) -> Step {
  claim result <= @amendments.size

  // It has every amendment that has taken effect, and no other.
  claim every i in 0..@amendments.size { (i < result) == (@amendments[i].effective <= day) }

  @amendments.find_where(amendment => amendment.effective > day) else @amendments.size
}

// Returns the day that the statute took effect, and each later one on which an amendment did.
pub fn Timeline.effective_dates(self) -> List<Date> {
  var dates =
    [@effective] + @amendments.map(each => each.effective).filter(date => date > @effective)
  dates.dedup()
  dates
}

// Returns the turn that the amendment at `at` had.
pub fn Timeline.turn(self, at: Size) -> Turn {
  require at < @amendments.size

  Turn.new(at, @amendments, @laws, @set_asides)
}

// Returns the amendment whose turn a step was.
pub fn Timeline.maker_of(self, step: Step) -> read Amendment {
  require 1 <= step <= @amendments.size

  @amendments[step - 1]
}

pub fn Timeline.set_aside_at(self, step: Step) -> read SetAside? {
  require 1 <= step <= @amendments.size

  @set_asides[step - 1]
}

pub fn Timeline.last_law(self) -> read Law { @laws[@amendments.size] }

// Returns a provision as the last amendment leaves it, with all of its history.
pub fn Timeline.latest(self, id: Id) -> Frozen<Provision> {
  @as_at(id, @amendments.size) else panic("no provision is removed")
}

pub fn Timeline.as_at(self, id: Id, step: Step) -> Frozen<Provision>? {
  @laws[step].provisions.first_where(each => each.id == id)
}
