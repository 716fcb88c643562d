// Checks for the harm that rule 9 is there to prevent, without looking at how it's worked out.
// Each amendment is tried on the law that its drafter saw, to find what its numbers stood for.
import ./acts { Instruction, Target }
import ./ambiguities { Ambiguities }
import ./flags { Flags }
import ./law { Law }
import ./numbers { Number }
import ./orders { Act, Body, Name, Order, timeline_of }
import ./provisions { Id, Provision }
import ./references
import ./sketches { Restatings, Sketches }
import ./timeline { Timeline }

// A provision's id depends on what was inserted before it, but where it came from doesn't.
data Origin { step: Size, number: Number }

fn origin(provision: Provision) -> Origin {
  Origin { step: provision.history[0].step, number: provision.history[0].number }
}

fn named(law: Law, target: Target) -> List<Origin> {
  law.provisions.filter(each => each.answers_to(target)).map(each => origin(each))
}

// A restatement's line may pair in one version of the law, and be inserted in another. Whoever goes
// on to name it means that line in both. So a replay also notes which lines each provision has
// been, by their step, their instruction and their place in it.
type Replay { law: Law, lines: Map<(Size, Size, Size), Origin> = Map() }

// Applies one instruction of the amendment at `at`.
fn Replay.apply(edit self, timeline: Timeline, at: Size, place: Size) {
  instruction = timeline.amendments[at].instructions[place]
  :restate(target, _, _) = instruction else return @law.apply(instruction, at + 1)
  found = @law.provisions.find_where(each => each.answers_to(target))
  ambiguities = Ambiguities.new(timeline.turn(at))
  @law.apply(instruction, at + 1, ambiguities.at(place))
  start = found else panic("it was restated")
  for line, provision in @law.provisions[start..@law.end_of(start)].filter(
    each => each.is_in_force
  ) {
    if line > 0 { @lines[(at + 1, place, line)] = origin(provision) }
  }
}

// Returns none if the chosen amendments can't be applied by themselves.
fn Replay.new(timeline: Timeline, is_chosen: fn(Size) -> Bool) -> Replay? {
  var replay = Replay { law: timeline.laws[0] }
  for index, other in timeline.amendments {
    if not is_chosen(index) or timeline.set_asides[index] is not none { continue }
    for place in 0..other.instructions.size {
      replay.apply(timeline, index, place) catch _ { return none }
    }
  }

  replay
}

fn Replay.is_same(self, mine: Origin, other: Replay, theirs: Origin) -> Bool {
  mine == theirs or @lines.any((line, each) => each == mine and other.lines.get(line) == theirs)
}

// Replays the amendments that the drafter knew of.
fn law_at_passing(timeline: Timeline, at: Size) -> Replay? {
  own = timeline.amendments[at]
  Replay.new(timeline, index => {
    other = timeline.amendments[index]
    max(other.passed, other.effective) <= own.passed
      and (index < at or other.effective > own.effective)
  })
}

fn expect_meaning_kept(timeline: Timeline, at: Size) {
  if timeline.set_asides[at] is not none { return }
  var seen = law_at_passing(timeline, at) else return
  var actual = Replay.new(timeline, index => index < at) else panic("they were applied")
  for place, instruction in timeline.amendments[at].instructions {
    for target in instruction.targets() {
      if named(seen.law, target) is [meant] {
        expect named(actual.law, target) is [found] and seen.is_same(meant, actual, found)
      }
    }

    seen.apply(timeline, at, place) catch _ { return }
    actual.apply(timeline, at, place)
  }

  for step in at + 1..=timeline.amendments.size {
    for reference in references.at_step(timeline, step) {
      :sound(id) = reference.verdict() else continue
      if reference.citation.written != at + 1 { continue }
      if named(seen.law, Target { number: reference.citation.number }) is [meant] {
        expect seen.is_same(meant, actual, origin(timeline.latest(id)))
      }
    }
  }
}

test "no instruction lands on, and no reference passes for, what its drafter didn't mean" (
  sketches: Sketches,
) {
  timeline = timeline_of(sketches.filled_in())
  for at in 0..timeline.amendments.size { expect_meaning_kept(timeline, at) }
}

test "a drafter's meaning is kept, or flagged, when the amendments keep restating one section" (
  restatings: Restatings,
) {
  timeline = timeline_of(restatings.filled_in())
  for at in 0..timeline.amendments.size {
    expect_meaning_kept(timeline, at)
    expect_flagged_where_meant(timeline, at)
  }
}

test "no amendment lands on another provision than its number named when it was passed" (
  sketches: Sketches,
) {
  timeline = timeline_of(sketches.filled_in())
  for index, amendment in timeline.amendments {
    if timeline.set_asides[index] is not none { continue }
    at_passing = timeline.laws[min(timeline.step_on(amendment.passed), index)]
    for target in amendment.instructions[0].targets() {
      then = at_passing.provisions.filter(each => each.answers_to(target)).map(each => each.id)
      now = timeline.laws[index].provisions
        .filter(each => each.answers_to(target))
        .map(each => each.id)
      expect then.is_empty() or then == now
    }
  }
}

fn name(path: [Int]) -> Name { Name { path } }

fn each_shuffle(label: Str) -> Order {
  body = Body { name: label, cites: [2] }
  each(
    Order.renumber([(name([1, 1]), 2), (name([1, 2]), 1)]),
    Order.renumber([(name([1]), 3), (name([3]), 1)]),
    Order.renumber([(name([1]), 4)]),
    Order.renumber([(Name { path: [1], quote: "The a" }, 4)]),
    Order.move(name([1, 1]), [4], :unsaid),
    Order.insert([1], :unsaid, body),
    Order.insert([4], :unsaid, Body { ..body, has_part: true }),
    Order.renumber([(name([4]), 5)]),
  )
}

// Generated acts seldom reach the same provision in the same few years.
test "a drafter's meaning is kept when the amendment renumbers a provision that another is shuffling" {
  (passed, effective) = each((2001, 2004), (2004, 2001))
  path: List<Int> = each([1, 1], [4], [4, 1])
  last = each(
    Order.retitle(name(path), "New"),
    Order.insert([9], :unsaid, Body { name: "z", cites: path }),
  )
  timeline = timeline_of([
    Act { number: 1, passed, effective, orders: [each_shuffle("x"), last] },
    Act { number: 2, passed: 2002, effective: 2002, orders: [each_shuffle("y")] },
  ])
  for at in 0..2 { expect_meaning_kept(timeline, at) }
}

// No. 1 names a provision that two others may shuffle. Each of those is law on the day that it's
// passed or isn't, and applies before it or after.
fn each_three_way_contest() -> Timeline {
  path: List<Int> = each([1, 1], [4], [4, 1], [3, 1, 1])
  order = each(
    Order.retitle(name(path), "New"),
    Order.retitle(Name { path, quote: "The" }, "New"),
    Order.insert([9], :unsaid, Body { name: "z", cites: path }),
  )
  (passed, effective) = each((2005, 2007), (2005, 2003))
  first = each((2001, 2001), (2009, 2001), (2004, 2004))
  second = each((2002, 2002), (2009, 2002), (2004, 2004), (2004, 2006))
  timeline_of([
    Act { number: 1, passed, effective, orders: [order] },
    Act { number: 2, passed: first.0, effective: first.1, orders: [each_shuffle("x")] },
    Act { number: 3, passed: second.0, effective: second.1, orders: [each_shuffle("y")] },
  ])
}

test "a drafter's meaning is kept when two other amendments shuffle the target, whichever were known" {
  timeline = each_three_way_contest()
  for at in 0..3 { expect_meaning_kept(timeline, at) }
}

test "a drafter's meaning is kept when the amendment cites a number that's only used after its turn" {
  citing = Order.replace(name([2]), Body { name: "z", cites: each([4], [4, 1], [1, 3]) })
  (passed, effective) = each((2001, 2003), (2004, 2001))
  timeline = timeline_of([
    Act { number: 1, passed, effective, orders: [citing] },
    Act { number: 2, passed: 2002, effective: 2002, orders: [each_shuffle("w")] },
    Act {
      number: 3,
      passed: 2003,
      effective: 2003,
      orders: [each_shuffle("x"), each_shuffle("y")],
    },
  ])
  for at in 0..3 { expect_meaning_kept(timeline, at) }
}

// True if an amendment that wasn't law when the one at `at` was passed made `step`, before its
// turn.
fn is_unseen(timeline: Timeline, at: Size, step: Size) -> Bool {
  if not 1 <= step <= at { return false }
  other = timeline.maker_of(step)
  max(other.passed, other.effective) > timeline.amendments[at].passed
}

// Returns the steps at which the provision's number changed.
fn renumberings(provision: Provision) -> List<Size> {
  provision.history
    .filter(mark => mark.change is :renumbered(from) and from != mark.number)
    .map(mark => mark.step)
}

// True if no other provision had ever had the number that this one was inserted with.
fn was_first(timeline: Timeline, provision: Provision) -> Bool {
  first = provision.history[0]
  timeline.laws[..first.step + 1].all(law => {
    law.provisions.all(each => each.id == provision.id or not each.holds(first.number))
  })
}

fn gives_out(instructions: [Instruction], number: Number) -> Bool {
  instructions.any(each => each.gives_out(number))
}

// A number that named nothing for the drafter can only stand for the first provision ever to be
// inserted with it. And none stands for a provision that was renumbered to it unseen.
fn expect_no_newcomer(timeline: Timeline, at: Size) {
  if timeline.set_asides[at] is not none { return }
  instructions = timeline.amendments[at].instructions
  seen = Replay.new(timeline, index => index < at and not is_unseen(timeline, at, index + 1))
  var actual = Replay.new(timeline, index => index < at) else panic("they were applied")
  var reached = List<(Number, Frozen<Provision>)>()
  for place, instruction in instructions {
    for target in instruction.targets() {
      if target.quote is not none or gives_out(instructions[..place], target.number) { continue }
      found = actual.law.provisions.first_where(each => each.answers_to(target))
        else panic("it was applied")
      expect not (renumberings(found).last() is some(step) and is_unseen(timeline, at, step))
      reached.push((target.number, found))
    }

    actual.apply(timeline, at, place)
  }

  for reference in references.at_step(timeline, at + 1) {
    :sound(id) = reference.verdict() else continue
    citation = reference.citation
    if citation.written != at + 1 or citation.kind is :correction { continue }
    if gives_out(instructions, citation.number) { continue }
    reached.push((citation.number, timeline.latest(id)))
  }

  for (number, provision) in reached {
    if named(seen?.law else return, Target { number }).is_empty() {
      expect not renumberings(provision).any(step => is_unseen(timeline, at, step))
      expect was_first(timeline, provision)
    }
  }
}

test "a number alone never reaches a provision that came by it unseen, but for a first insertion" (
  sketches: Sketches,
  restatings: Restatings,
) {
  for acts in [sketches.filled_in(), restatings.filled_in()] {
    timeline = timeline_of(acts)
    for at in 0..timeline.amendments.size { expect_no_newcomer(timeline, at) }
  }
}

test "a number alone reaches no newcomer when two other amendments shuffle it, whichever were known" {
  timeline = each_three_way_contest()
  for at in 0..3 { expect_no_newcomer(timeline, at) }
}

test "a number alone reaches no newcomer if it was freed before passing, or by the amendment itself" {
  freeing = Order.repeal(Name { path: [1], quote: "The a" })
  (before, own): (Order, List<Order>) =
    each((freeing, []), (Order.retitle(name([2]), "Other"), [freeing]))
  path: List<Int> = each([1], [1, 1])
  last = each(
    Order.retitle(name(path), "New"),
    Order.insert([9], :unsaid, Body { name: "z", cites: path }),
  )
  meanwhile = each(each_shuffle("x"), Order.renumber([(name([3]), 1)]))
  timeline = timeline_of([
    Act { number: 1, passed: 2001, effective: 2001, orders: [before] },
    Act { number: 2, passed: 2003, effective: 2003, orders: [meanwhile] },
    Act { number: 3, passed: 2002, effective: 2004, orders: own + [last] },
  ])
  expect_no_newcomer(timeline, 2)
}

// Returns what happens if No. 1 is set aside, and what would if it weren't. No. 3 has the order.
fn each_failed_shuffle(order: Order) -> (Timeline, Timeline) {
  shuffle = Act {
    number: 1,
    passed: 2001,
    effective: 2001,
    orders: [each_shuffle("x"), each_shuffle("y")],
  }

  meanwhile = each(
    Order.retitle(name([2]), "Other"),
    Order.renumber([(Name { path: [1], quote: "The a" }, 7)]),
  )
  later: List<Act> = [
    Act { number: 2, passed: 2002, effective: 2002, orders: [meanwhile] },
    Act { number: 3, passed: 2003, effective: 2003, orders: [order] },
  ]
  failed = Act { ..shuffle, orders: shuffle.orders + [Order.repeal(name([99]))] }
  (timeline_of([failed] + later), timeline_of([shuffle] + later))
}

fn each_shuffled_path() -> List<Int> { each([1], [3], [1, 1], [3, 1, 1], [7, 2]) }

test "no instruction lands on the wrong provision when its drafter believed in a set-aside amendment" {
  quote: Text? = each(none, "The")
  (actual, believed) =
    each_failed_shuffle(:retitle(Name { path: each_shuffled_path(), quote }, "New"))
  target = actual.amendments[2].instructions[0].targets()[0]
  if actual.set_asides[2] is none and named(believed.laws[2], target) is [meant] {
    expect named(actual.laws[2], target) == [meant]
  }
}

test "no citation passes for the wrong provision when its drafter believed in a set-aside amendment" {
  (actual, believed) =
    each_failed_shuffle(:insert([9], :unsaid, Body { name: "z", cites: each_shuffled_path() }))
  for reference in references.at_step(actual, 3).filter(each => each.citation.written == 3) {
    :sound(id) = reference.verdict() else continue
    if named(believed.laws[3], Target { number: reference.citation.number }) is [meant] {
      expect origin(actual.latest(id)) == meant
    }
  }
}

// Rule 4. A target names what it did for the drafter. If it named nothing then or at its turn, it
// names whatever comes to answer to it.
fn expect_flagged_where_meant(timeline: Timeline, at: Size) {
  if timeline.set_asides[at] is none { return }
  var seen = law_at_passing(timeline, at)?.law else return
  var meant = List<Origin>()
  for target in timeline.amendments[at].instructions.flat_map(each => each.targets()) {
    if named(seen, target).is_empty() and named(timeline.laws[at], target).is_empty() {
      meant.append(timeline.laws[at..].flat_map(law => named(law, target)))
    }
  }

  for instruction in timeline.amendments[at].instructions {
    for target in instruction.targets() {
      if named(seen, target) is [only] { meant.push(only) }
    }

    // A set-aside restatement pairs nothing, and is flagged as a replacement is.
    seen = seen.after(instruction.before_its_turn(), at + 1) else break
  }

  flags = Flags.new(timeline, timeline.amendments.size)
  for each in meant {
    bearers = timeline.last_law().provisions.filter(provision => origin(provision) == each)
    expect bearers.is_empty() or flags.among(bearers.map(provision => provision.id)).has(at + 1)
  }
}

test "a set-aside amendment is flagged on each provision that its drafter meant" (
  sketches: Sketches,
) {
  timeline = timeline_of(sketches.filled_in())
  for at in 0..timeline.amendments.size { expect_flagged_where_meant(timeline, at) }
}

test "a set-aside amendment is flagged on what its drafter meant, though two others shuffle that" {
  timeline = each_three_way_contest()
  for at in 0..3 { expect_flagged_where_meant(timeline, at) }
}

// The claims on crossed numbers take these two on trust.
test "an instruction owns up to each number that it takes away or gives out" (sketches: Sketches) {
  timeline = timeline_of(sketches.filled_in())
  for at, amendment in timeline.amendments {
    var law = copy timeline.laws[at]
    for instruction in amendment.instructions {
      after = law.after(instruction, at + 1) else break
      for provision in after.provisions {
        was = law.provisions.first_where(each => each.id == provision.id)
        if was is some(earlier) and earlier.is_in_force and not provision.holds(earlier.number) {
          expect instruction.frees(earlier.number)
        }

        if provision.is_in_force and was?.number != provision.number {
          expect instruction.gives_out(provision.number)
        }
      }

      law = after
    }
  }
}

// Returns the provisions that have a number, or one above it.
fn holders_along(law: Law, number: Number) -> Set<(Id, Number)> {
  Set.of(
    law.provisions
      .filter(each => each.is_in_force and number.is_within(each.number))
      .map(each => (each.id, each.number))
  )
}

// Owning up to more would set sound amendments aside. It can't know which of two twins it's about.
test "an instruction owns up to no number that it leaves with its only holder" (
  sketches: Sketches,
) {
  timeline = timeline_of(sketches.filled_in())
  for at, amendment in timeline.amendments {
    var law = copy timeline.laws[at]
    for instruction in amendment.instructions {
      after = law.after(instruction.before_its_turn(), at + 1) else break
      for number in law.provisions.filter(each => each.is_in_force).map(each => each.number) {
        holders = holders_along(law, number)
        if holders.size == number.depth() + 1 and holders == holders_along(after, number) {
          expect not instruction.frees(number) and not instruction.gives_out(number)
        }
      }

      law = after
    }
  }
}
