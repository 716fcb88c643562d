// Checks that a quote which fits two holders of a number never settles it, by trying every way that
// the amendments between the two dates could turn out.
import ./helpers { act, amendment, enacted, set_aside, statute, warned }
import ./statutes { quay_act, the_swap, typo }
import ./timeline { Timeline }

const sections = """
  section 1: Dues
    See below.
  section 2: Lights
    The owner shines.
  section 2(a)
    ships by night.
  section 3: Berths
    The owner moors.
  section 3(a)
    ships by day.
  section 3(b)
    boats.
  """

const changes = [
  "renumber 2 as 3, 3 as 2",
  "renumber 1 as 2, 2 as 1",
  "renumber 1 as 3, 3 as 1",
  "renumber 3(a) as 3(b), 3(b) as 3(a)",
  "renumber 3 as 2, 2 as 3, 3(b) as 3(a), 3(a) as 3(b)",
  `renumber 3 "Berths" as 2`,
  `renumber 2 "Berths" as 4`,
  "renumber 3(b) as 2(a)",
  "repeal 2",
  "insert 3: Tugs\n The owner tows.\nsection 3(a)\n ships in tow.",
  "replace 1\n The owner shines.\nsection 1(a)\n ships.",
  "retitle 3: Lights",
  `in 1 replace "See" with "Read"`,
  `in 1 replace "See" with "The owner"`,
  `in 3 replace "moors" with "shines"`,
  `in 3 replace "boats" with "ships"`,
]

const probes = [
  `2 "The owner"`,
  `2 "The owner shines"`,
  `2 "Lights"`,
  `2(a) "ships"`,
  `3(a) "ships"`,
]

type Change = Int where 0 <= it <= 15
type Changes = List<Change> where 1 <= it.size <= 3
type Acts = List<Changes> where it.size <= 5

// Returns the law as it was if an instruction is refused.
fn amended(before: Law, other: Amendment, step: Step) -> Law {
  var law = copy before
  for instruction in other.instructions { law = law.after(instruction, step) else return before }
  law
}

fn has_two_holders(laws: [Law], target: Target) -> Bool {
  holders = laws.flat_map(law => law.provisions.filter(each => each.answers_to(target)))
  holders.any(each => each.history[0] != holders[0].history[0])
}

// Returns an amendment for each year from 2003, with the instructions that it picks from `menu`.
fn yearly(acts: Acts, menu: [Str]) -> List<Amendment> {
  List.filled_by(acts.size, at => {
    instructions = acts[at].map(each => Text(menu[each % menu.size]))
    enacted(at + 1, "{2003 + at}-01-01", instructions.join("\n"))
  })
}

fn with_probe(acts: Acts, probe: Amendment) -> Timeline {
  Timeline.new(statute(sections), yearly(acts, changes) + [probe])
}

// Returns every law that could come of the amendments after the one at `at`, if that one isn't
// made.
fn outcomes_after(timeline: Timeline, at: Size) -> List<Law> {
  var laws: List<Law> = [timeline.laws[at]]
  for step in at + 2..=timeline.amendments.size {
    laws.append(laws.map(law => amended(law, timeline.maker_of(step), step)))
  }

  laws
}

test "a retroactive quote fits no other holder, whichever amendments are set aside" (acts: Acts) {
  for target in probes {
    probe = amendment(9, "2010-01-01", "2002-01-01", "repeal {target}")
    timeline = with_probe(acts, probe)
    if has_two_holders(outcomes_after(timeline, 0), probe.instructions[0].targets()[0]) {
      expect timeline.set_asides[0] is not none
    }
  }
}

test "a delayed quote fits no other holder on any day between its dates" (acts: Acts) {
  for target in probes {
    probe = amendment(9, "2002-01-01", "2010-01-01", "repeal {target}")
    timeline = with_probe(acts, probe)
    if has_two_holders(timeline.laws, probe.instructions[0].targets()[0]) {
      expect timeline.set_asides[acts.size] is not none
    }
  }
}

// None of these takes a number from a provision. The last two give it a new twin.
const twin_changes = [
  `in 2 "Lights" replace "shines" with "tows"`,
  `in 2 "Lights" replace "tows" with "shines"`,
  `in 2 "Tugs" replace "tows" with "shines"`,
  `in 2 "Tugs" replace "shines" with "tows"`,
  `in 2 "Lights" replace "ships" with "boats"`,
  `in 2 "Tugs" replace "boats" with "ships"`,
  "insert 2: Buoys\n The owner shines.",
  "insert 2(a) in 2 \"Tugs\"\n ships in tow.",
]

test "a quote picks out a twin just if it has fitted no other between the two dates" (acts: Acts) {
  twin = enacted(8, "2001-01-01", "insert 2: Tugs\n The owner tows.\nsection 2(a)\n boats.")
  others = yearly(acts, twin_changes) + [twin]
  for quoted in [`2 "The owner shines"`, `2 "The owner tows"`, `2(a) "ships"`] {
    delayed = amendment(9, "2002-01-01", "2010-01-01", "repeal {quoted}")
    target = delayed.instructions[0].targets()[0]
    timeline = Timeline.new(statute(sections), others + [delayed])
    is_clear = timeline.laws[others.size].provisions.any(each => each.answers_to(target))
      and not has_two_holders(timeline.laws[1..], target)
    expect (timeline.set_asides[others.size] is none) == is_clear

    retroactive = amendment(9, "2010-01-01", "2002-01-01", "repeal {quoted}")
    undone = Timeline.new(statute(sections), others + [retroactive])
    expect undone.set_asides[1] is not none
      or not has_two_holders(outcomes_after(undone, 1), target)
  }
}

test "a quote still tells two holders apart after more rewordings than could be tried one by one" {
  fees = List.filled_by(40, at => "fee{at}")
  var others = List.filled_by(fees.size, at => {
    enacted(at + 10, "2004-01-01", "in 3 replace \"{fees[at]}\" with \"due{at}\"")
  })

  others.push(enacted(1, "2003-01-01", "replace 3\n The owner moors for {fees.join(", ")}."))
  others.push(enacted(2, "2005-01-01", "renumber 2 as 3, 3 as 2"))
  (quote, last_change, applies) = each(
    ("Lights", "retitle 1: Fees", true),
    ("The owner shines", "retitle 1: Fees", true),
    ("The owner", "retitle 1: Fees", false),
    ("The owner shines", "in 2 replace \"moors for {fees.join(", ")}\" with \"shines\"", false),
  )
  others.push(enacted(3, "2006-01-01", last_change))
  probe = amendment(9, "2010-01-01", "2002-01-01", "retitle 2 \"{quote}\": Lamps")
  expect (Timeline.new(statute(sections), others + [probe]).set_asides[0] is none) == applies
}

test "a retroactive quote that fits both holders settles nothing, though No. 2 would block the swap" {
  timeline = quay_act([
    act(1, 2004, "renumber 3(a) as 3(b), 3(b) as 3(a)"),
    act(2, 2005, "repeal 3(a)\nin 1 replace \"See\" with \"Read\"", passed: 2003),
    act(3, 2006, "{the_swap}\nin 1 replace \"See\" with \"Note\""),
    act(4, 2002, `in 2 "The owner" replace "owner" with "master"`, passed: 2010),
  ])
  expect set_aside(timeline) == [2, 4]
  expect warned(timeline, 4, each("2002-01-01", "2020-01-01")) == "2 3 3(a) 3(b)"
}

test "a retroactive quote settles nothing if it fits the holder that a set-aside act would have made" {
  change = each(the_swap, "repeal 2\ninsert 2 after 1: Tugs\n The owner tows.")
  (quote, expected): (Str, List<Int>) = each(("The owner", [1, 2]), ("Lights", [1]))
  timeline =
    quay_act([act(1, 2005, "{change}\n{typo}"), act(2, 2002, "repeal 2 \"{quote}\"", passed: 2010)])
  expect set_aside(timeline) == expected
}

test "a delayed quote settles nothing if it fits a holder who came and went between its dates" {
  (quote, expected): (Str, List<Int>) = each(("The owner", [3]), ("Berths", []))
  timeline = quay_act([
    act(1, 2004, "renumber 1 as 2, 2 as 1"),
    act(2, 2005, "renumber 1 as 3, 3 as 1"),
    act(3, 2006, "repeal 1 \"{quote}\"", passed: 2003),
  ])
  expect set_aside(timeline) == expected
}
