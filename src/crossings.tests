import ./edition { Edition }
import ./flags { Flags }
import ./helpers {
  act, amendment, day, enacted, flagged_references, harbor_act, outline, set_aside, statute,
  warning,
}
import ./references
import ./statutes { after_a_failed_swap, dues }
import ./timeline { Timeline }

const sections = "section 1: Dues\n Pay\nsection 2: Lights\n Shine\nsection 3: Berths\n Moor"

// Amendment 1 swaps sections 1 and 2 in 2005.
fn beside_a_swap(passed: Str, effective: Str, instructions: Str) -> Timeline {
  Timeline.new(statute(sections), [
    amendment(1, "2004-01-01", "2005-01-01", "renumber 1 as 2, 2 as 1"),
    amendment(2, passed, effective, instructions),
  ])
}

fn ending(timeline: Timeline) -> Text {
  if timeline.set_asides.any(each => each?.problem is some(:crossed(_, 1))) { return "crossed" }
  outline(timeline.laws[2])
}

test "a target that changes hands between the two dates is ambiguous" {
  expect ending(beside_a_swap("2003-01-01", "2006-01-01", "repeal 1")) == "crossed"
  expect ending(beside_a_swap("2004-06-01", "2005-01-01", "repeal 1")) == "crossed"
  expect ending(beside_a_swap("2006-01-01", "2003-01-01", "repeal 1")) == "crossed"
  expect ending(beside_a_swap("2003-01-01", "2006-01-01", "insert 1A after 1\n New")) == "crossed"
}

test "a target isn't ambiguous if both dates are on one side of its number's change of hands" {
  expect ending(beside_a_swap("2003-01-01", "2004-12-31", "replace 1\n New"))
    == "2 New | 1 Shine | 3 Moor"
  expect ending(beside_a_swap("2005-01-01", "2005-01-01", "repeal 1")) == "2 Pay | 3 Moor"
}

test "a quote settles a number that changed hands, and other numbers aren't affected" {
  expect ending(beside_a_swap("2003-01-01", "2006-01-01", `repeal 1 "Lights"`)) == "2 Pay | 3 Moor"
  expect ending(beside_a_swap("2003-01-01", "2006-01-01", "repeal 3")) == "2 Pay | 1 Shine"
}

test "a quote that fits both holders doesn't settle a number that changed hands" {
  (passed, effective) = each(("2003-01-01", "2006-01-01"), ("2006-01-01", "2003-01-01"))
  alike = statute("section 1\n The owner shall pay\nsection 2\n The owner shall shine")
  swap = amendment(1, "2004-01-01", "2005-01-01", "renumber 1 as 2, 2 as 1")
  vague = amendment(2, passed, effective, `repeal 1 "The owner shall"`)
  expect ending(Timeline.new(alike, [swap, vague])) == "crossed"
}

test "an amendment can go on to use a number that it gave out itself" {
  instructions = "repeal 1 \"Lights\"\nrenumber 3 as 1\nreplace 1\n See [1]"
  timeline = beside_a_swap("2003-01-01", "2006-01-01", instructions)
  expect ending(timeline) == "2 Pay | 1 See 1"
  expect not references.at_step(timeline, 2)[0].is_flagged()
}

test "a renumbering that was set aside crosses nothing" {
  timeline = Timeline.new(statute(sections), [
    amendment(1, "2004-01-01", "2005-01-01", "renumber 1 as 2, 9 as 1"),
    amendment(2, "2003-01-01", "2006-01-01", "repeal 1"),
  ])
  expect ending(timeline) == "2 Shine | 3 Moor"
}

test "a citation that changes hands between the two dates is in doubt" {
  (passed, effective) = each(("2003-01-01", "2006-01-01"), ("2006-01-01", "2003-01-01"))
  timeline = beside_a_swap(passed, effective, "replace 3\n [1] and [3]")
  [first, second] = references.at_step(timeline, 2) else panic("expected two references")
  expect first.verdict() is :doubtful(_) and second.verdict() is :sound(_)
}

test "a crossed number puts no doubt on a citation that's only quoted, or that's a correction" {
  (words, is_sound) = each(("see [1]", false), ("[2]", true))
  timeline = Timeline.new(statute("{sections} under [1]"), [
    amendment(1, "2004-01-01", "2005-01-01", "renumber 1 as 2, 2 as 1"),
    amendment(2, "2004-01-01", "2006-01-01", "in 3 replace \"[1]\" with \"{words}\""),
  ])
  [reference] = references.at_step(timeline, 2) else panic("expected one reference")
  expect reference.meant == timeline.laws[0].provisions[0].id
  expect reference.is_flagged() != is_sound
}

// Amendment 1 swaps subsections 1(a) and 1(b) in 2005, and amendment 2 was passed before that.
fn after_an_inner_swap(instructions: Str) -> Timeline {
  Timeline.new(statute("section 1\n Pay\nsection 1(a)\n Tons\nsection 1(b)\n Days\nsection 2"), [
    amendment(1, "2004-01-01", "2005-01-01", "renumber 1(a) as 1(b), 1(b) as 1(a)"),
    amendment(2, "2003-01-01", "2006-01-01", instructions),
  ])
}

test "renumbering its parent first doesn't settle a subdivision that changed hands" {
  first = each("renumber 1 as 7", "renumber 1 as 7 after 2", "renumber 1 as 6\nrenumber 6 as 7")
  expect ending(after_an_inner_swap("{first}\nrepeal 7(a)")) == "crossed"
  expect ending(after_an_inner_swap("{first}\nrepeal 7(a) \"Days\"")).contains("7 Pay | 7(b) Tons")
  timeline = after_an_inner_swap("{first}\nreplace 2\n [7(a)] of [7]")
  expect references.at_step(timeline, 2).map(each => each.is_flagged()) == [true, false]
}

test "another amendment's renumbering of its parent doesn't settle a subdivision that changed hands" {
  retroactive = each("renumber 2(a) as 2(b), 2(b) as 2(a)", "replace 2\nsection 2(a)\n Oil")
  (instruction, is_set_aside) = each(("repeal 7(a)", true), ("replace 1\n See [7(a)]", false))
  timeline = Timeline.new(
    statute("section 1\nsection 2\nsection 2(a)\n Tons\nsection 2(b)\n Days"),
    [
      amendment(1, "2003-01-01", "2003-01-01", "renumber 2 as 7"),
      amendment(2, "2004-01-01", "2004-01-01", instruction),
      amendment(3, "2010-01-01", "2001-01-01", retroactive),
    ],
  )
  if is_set_aside {
    expect timeline.set_asides[2]?.problem is some(:crossed(_, 3))
  } else {
    expect references.at_step(timeline, 3)[0].verdict() is :doubtful(_)
  }
}

test "a subdivision isn't in doubt because of the provision that used to have its new number" {
  timeline = after_an_inner_swap("insert 2(a)\n New\nrenumber 1 as 2, 2 as 1\nrepeal 1(a)")
  expect ending(timeline) == "2 Pay | 2(b) Tons | 2(a) Days | 1 "
}

test "a retroactive citation of a provision that's still to come waits for the one that it saw" {
  (meanwhile, is_sound) = each(("repeal 2", true), ("renumber 4 as 5\ninsert 4\n Newer", false))
  timeline = Timeline.new(statute(sections), [
    amendment(1, "2004-01-01", "2001-01-01", "replace 3\n See [4]"),
    amendment(2, "2002-01-01", "2002-01-01", "insert 4\n New"),
    amendment(3, "2003-01-01", "2003-01-01", meanwhile),
  ])
  expect references.at_step(timeline, each(2, 3))[0].is_flagged() != is_sound
}

test "a citation of an unused number doesn't wait under a parent that changed hands" {
  (passed, is_sound) = each(("2003-01-01", false), ("2005-01-01", true))
  timeline = Timeline.new(statute(sections), [
    amendment(1, "2004-01-01", "2005-01-01", "renumber 1 as 2, 2 as 1"),
    amendment(2, passed, "2006-01-01", "replace 3\n See [1(a)]"),
    amendment(3, "2007-01-01", "2007-01-01", "insert 1(a)\n New"),
  ])
  expect references.at_step(timeline, 3)[0].is_flagged() != is_sound
}

test "a retroactive drafter may not have counted on a swap back that's set aside" {
  swap = "renumber 1 as 2, 2 as 1"
  timeline = Timeline.new(statute(sections), [
    amendment(1, "2001-01-01", "2002-01-01", swap),
    amendment(2, "2001-01-01", "2002-01-01", swap),
    amendment(3, "2002-01-01", "2001-01-01", "repeal 1"),
  ])
  lights = timeline.laws[0].provisions[1].id
  expect timeline.set_asides[0]?.concerns.has(lights) == true
}

test "a retroactive amendment is flagged on what did get its number, though an earlier swap is set aside" {
  timeline = Timeline.new(statute("{sections}\nsection 4"), [
    amendment(1, "2001-01-01", "2002-01-01", "renumber 1 as 2, 2 as 1"),
    amendment(2, "2001-01-01", "2003-01-01", "renumber 2 as 3, 3 as 2"),
    amendment(3, "2004-01-01", "2004-01-01", `renumber 2 "Dues" as 4, 4 as 2`),
    amendment(4, "2005-01-01", "2001-01-01", "repeal 4"),
  ])
  first = timeline.laws[4].provisions[0]
  expect "{first.number}" == "4" and Flags.new(timeline, 4).among([first.id]).has(1)
}

test "giving a number to a twin first doesn't let a quote that fits both of its holders settle it" {
  (quote, applies) = each(("The owner", false), ("The owner shines", true), ("New", true))
  timeline = Timeline.new(statute("section 1\n The owner pays\nsection 2\n The owner shines"), [
    amendment(1, "2004-01-01", "2005-01-01", "renumber 1 as 2, 2 as 1"),
    amendment(2, "2003-01-01", "2006-01-01", "insert 1\n New\nrepeal 1 \"{quote}\""),
  ])
  expect (ending(timeline) != "crossed") == applies
}

test "a retroactive amendment's warning says that the renumbering was itself set aside" {
  timeline = after_a_failed_swap([act(2, 2003, "repeal 2", passed: 2008)])
  expect set_aside(timeline) == [1, 2]
  expect warning(timeline, 2)
    == "Set aside: No. 2, Act 2, effective 2003-01-01, because it names section 2, and No. 1 would "
      + "have changed what that number means between the day this one was passed and the day it "
      + "took effect, but was set aside. None of it is in this text."
}

test "a move that keeps its number doesn't set the Clean Water Act aside" {
  timeline = harbor_act([enacted(11, "2003-06-01", "renumber 10 as 10 after 11")])
  edition = Edition.new(timeline, day("2007-01-01"))
  expect edition.set_aside == [] and outline(edition.law).contains("5A(1) No person shall")
  expect outline(edition.law).contains("a fine of 2,000 crowns")
}

test "a move that keeps its number makes no number change hands, for a target or a citation" {
  (passed, year) = each((2002, 2005), (2005, 2002))
  timeline = Timeline.new(statute(dues), [
    act(1, 2003, each("renumber 1 as 1 after 2", "renumber 1 as 1, 2 as 3")),
    act(2, year, "retitle 1: Fees\nreplace 1(a)\n See [1] and [1(b)].", passed),
  ])
  expect set_aside(timeline) == [] and flagged_references(timeline, "2005-01-01") == []
}
