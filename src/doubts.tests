// Worked cases of numbers that a set-aside amendment leaves in doubt.
import ./edition { Edition }
import ./helpers { act, day, flagged_references, outline, set_aside, warned, warning }
import ./statutes { after_a_failed_swap, quay_act, the_swap, typo }
import ./warnings

test "a number that a set-aside amendment would have given to another provision is ambiguous" {
  timeline = after_a_failed_swap([act(2, 2008, "repeal 2", passed: each(2005, 2008, 2010))])
  expect set_aside(timeline) == [1, 2]
  expect warned(timeline, 2) == "2 3 3(a) 3(b)"
  expect warning(timeline, 2)
    == "Set aside: No. 2, Act 2, effective 2008-01-01, because it names section 2, and that number "
      + "is in doubt: No. 1 would have given the number 2 to another provision, but was set aside. "
      + "It needs a quote that fits only one provision, such as 2 “Lights” or 3 “Berths”. "
      + "None of it is in this text."
}

test "a doubt doesn't affect an amendment that was passed earlier than the set-aside one" {
  timeline = after_a_failed_swap([act(2, 2008, "repeal 2", passed: 2004)])
  expect set_aside(timeline) == [1] and not outline(timeline.last_law()).contains("shines")
}

test "the doubt takes in subdivisions and places, and only a quote that fits nothing else settles it" {
  (instructions, applies) = each(
    (`repeal 2 "Lights"`, true),
    (`repeal 3(a) "ships"`, true),
    ("repeal 1", true),
    (`repeal 2 "The owner"`, false),
    ("retitle 1: Lights\nrepeal 2 \"Lights\"", false),
    ("repeal 3(a)", false),
    ("insert 2A after 2\n Buoys.", false),
    ("insert 3(c)\n rafts.", false),
    ("insert 3(c) in 3 \"Berths\"\n rafts.\nrepeal 3(c)", false),
  )
  expect set_aside(after_a_failed_swap([act(2, 2008, instructions)])).has(2) != applies
}

test "a drafter who believed in the swap is told of it, and not just that something is missing" {
  (instruction, opening) = each(
    (`in 2 replace "moors" with "anchors"`, "it names section 2"),
    (`repeal 2 "Berths"`, "there was no section 2 “Berths” in force"),
  )
  timeline = after_a_failed_swap([act(2, 2008, instruction)])
  expect warning(timeline, 2).contains("because {opening}, and that number is in doubt: No. 1 ")
  expect warned(timeline, 2) == "2 3 3(a) 3(b)"
}

test "the other claimant to a number in doubt is flagged, though another instruction is refused first" {
  timeline = after_a_failed_swap([act(2, 2008, "{typo}\nrepeal 2")])
  expect warned(timeline, 2) == "1 2 3 3(a) 3(b)"
}

test "a set-aside insertion raises a doubt, and a quote mustn't fit what it wrote out" {
  (target, applies) = each(("2", false), (`2 "The owner"`, false), (`2 "The owner shines"`, true))
  timeline = quay_act([
    act(1, 2005, "repeal 2\ninsert 2 after 1: Tugs\n The owner tows.\n{typo}"),
    act(2, 2008, "in {target} replace \"owner\" with \"master\""),
    act(3, 2006, each("retitle 1: Fees", "repeal 3")),  // With Berths, and without.
  ])
  expect set_aside(timeline).has(2) != applies
}

test "there's a doubt just where a number would have gone to another provision" {
  (failed, later, applies) = each(
    ("replace 3\nsection 3(a)\n tugs.", "repeal 3(a)", false),
    ("replace 3\nsection 3(a)\n tugs.", "repeal 3(b)\nrepeal 3", true),
    ("renumber 3(a) as 2 after 99", "repeal 2", false),
    ("renumber 3 as 3(a)", "repeal 3(a)", false),
    ("renumber 99 as 2", "repeal 2", false),
    ("renumber 3 as 7\nrenumber 7(b) as 7(a)\nrenumber 7 as 3", "repeal 3(a)", false),
    ("renumber 3 as 7\ninsert 7(a)\n tugs.\nrenumber 7 as 3", "repeal 3(a)", false),
    ("renumber 3 as 7\ninsert 7(a)\n tugs.\nrenumber 7 as 3", "repeal 3(b)", true),
    ("repeal 2", "repeal 2", true),
    ("renumber 2 as 7", "repeal 2", true),
    ("renumber 2 as 2 after 3", "repeal 2", true),
    ("renumber 2 as 7\nrenumber 7 as 2", "repeal 2", true),
    ("renumber 3 as 7, 3(a) as 3(b), 3(b) as 3(a)", "repeal 3(a)", true),
  )
  timeline = quay_act([act(1, 2005, "{typo}\n{failed}"), act(2, 2008, later)])
  expect set_aside(timeline).has(2) != applies
}

const the_quoted_swap = `renumber 2 "Lights" as 3, 3 "Berths" as 2`

test "the doubt ends when the provision is itself renumbered" {
  timeline = after_a_failed_swap([
    act(3, 2007, the_quoted_swap),
    act(4, 2008, each("repeal 2", "repeal 2(a)\nrepeal 2")),
  ])
  expect set_aside(timeline) == [1]
  expect outline(timeline.last_law()) == "1 See 2 and 3. | 3 The owner shines."
}

test "a doubt doesn't end with a move that keeps the number" {
  timeline = after_a_failed_swap([
    act(2, 2007, `renumber 2 "Lights" as 2 before 1`),
    act(3, 2008, "repeal 2"),
  ])
  expect set_aside(timeline) == [1, 3]
}

test "a subdivision's doubt doesn't end when its parent is renumbered" {
  timeline = quay_act([
    act(1, 2005, "renumber 3(a) as 3(b), 3(b) as 3(a)\n{typo}"),
    act(2, 2006, "renumber 3 as 7"),
    act(3, 2008, "repeal 7(a)"),
  ])
  expect set_aside(timeline) == [1, 3]
  expect warned(timeline, 3) == "3(a) 3(b)"
  expect warning(timeline, 3).contains("such as 7(a) “ships” or 7(b) “boats”.")
}

const fines = "insert 4: Fines\n See [2]."

test "a fresh citation of a provision in doubt is flagged, and an older one isn't" {
  timeline = after_a_failed_swap([act(2, 2006, fines)])
  expect set_aside(timeline) == [1] and flagged_references(timeline) == ["4 cites 2, untied"]
  edition = Edition.new(timeline, day("2020-01-01"))
  expect warnings.about_reference(timeline, edition, edition.flagged[0])
    == "Section 2 is “Lights”, which may not be what was meant. When this was written, that number "
      + "was in doubt because No. 1 was set aside, so there's no telling which was meant."
}

test "a fresh citation of a provision in doubt stays flagged after the doubt ends" {
  timeline = after_a_failed_swap([
    act(2, 2006, fines),
    act(3, 2007, the_quoted_swap),
    act(4, 2008, each("repeal 2", the_swap)),
  ])
  expect set_aside(timeline) == [1]
  expect flagged_references(timeline, each("2007-01-01", "2020-01-01")).has("4 cites 2, untied")
}

test "a doubt doesn't flag a citation whose amendment was passed earlier, or ends the doubt" {
  citing = each(act(2, 2006, fines, passed: 2004), act(2, 2006, "{fines}\n{the_quoted_swap}"))
  timeline = after_a_failed_swap([citing])
  expect set_aside(timeline) == [1]
    and not flagged_references(timeline).any(each => each.starts_with("4 cites 2"))
}

test "a doubt doesn't flag a correction, or a citation that's only quoted" {
  timeline = quay_act([
    act(1, 2004, "renumber 2 as 5"),
    act(2, 2005, "renumber 5 as 3, 3 as 5\n{typo}"),
    act(3, 2006, `in 1 replace "[2] and [3]" with "[5] or [3]"`),
  ])
  expect set_aside(timeline) == [2] and flagged_references(timeline) == []
}

test "a citation of an unused number doesn't wait under a provision in doubt" {
  timeline = after_a_failed_swap([
    act(2, 2006, "insert 4: Fines\n See [2(a)]."),
    act(3, 2007, "insert 2(a) in 2 \"Lights\"\n lamps."),
  ])
  expect set_aside(timeline) == [1] and flagged_references(timeline) == ["4 cites 2(a), untied"]
}
