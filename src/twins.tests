import ./acts { Amendment }
import ./helpers { act, flagged_references, outline, reason, statute, warned }
import ./statutes { dues }
import ./timeline { Timeline }

const one_section = "section 1\n Tugs pay."
const twins = "section 1\n Tugs pay.\nsection 1\n Ferries pay."
const trading_words = """
  in 1 "Tugs" replace "Tugs" with "Barges"
  in 1 "Ferries" replace "Ferries" with "Tugs"
  """

test "a quote that fitted another holder of the number is ambiguous, whether the twin is new or old" {
  (sections, meanwhile): (Str, Str) = each(
    (one_section, "in 1 replace \"Tugs\" with \"Barges\"\ninsert 1\n Tugs wait."),
    (twins, trading_words),
  )
  timeline = Timeline.new(statute(sections), [
    act(1, 2003, meanwhile),
    act(2, 2005, `repeal 1 "Tugs"`, passed: 2002),
  ])
  expect reason(timeline, 2)
    == "it names section 1 “Tugs”, and that quote could mean another provision that had the number "
      + "between the day this one was passed and the day it took effect"
  expect warned(timeline, 2) == "1 1"
}

test "a quote that fitted a twin is ambiguous if its amendment is retroactive, or makes the twin itself" {
  (sections, meanwhile, quoting): (Str, Str, Amendment) = each(
    (twins, trading_words, act(2, 2002, `repeal 1 "Tugs"`, passed: 2005)),
    (
      one_section,
      `in 1 replace "Tugs" with "Barges"`,
      act(2, 2005, "insert 1\n Tugs wait.\nrepeal 1 \"Tugs\"", passed: 2002),
    ),
  )
  expect reason(Timeline.new(statute(sections), [act(1, 2003, meanwhile), quoting]), 2) is not none
}

test "a quote that has only ever fitted one twin picks it out" {
  others: List<Amendment> = each([], [act(1, 2003, `in 1 "Ferries" replace "pay" with "wait"`)])
  timeline = Timeline.new(statute(twins), others + [act(2, 2005, `repeal 1 "Tugs"`, passed: 2002)])
  expect outline(timeline.last_law()).starts_with("1 Ferries ")
}

test "a number alone doesn't reach a renumbered twin once the amendment has removed the other" {
  (removed, applies) = each(("Dues", false), ("Speed", true))
  timeline = Timeline.new(statute(dues), [
    act(1, 2003, "renumber 2 as 1"),
    act(2, 2005, "renumber 1 \"{removed}\" as 9\nretitle 1: Fees", passed: 2002),
  ])
  expect (reason(timeline, 2) is none) == applies
}

test "a citation is flagged if it reaches a renumbered twin once its amendment has removed the other" {
  (removed, flagged): (Str, List<Text>) = each(("Dues", ["3 cites 1, untied"]), ("Speed", []))
  timeline = Timeline.new(statute(dues), [
    act(1, 2003, "renumber 2 as 1"),
    act(2, 2005, "repeal 1 \"{removed}\"\ninsert 3\n See [1].", passed: 2002),
  ])
  expect flagged_references(timeline, "2005-01-01") == flagged
}
