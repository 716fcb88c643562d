// Worked cases of a citation that seems sound only in hindsight, because of an amendment that was
// passed after its own.
import ./helpers { act, amendment, flagged_references, harbor_act, set_aside, statute }
import ./references
import ./statutes { dues }
import ./timeline { Timeline }

const cross_references = """
  section 1
    Sections [2] and [3] apply to tugs.
  section 2: Dues
  section 3: Speed
  """
const shifting = "renumber 2 as 3, 3 as 4"
const correcting = `in 1 replace "[2] and [3]" with "[3] and [4]"`
const speed_alone = "restate 1\n Section [3] applies to tugs."

test "a citation doesn't pass by a renumbering, or a correction, that was passed after it" {
  (rewording, fate): (Str, Str) = each((correcting, "untied"), ("", "now 4"))
  timeline = Timeline.new(statute(cross_references), [
    act(1, 2003, "{shifting}\n{rewording}"),
    act(2, 2005, speed_alone, passed: 2002),
  ])
  expect flagged_references(timeline, "2005-01-01") == ["1 cites 3, {fate}"]
}

test "a citation keeps the tie of a correction that was passed before its own amendment" {
  timeline = Timeline.new(statute(cross_references), [
    act(1, 2003, "{shifting}\n{correcting}"),
    act(2, 2005, speed_alone, passed: 2004),
  ])
  [reference] = references.at_step(timeline, 2) else panic("expected one reference")
  expect reference.verdict() is :sound(id) and timeline.latest(id).heading == "Dues"
}

test "a later-passed act's citation is flagged in replaced words, and if it's restated as it stands" {
  words = "Sections [3] and [4] apply to tugs."
  instruction = each(
    `in 1 replace "[3] and [4]" with "[3] or [4]"`,
    "restate 1\nsection 1(a)\n {words}",
    "restate 1(a)\n {words}",
  )
  (revision_passed, flagged): (Int, List<Text>) =
    each((2003, ["1(a) cites 3, untied", "1(a) cites 4, untied"]), (2002, []))
  timeline = Timeline.new(statute(cross_references.replace("n 1\n", "n 1\nsection 1(a)\n")), [
    act(1, 2003, "{shifting}\n{correcting}", revision_passed),
    act(2, 2005, instruction, passed: 2002),
  ])
  expect flagged_references(timeline, "2004-01-01") == []
    and flagged_references(timeline, "2005-01-01") == flagged
}

// No. 5 is passed on 2012-06-05, and renumbers 9 as 8 from 2013.
test "a citation corrects a renumbering just if that was passed by the day that it was" {
  (passed, count) = each(("2011-01-01", 3), ("2012-06-04", 3), ("2012-06-05", 2), ("2012-09-01", 2))
  timeline = harbor_act([amendment(11, passed, "2014-01-01", `in 4(3) replace "[9]" with "[8]"`)])
  flagged = flagged_references(timeline, "2014-01-01")
  expect flagged.size == count and flagged.has("4(3) cites 8, untied") == (count == 3)
}

test "a citation can't pass as a correction of one that a later-passed renumbering called for" {
  (meanwhile, flagged): (Str, List<Text>) = each(
    (
      "renumber 1(a) as 1(b), 1(b) as 1(a)\nin 3 replace \"[1(a)]\" with \"[1(b)]\"",
      ["3 cites 7(b), untied"],
    ),
    (`in 3 replace "[1(a)]" with "[1(b)]"`, []),
  )
  timeline = Timeline.new(statute("{dues}\nsection 3\n See [1(a)]."), [
    act(1, 2003, meanwhile),
    act(2, 2005, "renumber 1 as 7\nrestate 3\n See [7(b)].", passed: 2002),
  ])
  expect flagged_references(timeline, "2005-01-01") == flagged
}

test "a citation keeps a later-passed act's tie if its own amendment writes that number out" {
  (instruction, flagged): (Str, List<Text>) = each(
    ("restate 2\n Dues, but see [2(b)]:\nsection 2(a)\n barges.\nsection 2(b)\n tugs;", []),
    (`in 2 replace "Dues, but see [2(b)]" with "Tolls, but see [2(b)]"`, ["2 cites 2(b), untied"]),
  )
  swap = "renumber 2(a) as 2(b), 2(b) as 2(a)"
  timeline = Timeline.new(
    statute("section 2\n Dues:\nsection 2(a)\n tugs;\nsection 2(b)\n barges."),
    [
      act(1, 2003, "{swap}\nin 2 replace \"Dues\" with \"Dues, but see [2(b)]\""),
      act(2, 2005, instruction, passed: 2002),
    ],
  )
  expect set_aside(timeline) == []
  expect flagged_references(timeline, "2005-01-01") == flagged
}
