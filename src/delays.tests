// Worked cases of amendments whose law changes between the day they're passed and their turn.
import ./acts { Amendment }
import ./edition { Edition }
import ./helpers {
  act, amendment, day, enacted, flagged_references, harbor_act, outline, reason, set_aside, statute,
  warned,
}
import ./references
import ./timeline { Timeline }

// The sample's 6 is vacant from 2009, until No. 5, which is passed in 2012, gives it to "Pilots".
test "a number that was vacant on the day of passing needs a quote if it's since been given out" {
  timeline = harbor_act([act(11, 2014, "repeal 6", passed: 2011)])
  expect reason(timeline, 11)
    == "it names section 6, and No. 5 changed what that number means between the day this one was "
      + "passed and the day it took effect"
  expect warned(timeline, 11) == "6 6(1) 6(2) 7"

  quoted = harbor_act([act(11, 2014, `repeal 6 "Pilots"`, passed: 2011)])
  expect reason(quoted, 11) is none and not outline(quoted.last_law()).contains("take a pilot")
}

test "a fresh citation is flagged if its number was vacant at passing, and has since been given out" {
  citing = act(11, 2014, "insert 4(2)(d)\n a ferry under section [6].", passed: 2011)
  expect flagged_references(harbor_act([citing]), "2014-01-01") == [
    "4(2)(c) cites 6, repealed",
    "4(2)(d) cites 6, untied",
    "4(3) cites 9, now 8",
    "9(1) cites 7, now 6",
  ]
}

test "an insertion makes a vacant number change hands, unless it's the first ever to use the number" {
  dogs = enacted(12, "2011-06-01", "insert 6 after 5A: Dogs\n No dog shall swim.")
  expect reason(harbor_act([act(11, 2012, "repeal 6", passed: 2011), dogs]), 11) is not none

  spills = act(11, 2007, `in 5A(2) replace "one hour" with "two hours"`, passed: 2003)
  expect outline(harbor_act([spills]).last_law()).contains("within two hours")
}

const dues = """
  section 1: Dues
  section 1(a)
    Tugs pay ten crowns.
  section 1(b)
    Barges pay five crowns.
  section 2: Speed
    Slow.
  """

// No. 1 frees 1(b) and 2 before No. 3 is passed. No. 2 comes between No. 3's dates.
test "just a first insertion leaves a vacant number safe to name, in a restatement too" {
  tugs = "\n Tugs pay ten crowns."
  (meanwhile, number, applies) = each(
    ("renumber 1 as 7", "7", false),
    ("renumber 1 as 7", "7(a)", false),
    ("insert 7\nsection 7(a)\n New", "7(a)", true),
    ("insert 2\nsection 2(a)\n New", "2(a)", false),
    ("insert 7\n New\nrenumber 7 as 8", "8", false),
    ("restate 1\nsection 1(a){tugs}\nsection 1(c)\n New", "1(c)", true),
    ("restate 1\nsection 1(a){tugs}\nsection 1(b)\n New", "1(b)", false),
    ("restate 1\nsection 1(c){tugs}", "1(c)", false),
    ("restate 1\nsection 1(c){tugs}\nrestate 1(c)\n New", "1(c)", false),
    ("insert 2\n New\nrestate 2\n New", "2", false),
    ("insert 1(b)\n New\nrestate 1\nsection 1(a){tugs}\nsection 1(b)\n New", "1(b)", false),
  )
  timeline = Timeline.new(statute(dues), [
    act(1, 2001, "repeal 1(b)\nrepeal 2"),
    act(2, 2003, meanwhile),
    act(3, 2005, "repeal {number}", passed: 2002),
  ])
  expect reason(timeline, 2) is none and (reason(timeline, 3) is none) == applies
}

test "a retroactive renumbering gives a vacant number out, even under a parent that then moves" {
  (retroactive, number) = each(("renumber 2 as 3", "3"), ("renumber 2 as 1(c)", "7(c)"))
  timeline = Timeline.new(statute(dues), [
    act(1, 2002, "renumber 1 as 7"),
    act(2, 2003, "repeal {number}"),
    act(3, 2001, retroactive, passed: 2004),
  ])
  expect reason(timeline, 2)?.starts_with("it names section {number}, and No. 3 changed") == true
}

test "a number alone doesn't reach a renumbered twin once the amendment has removed the other" {
  (removed, applies) = each(("Dues", false), ("Speed", true))
  timeline = Timeline.new(statute(dues), [
    act(1, 2003, "renumber 2 as 1"),
    act(2, 2005, "renumber 1 \"{removed}\" as 9\nretitle 1: Fees", passed: 2002),
  ])
  expect (reason(timeline, 2) is none) == applies
}

const rise = "in 1(a) replace \"ten\" with \"twenty\"\nin 1(b) replace \"five\" with \"ten\""
const relief = `in 1 replace "ten crowns" with "nothing"`

test "words that have turned up in another provision since the day of passing are ambiguous" {
  timeline = Timeline.new(statute(dues), [act(1, 2003, rise), act(2, 2005, relief, passed: 2002)])
  expect reason(timeline, 2)
    == "the words “ten crowns” were in section 1(a) on the day this one was passed, but in "
      + "another provision, section 1(b), on the day it took effect"
  expect warned(timeline, 2) == "1 1(a) 1(b)"

  later = Timeline.new(statute(dues), [act(1, 2003, rise), act(2, 2005, relief, passed: 2004)])
  expect outline(later.last_law()).contains("Barges pay nothing.")
}

test "words that weren't there on the day of passing are replaced, as by the sample's No. 2" {
  expect reason(harbor_act(), 2) is none
  expect outline(harbor_act().last_law()).contains("a fine of 2,000 crowns")
}

test "whether words have moved goes by the provision that has them, whatever its number or its parent's" {
  as_enacted = "1\nsection 1(a)\n Tugs pay ten crowns.\nsection 1(b)\n Barges pay five crowns."
  (meanwhile, instructions, applies): (Text, Text, Bool) = each(
    ("renumber 1(a) as 1(b), 1(b) as 1(a)", relief, true),
    ("restate {as_enacted}", relief, true),
    ("replace {as_enacted}", relief, false),
    ("{rise}\nretitle 1: Fees", relief.replace("in 1", `in 1 "Fees"`), false),
    ("{rise}\nrenumber 1 as 7", relief.replace("in 1", `in 7 "Dues"`), false),
    (rise, "renumber 1 as 7\n{relief.replace("in 1", "in 7")}", false),
    (rise, relief.replace("in 1", "in 1(b)"), true),
    ("retitle 1: Fees", "{rise}\n{relief}", true),
    (rise, "restate {as_enacted}\n{relief}", true),
  )
  timeline =
    Timeline.new(statute(dues), [act(1, 2003, meanwhile), act(2, 2005, instructions, passed: 2002)])
  expect reason(timeline, 1) is none and (reason(timeline, 2) is none) == applies
}

test "the provision that had the words is warned, even if it has been moved out of the target" {
  timeline = Timeline.new(statute(dues), [
    act(1, 2003, "{rise}\nrenumber 1(a) as 2(a)"),
    act(2, 2005, relief, passed: 2002),
  ])
  expect warned(timeline, 2) == "1 1(b) 1(a)"
}

test "the words count as the drafter saw them, without a retroactive amendment that came later" {
  timeline = Timeline.new(statute(dues), [
    act(1, 2002, "renumber 1 as 7"),
    act(2, 2005, relief.replace("in 1", "in 7"), passed: 2003),
    act(3, 2001, rise, passed: 2004),
  ])
  expect reason(timeline, 2)?.contains("were in section 7(a) on the day") == true
}

test "words are replaced unwarned if they moved within a provision, or just one that had them is left" {
  (sections, meanwhile, expected) = each(
    (
      "section 1\n Tugs pay ten crowns. Barges pay five crowns.",
      "in 1 replace \"ten\" with \"twenty\"\nin 1 replace \"five\" with \"ten\"",
      "1 Tugs pay twenty crowns. Barges pay nothing.",
    ),
    (
      "section 1\nsection 1(a)\n Tugs pay ten crowns.\nsection 1(b)\n Barges pay ten crowns.",
      `in 1(a) replace "ten" with "twenty"`,
      "1  | 1(a) Tugs pay twenty crowns. | 1(b) Barges pay nothing.",
    ),
  )
  timeline =
    Timeline.new(statute(sections), [act(1, 2003, meanwhile), act(2, 2005, relief, passed: 2002)])
  expect set_aside(timeline) == [] and outline(timeline.last_law()) == expected
}

test "a retroactive amendment replaces its words where they are at its turn, unwarned" {
  sections =
    "section 1\nsection 1(a)\n Tugs pay five crowns.\nsection 1(b)\n Barges pay ten crowns."
  timeline = Timeline.new(statute(sections), [
    act(1, 2003, "replace 1(a)\n Tugs pay ten crowns.\nreplace 1(b)\n Barges pay twenty crowns."),
    act(2, 2002, relief, passed: 2004),
  ])
  expect set_aside(timeline) == []
  expect outline(Edition.new(timeline, day("2002-01-01")).law).ends_with("1(b) Barges pay nothing.")
}

const one_section = "section 1\n Tugs pay."
const twins = "section 1\n Tugs pay.\nsection 1\n Ferries pay."
const trading_words = """
  in 1 "Tugs" replace "Tugs" with "Barges"
  in 1 "Ferries" replace "Ferries" with "Tugs"
  """

test "a quote that fitted another holder of the number is ambiguous, whether the twin is new or old" {
  (sections, meanwhile): (Str, Str) = each(
    (one_section, "in 1 replace \"Tugs\" with \"Barges\"\ninsert 1\n Tugs wait."),
    (twins, trading_words),
  )
  timeline = Timeline.new(statute(sections), [
    act(1, 2003, meanwhile),
    act(2, 2005, `repeal 1 "Tugs"`, passed: 2002),
  ])
  expect reason(timeline, 2)
    == "it names section 1 “Tugs”, and that quote could mean another provision that had the number "
      + "between the day this one was passed and the day it took effect"
  expect warned(timeline, 2) == "1 1"
}

test "a quote that fitted a twin is ambiguous if its amendment is retroactive, or makes the twin itself" {
  (sections, meanwhile, quoting): (Str, Str, Amendment) = each(
    (twins, trading_words, act(2, 2002, `repeal 1 "Tugs"`, passed: 2005)),
    (
      one_section,
      `in 1 replace "Tugs" with "Barges"`,
      act(2, 2005, "insert 1\n Tugs wait.\nrepeal 1 \"Tugs\"", passed: 2002),
    ),
  )
  expect reason(Timeline.new(statute(sections), [act(1, 2003, meanwhile), quoting]), 2) is not none
}

test "a quote that has only ever fitted one twin picks it out" {
  others: List<Amendment> = each([], [act(1, 2003, `in 1 "Ferries" replace "pay" with "wait"`)])
  timeline = Timeline.new(statute(twins), others + [act(2, 2005, `repeal 1 "Tugs"`, passed: 2002)])
  expect outline(timeline.last_law()).starts_with("1 Ferries ")
}

test "a move that keeps its number doesn't set the Clean Water Act aside" {
  timeline = harbor_act([enacted(11, "2003-06-01", "renumber 10 as 10 after 11")])
  edition = Edition.new(timeline, day("2007-01-01"))
  expect edition.set_aside == [] and outline(edition.law).contains("5A(1) No person shall")
  expect outline(edition.law).contains("a fine of 2,000 crowns")
}

test "a move that keeps its number makes no number change hands, for a target or a citation" {
  (passed, year) = each((2002, 2005), (2005, 2002))
  timeline = Timeline.new(statute(dues), [
    act(1, 2003, each("renumber 1 as 1 after 2", "renumber 1 as 1, 2 as 3")),
    act(2, year, "retitle 1: Fees\nreplace 1(a)\n See [1] and [1(b)].", passed),
  ])
  expect set_aside(timeline) == [] and flagged_references(timeline, "2005-01-01") == []
}

const cross_references = """
  section 1
    Sections [2] and [3] apply to tugs.
  section 2: Dues
  section 3: Speed
  """
const shifting = "renumber 2 as 3, 3 as 4"
const correcting = `in 1 replace "[2] and [3]" with "[3] and [4]"`
const speed_alone = "restate 1\n Section [3] applies to tugs."

test "a citation doesn't pass by a renumbering, or a correction, that was passed after it" {
  (rewording, fate): (Str, Str) = each((correcting, "untied"), ("", "now 4"))
  timeline = Timeline.new(statute(cross_references), [
    act(1, 2003, "{shifting}\n{rewording}"),
    act(2, 2005, speed_alone, passed: 2002),
  ])
  expect flagged_references(timeline, "2005-01-01") == ["1 cites 3, {fate}"]
}

test "a citation keeps the tie of a correction that was passed before its own amendment" {
  timeline = Timeline.new(statute(cross_references), [
    act(1, 2003, "{shifting}\n{correcting}"),
    act(2, 2005, speed_alone, passed: 2004),
  ])
  [reference] = references.at_step(timeline, 2) else panic("expected one reference")
  expect reference.verdict() is :sound(id) and timeline.latest(id).heading == "Dues"
}

test "a later-passed act's citation is flagged in replaced words, and if it's restated as it stands" {
  words = "Sections [3] and [4] apply to tugs."
  instruction = each(
    `in 1 replace "[3] and [4]" with "[3] or [4]"`,
    "restate 1\nsection 1(a)\n {words}",
    "restate 1(a)\n {words}",
  )
  (revision_passed, flagged): (Int, List<Text>) =
    each((2003, ["1(a) cites 3, untied", "1(a) cites 4, untied"]), (2002, []))
  timeline = Timeline.new(statute(cross_references.replace("n 1\n", "n 1\nsection 1(a)\n")), [
    act(1, 2003, "{shifting}\n{correcting}", revision_passed),
    act(2, 2005, instruction, passed: 2002),
  ])
  expect flagged_references(timeline, "2004-01-01") == []
    and flagged_references(timeline, "2005-01-01") == flagged
}

// No. 5 is passed on 2012-06-05, and renumbers 9 as 8 from 2013.
test "a citation corrects a renumbering just if that was passed by the day that it was" {
  (passed, count) = each(("2011-01-01", 3), ("2012-06-04", 3), ("2012-06-05", 2), ("2012-09-01", 2))
  timeline = harbor_act([amendment(11, passed, "2014-01-01", `in 4(3) replace "[9]" with "[8]"`)])
  flagged = flagged_references(timeline, "2014-01-01")
  expect flagged.size == count and flagged.has("4(3) cites 8, untied") == (count == 3)
}

test "a citation can't pass as a correction of one that a later-passed renumbering called for" {
  (meanwhile, flagged): (Str, List<Text>) = each(
    (
      "renumber 1(a) as 1(b), 1(b) as 1(a)\nin 3 replace \"[1(a)]\" with \"[1(b)]\"",
      ["3 cites 7(b), untied"],
    ),
    (`in 3 replace "[1(a)]" with "[1(b)]"`, []),
  )
  timeline = Timeline.new(statute("{dues}\nsection 3\n See [1(a)]."), [
    act(1, 2003, meanwhile),
    act(2, 2005, "renumber 1 as 7\nrestate 3\n See [7(b)].", passed: 2002),
  ])
  expect flagged_references(timeline, "2005-01-01") == flagged
}

test "a citation is flagged if it reaches a renumbered twin once its amendment has removed the other" {
  (removed, flagged): (Str, List<Text>) = each(("Dues", ["3 cites 1, untied"]), ("Speed", []))
  timeline = Timeline.new(statute(dues), [
    act(1, 2003, "renumber 2 as 1"),
    act(2, 2005, "repeal 1 \"{removed}\"\ninsert 3\n See [1].", passed: 2002),
  ])
  expect flagged_references(timeline, "2005-01-01") == flagged
}

test "a citation keeps a later-passed act's tie if its own amendment writes that number out" {
  (instruction, flagged): (Str, List<Text>) = each(
    ("restate 2\n Dues, but see [2(b)]:\nsection 2(a)\n barges.\nsection 2(b)\n tugs;", []),
    (`in 2 replace "Dues, but see [2(b)]" with "Tolls, but see [2(b)]"`, ["2 cites 2(b), untied"]),
  )
  swap = "renumber 2(a) as 2(b), 2(b) as 2(a)"
  timeline = Timeline.new(
    statute("section 2\n Dues:\nsection 2(a)\n tugs;\nsection 2(b)\n barges."),
    [
      act(1, 2003, "{swap}\nin 2 replace \"Dues\" with \"Dues, but see [2(b)]\""),
      act(2, 2005, instruction, passed: 2002),
    ],
  )
  expect set_aside(timeline) == []
  expect flagged_references(timeline, "2005-01-01") == flagged
}
