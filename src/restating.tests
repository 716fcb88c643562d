// Worked cases of restatements, on one small statute.
import ./acts { Amendment }
import ./comparison
import ./edition { Edition }
import ./helpers { act, day, flagged_references, outline, reason, set_aside, statute, warned }
import ./history
import ./timeline { Timeline }

const dues = """
  section 2(1)
    A vessel pays ten crowns under [3].
  section 2(2)
    Nothing is due for:
  """

// Returns the subdivisions of 2, with these under 2(2).
pub fn exempting(items: [Str]) -> Text {
  var text = Text(dues)
  for at, item in items { text.add("\nsection 2(2)({Char("abcd"[at])})\n {item}") }
  text
}

pub fn as_enacted() -> Text { exempting(["lifeboats; or", "ferries."]) }

pub fn with_yachts() -> Text { exempting(["lifeboats;", "tugs;", "ferries; or", "yachts."]) }

pub fn with_licenses() -> Text { exempting(["lifeboats;", "tugs; or", "licensed ferries."]) }

pub fn dues_act(amendments: List<Amendment>) -> Timeline {
  sections = "section 1: Fines\n See [2(1)], [2(2)(a)] and [2(2)(b)].\n"
    + "section 2: Dues\n{as_enacted()}\n"
    + "section 3: Lights\n The owner shines.\nsection 4: Berths\n The owner moors."
  Timeline.new(statute(sections), amendments)
}

// No. 5 restates section 2 in 2010.
pub fn restatement(subdivisions: Str, passed: Int = 2010) -> Amendment {
  act(5, 2010, "restate 2\n{subdivisions}", passed)
}

// Returns each provision that the comparison marks in 2010, with any other number that it had.
fn changes(timeline: Timeline) -> Text {
  earlier = Edition.new(timeline, day("2009-12-31"))
  var found = List<Text>()
  for each in Edition.new(timeline, day("2010-01-01")).law.provisions {
    difference = comparison.difference(earlier, each)
    if difference is :unchanged { continue }
    from = comparison.counterpart(earlier, each)?.number else each.number
    found.push("{difference.sign}{each.number}{if from == each.number { "" } else { "<{from}" }}")
  }

  found.join(" ")
}

fn summaries(timeline: Timeline) -> List<Text> {
  timeline.last_law().provisions
    .filter_map(each => "{each.number} {try history.summary(timeline, each)}")
}

test "a restatement with no changes shows only in its target's history" {
  timeline = dues_act([restatement(as_enacted())])
  expect changes(timeline) == "" and flagged_references(timeline) == []
  expect summaries(timeline) == ["2 restated by No. 5"]
}

test "one new word marks one subdivision, where a replacement cuts every tie" {
  twelve = as_enacted().replace("ten", "twelve")
  timeline = dues_act([restatement(twelve)])
  expect changes(timeline) == "~2(1)" and flagged_references(timeline) == []
  expect summaries(timeline) == ["2 restated by No. 5", "2(1) reworded by No. 5"]
  expect flagged_references(dues_act([act(5, 2010, "replace 2\n{each(twelve, as_enacted())}")]))
    == ["1 cites 2(1), repealed", "1 cites 2(2)(a), repealed", "1 cites 2(2)(b), repealed"]
}

test "the target keeps its heading unless it's given one, but a subdivision doesn't" {
  (heading, expected) = each(("", "~2(1)"), (": Fees", "~2 ~2(1)"))
  expect changes(dues_act([
    act(1, 2005, "retitle 2(1): Rate"),
    act(5, 2010, "restate 2{heading}\n{as_enacted()}"),
  ])) == expected
}

test "a delayed restatement undoes a rewording that was made between its dates, unwarned" {
  timeline = Timeline.new(statute("section 1\n Tugs pay ten crowns."), [
    act(1, 2003, `in 1 replace "ten" with "twenty"`),
    act(2, 2005, "restate 1\n Tugs and barges pay ten crowns.", passed: 2002),
  ])
  expect outline(timeline.last_law()) == "1 Tugs and barges pay ten crowns."
  expect summaries(timeline) == ["1 reworded by No. 1; restated by No. 2"]
  expect set_aside(timeline) == []
}

test "the same words pair under another label" {
  timeline = dues_act([restatement(with_yachts())])
  expect changes(timeline) == "~2(2)(a) +2(2)(b) ~2(2)(c)<2(2)(b) +2(2)(d)"
  expect flagged_references(timeline) == ["1 cites 2(2)(b), now 2(2)(c)"]
}

test "nothing pairs by resemblance" {
  timeline = dues_act([restatement(with_licenses())])
  expect changes(timeline) == "~2(2)(a) -2(2)(b) +2(2)(b) +2(2)(c)"
  expect flagged_references(timeline) == ["1 cites 2(2)(b), repealed"]
}

test "words that occur twice pair only in order, and nothing does once one is out of order" {
  (subdivisions, expected) = each(
    (exempting(["ferries.", "ferries."]), "~2(2)(a)"),
    (exempting(["lifeboats; or", "ferries.", "ferries."]), "-2(2)(b) +2(2)(b) +2(2)(c)"),
    (exempting(["ferries.", "tugs."]), "-2(2)(a) #2(2)(a)<2(2)(b) +2(2)(b)"),
  )
  expect changes(dues_act([restatement(subdivisions)])) == expected
}

test "subdivisions go along with a renumbered parent, even one that's repealed" {
  timeline =
    dues_act([restatement("section 2(1)\n Nothing is due for:\nsection 2(1)(b)\n ferries.")])
  expect changes(timeline) == "-2(1) #2(1)<2(2) -2(1)(a)<2(2)(a) #2(1)(b)<2(2)(b)"
}

test "subdivisions that only change places show in their parent's history" {
  timeline =
    dues_act([restatement("{dues}\nsection 2(2)(b)\n ferries.\nsection 2(2)(a)\n lifeboats; or")])
  expect changes(timeline) == ""
  expect summaries(timeline) == ["2 restated by No. 5", "2(2) restated by No. 5"]
}

test "a citation keeps its flag unless it's corrected, or is in an inserted subdivision" {
  twelve = as_enacted().replace("ten", "twelve")
  (subdivisions, expected): (Text, List<Text>) = each(
    (as_enacted(), ["2(1) cites 3, now 4"]),
    (twelve, ["2(1) cites 3, now 4"]),
    (twelve.replace("[3]", "[4]"), []),
    (twelve.replace("2(1)", "2(1A)"), ["1 cites 2(1), repealed"]),
  )
  timeline = dues_act([act(1, 2005, "renumber 3 as 4, 4 as 3"), restatement(subdivisions)])
  expect flagged_references(timeline) == expected
}

test "a citation in a restated target's own words keeps its flag" {
  timeline = dues_act([
    act(1, 2005, "renumber 3 as 4, 4 as 3"),
    act(5, 2010, "restate 2(1)\n Under [3], a vessel pays."),
  ])
  expect changes(timeline) == "~2(1)" and flagged_references(timeline) == ["2(1) cites 3, now 4"]
}

// Returns why each amendment was set aside, lowest number first.
fn reasons(timeline: Timeline) -> List<Text> {
  set_aside(timeline).filter_map(number => reason(timeline, number))
}

// Adds a `was` to the line for a subdivision.
pub fn saying(subdivisions: Str, number: Str, was: Str) -> Text {
  subdivisions.replace("section {number}\n", "section {number} was {was}\n")
}

test "was pairs two whose words differ" {
  was = each("2(2)(b)", `2(2)(b) "ferries"`)
  timeline = dues_act([restatement(saying(with_licenses(), "2(2)(c)", was))])
  expect changes(timeline) == "~2(2)(a) +2(2)(b) ~2(2)(c)<2(2)(b)"
  expect flagged_references(timeline) == ["1 cites 2(2)(b), now 2(2)(c)"]
}

pub fn with_half_fares() -> Text {
  exempting(["lifeboats."]) + "\nsection 2(3) was 2(2)(b)\n Ferries pay half."
}

test "was pairs across levels" {
  timeline = dues_act([restatement(with_half_fares())])
  expect changes(timeline) == "~2(2)(a) ~2(3)<2(2)(b)"
  expect flagged_references(timeline) == ["1 cites 2(2)(b), now 2(3)"]
  expect summaries(timeline) == [
    "2 restated by No. 5",
    "2(2) 2(2)(b) moved out by No. 5",
    "2(2)(a) reworded by No. 5",
    "2(3) renumbered from 2(2)(b) by No. 5; reworded by No. 5",
  ]
}

test "the lists under a pair that was makes are paired too, even below an inserted parent" {
  timeline = dues_act([
    restatement(
      "section 2(A)\n Relief.\nsection 2(A)(1) was 2(2)\n Free:\nsection 2(A)(1)(i)\n ferries."
    ),
  ])
  expect changes(timeline) == "-2(1) +2(A) ~2(A)(1)<2(2) -2(A)(1)(a)<2(2)(a) #2(A)(1)(i)<2(2)(b)"
}

test "a was that names nothing, or the same provision as another, sets the amendment aside" {
  expect reasons(dues_act([restatement(saying(with_licenses(), "2(2)(c)", "2(2)(z)"))]))
    == ["there was no section 2(2)(z) in force"]
  twice = saying(with_half_fares(), "2(2)(a)", each("2(2)(b)", `2(2)(b) "ferries"`))
  expect reasons(dues_act([restatement(twice)]))
    == ["it says of two subdivisions that each was section 2(2)(b)"]
}

test "a was that may name a subdivision of the target's twin sets the amendment aside" {
  (was, expected) = each(
    ("2(1)", "2 provisions answered to section 2(1)"),
    (`2(1) "Tow"`, "section 2(1) “Tow” wasn't under the section 2 “Dues” that it restates"),
  )
  expect reasons(dues_act([
    act(1, 2005, "insert 2: Tugs\nsection 2(1)\n Tow."),
    act(5, 2010, "restate 2 \"Dues\"\nsection 2(1) was {was}\n Pay."),
  ])) == [expected]
}

test "a number that stayed with its provision hasn't changed hands, and nor has a new one" {
  (number, applies) = each(("2(2)(a)", true), ("2(2)", true), ("2(2)(b)", false), ("2(2)(d)", true))
  repeal = act(6, 2011, "repeal {number}", passed: 2009)
  expect set_aside(dues_act([restatement(with_yachts()), repeal])).is_empty() == applies
  citing = act(6, 2011, "replace 1\n See [{number}].", passed: 2009)
  expect flagged_references(dues_act([restatement(with_yachts()), citing])).is_empty() == applies
}

test "under a number that changed hands, a subdivision's number is safe just if it stayed with it" {
  subdivisions = "section 2(2)\n Half is due for:\nsection 2(2)(a) was 2(2)(a)\n lifeboats;\nsection 2(2)(c)\n tugs."
  (number, applies) = each(("2(2)", false), ("2(2)(a)", true), ("2(2)(c)", false))
  timeline = dues_act([restatement(subdivisions), act(6, 2011, "repeal {number}", passed: 2009)])
  expect set_aside(timeline).is_empty() == applies
}

test "a quote doesn't pass to a twin that takes over a subdivision's words" {
  twins = "{dues}\nsection 2(2)(b) was 2(2)(b)\n WORDS\nsection 2(2)(b)\n OTHERS"
  (words, others, applies) = each(("tugs.", "ferries.", false), ("ferries.", "tugs.", true))
  expect set_aside(dues_act([
    restatement(twins.replace("WORDS", words).replace("OTHERS", others)),
    act(6, 2011, `repeal 2(2)(b) "ferries"`, passed: 2009),
  ])).is_empty() == applies
}

test "a retroactive restatement crosses just what it moved, though its section has since been renumbered" {
  (number, applies) = each(("7(2)(a)", true), ("7(2)(b)", false))
  expect set_aside(dues_act([
    restatement(with_yachts(), passed: 2015),
    act(6, 2011, "renumber 2 as 7"),
    act(7, 2012, "repeal {number}"),
  ])).is_empty() == applies
}

test "a was whose number changed hands needs a quote" {
  (was, applies) = each(("2(2)(a)", false), (`2(2)(a) "ferries"`, true))
  expect set_aside(dues_act([
    act(1, 2005, "renumber 2(2)(a) as 2(2)(b), 2(2)(b) as 2(2)(a)"),
    restatement(saying(with_licenses(), "2(2)(c)", was), passed: 2004),
  ])).is_empty() == applies
}

test "for a retroactive amendment, a restatement that's still to come counts as a replacement" {
  (instruction, applies) = each(
    ("repeal 2(2)(a)", false),
    (`repeal 2(2)(a) "lifeboats"`, false),
    (`repeal 2(2)(a) "lifeboats; or"`, true),
    ("retitle 2: Fees", true),
  )
  expect set_aside(dues_act([
    act(5, 2010, "{each("restate", "replace")} 2\n{with_yachts()}"),
    act(6, 2008, instruction, passed: 2012),
  ])).is_empty() == applies
}

test "a retroactive amendment's warning doesn't say that a restatement changed a number that stayed" {
  (number, verb) = each(("2(2)(a)", "counts as changing"), ("2(2)(b)", "changed"))
  timeline = dues_act([restatement(with_yachts()), act(6, 2008, "repeal {number}", passed: 2012)])
  expect reasons(timeline)[0].starts_with("it names section {number}, and No. 5 {verb} what that")
}

fn licensed() -> Text { exempting(["lifeboats; or", "licensed ferries."]) }

test "reworded subdivisions don't pair by a number that changed hands" {
  (passed, expected) = each((2010, "~2(2)(b)"), (2004, "-2(2)(b) +2(2)(b)"))
  timeline = dues_act([
    act(1, 2005, "repeal 2(2)(b)\ninsert 2(2)(b)\n tugs."),
    restatement(licensed(), passed),
  ])
  expect set_aside(timeline) == [] and changes(timeline) == expected
}

test "reworded subdivisions don't pair by a number that changed hands, even in a renumbered section" {
  timeline = dues_act([
    act(1, 2005, "repeal 2(2)(b)\ninsert 2(2)(b)\n tugs."),
    act(5, 2010, "renumber 2 as 7\nrestate 7\n{licensed().replace("n 2", "n 7")}", passed: 2004),
  ])
  expect changes(timeline).ends_with(" #7(2)(a)<2(2)(a) -7(2)(b)<2(2)(b) +7(2)(b)")
}

test "reworded subdivisions don't pair by a number that's in doubt, or that two provisions have" {
  earlier = each(
    "renumber 2(2)(a) as 2(2)(b)\nrepeal 9",
    "insert 2: Tugs\nsection 2(2)\nsection 2(2)(b)\n tugs.",
  )
  timeline = dues_act([act(1, 2005, earlier), act(5, 2010, "restate 2 \"Dues\"\n{licensed()}")])
  expect changes(timeline) == "-2(2)(b) +2(2)(b)"
}

test "a subdivision that can't pair by its number is a late target for the words that it brings" {
  timeline = dues_act([
    act(1, 2005, "repeal 2(2)(b)\ninsert 2(2)(b)\n tugs."),
    act(2, 2006, `in 2(2)(b) replace "licensed" with "small"`),
    restatement(licensed(), passed: 2004),
  ])
  expect warned(timeline, 2) == "2(2)(b) 2(2)(b) 2(2)(b)"
}

test "a set-aside restatement raises no doubt where it just repeats a subdivision" {
  (later, applies) = each(
    ("in 2(1) replace \"ten\" with \"six\"\nrepeal 2(2)(a)", true),
    ("repeal 2(2)(b)", false),
    (`repeal 2(2)(b) "ferries"`, false),
    (`repeal 2(2)(b) "ferries."`, true),
  )
  timeline = dues_act([restatement("{with_yachts()}\nrepeal 9"), act(6, 2012, later)])
  expect set_aside(timeline).has(5) and set_aside(timeline).has(6) != applies
  expect applies or reasons(timeline)[1].contains("that number is in doubt: No. 5 ")
}

test "a line repeats a subdivision just if it has its words and its number, and no was is involved" {
  free = as_enacted().replace("Nothing is due", "No charge")
  (failed, later, applies) = each(
    ("restate 2 \"Duse\"\n{as_enacted()}", "2(1)", true),
    ("restate 2\n{as_enacted().replace("ten", "twelve")}", "2(1)", false),
    ("restate 2\n{saying(as_enacted(), "2(1)", "2(1)")}", "2(1)", false),
    ("restate 2\n{as_enacted()}\nsection 2(3) was 2(1)\n Pay.", "2(1)", false),
    ("renumber 2(1) as 3(1)\nrestate 2\n{as_enacted()}", "2(1)", false),
    ("restate 2\n{with_half_fares()}", "2(2)(b)", true),
    ("restate 2\n{free}", "2(2)(a)", false),
    ("restate 2\n{free}", `2(2)(a) "lifeboats"`, true),
  )
  timeline = dues_act([act(5, 2010, "{failed}\nrepeal 9"), act(6, 2012, "repeal {later}")])
  expect set_aside(timeline).has(6) != applies
}

test "a set-aside restatement is flagged as a replacement is, and on what a was may have meant" {
  family = "2 2(1) 2(2) 2(2)(a) 2(2)(b)"
  failed = act(5, 2010, "{each("restate", "replace")} 2\n{with_yachts()}\nrepeal 9")
  expect warned(dues_act([failed]), 5) == family

  former = dues_act([act(1, 2005, "renumber 2(2)(b) as 4(1)"), restatement(with_half_fares())])
  expect warned(former, 5) == family

  late = dues_act([
    restatement(saying(as_enacted(), "2(1)", "2(9)")),
    act(6, 2012, "renumber 4 as 2(9)"),
  ])
  expect warned(late, 5) == "{family} 4"
}

test "a paired subdivision keeps its warnings, and its doubt until it's itself renumbered" {
  (subdivisions, later, applies) = each(
    (as_enacted(), "2(2)(b)", false),
    (as_enacted().replace("2(2)", "2(3)"), "2(3)(b)", false),
    (with_yachts(), "2(2)(c)", true),
  )
  timeline = dues_act([
    act(1, 2005, "renumber 2(2)(a) as 2(2)(b)\nrepeal 9"),
    restatement(subdivisions),
    act(6, 2012, "repeal {later}"),
  ])
  expect warned(timeline, 1) == "2(2)(a) 2(2)(b)"
  expect not set_aside(timeline).has(5) and set_aside(timeline).has(6) != applies
}

test "a was that's in doubt needs a quote" {
  (was, applies) = each(("2(2)(b)", false), (`2(2)(b) "ferries"`, true))
  expect set_aside(dues_act([
    act(1, 2005, "renumber 2(2)(a) as 2(2)(b)\nrepeal 9"),
    restatement(saying(with_licenses(), "2(2)(c)", was)),
  ])).has(5) != applies
}
