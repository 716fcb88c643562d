// Checks that a delayed amendment never changes another provision than the one that had its words
// on the day it was passed, and that it's set aside for no other reason than README.md gives.
import ./edition { Edition }
import ./helpers {
  act, amendment, day, enacted, harbor_act, outline, reason, set_aside, statute, warned,
}
import ./law { Law }
import ./provisions { Id }
import ./statutes { dues }
import ./timeline { Timeline }

const sections = """
  section 1: Dues
    Pay one.
  section 1(a)
    Tugs ten.
  section 1(b)
    Barges five.
  section 2: Fines
  section 2(a)
    Yachts ten.
  """

// None of these takes the number 1 from its section.
const changes = [
  `in 1(a) replace "ten" with "twenty"`,
  `in 1(b) replace "five" with "ten"`,
  "in 1 replace \"ten\" with \"two\"\nin 1 replace \"one\" with \"ten\"",
  "in 1 replace \"ten\" with \"six\"\nin 1 replace \"five\" with \"ten\"",
  `in 1 replace "twenty" with "five"`,
  "renumber 1(a) as 1(b), 1(b) as 1(a)",
  "renumber 1(a) as 2(b)",
  "renumber 2(a) as 1(c)",
  "repeal 1(a)",
  "insert 1(d)\n Rafts five.",
  "replace 1\nsection 1(a)\n Tugs ten.",
  "restate 1\nsection 1(a)\n Tugs five.\nsection 1(b)\n Barges ten.",
]

type Change = Int where 0 <= it <= 11
type Changes = List<Change> where it.size <= 6
type Year = Int where 2001 <= it <= 2007

// Returns a provision for each time that the word is in section 1 or its subdivisions.
fn places_of(word: Str, law: Law) -> List<Id> {
  law.provisions
    .filter(each => "{each.number.section()}" == "1")
    .flat_map(each => each.wording.filter(token => token.text() == word).map(_ => each.id))
}

test "a delayed replacement changes a provision that had its words when it was passed, if any did" (
  chosen: Changes,
  passed: Year,
) {
  word = each("ten", "five", "twenty")
  others =
    List.filled_by(chosen.size, at => enacted(at + 1, "{2002 + at}-01-01", changes[chosen[at]]))
  probe = amendment(9, "{passed}-01-01", "2010-01-01", "in 1 replace \"{word}\" with \"nothing\"")
  timeline = Timeline.new(statute(sections), others + [probe])
  meant = places_of(word, timeline.laws[timeline.step_on(day("{passed}-01-01"))])
  found = places_of(word, timeline.laws[chosen.size])
  is_safe = found is [id] and (meant.is_empty() or meant.has(id))
  expect places_of("nothing", timeline.last_law()) == if is_safe { found } else { [] }
}

const rise = "in 1(a) replace \"ten\" with \"twenty\"\nin 1(b) replace \"five\" with \"ten\""
const relief = `in 1 replace "ten crowns" with "nothing"`

test "words that have turned up in another provision since the day of passing are ambiguous" {
  timeline = Timeline.new(statute(dues), [act(1, 2003, rise), act(2, 2005, relief, passed: 2002)])
  expect reason(timeline, 2)
    == "the words “ten crowns” were in section 1(a) on the day this one was passed, but in "
      + "another provision, section 1(b), on the day it took effect"
  expect warned(timeline, 2) == "1 1(a) 1(b)"

  later = Timeline.new(statute(dues), [act(1, 2003, rise), act(2, 2005, relief, passed: 2004)])
  expect outline(later.last_law()).contains("Barges pay nothing.")
}

test "words that weren't there on the day of passing are replaced, as by the sample's No. 2" {
  expect reason(harbor_act(), 2) is none
  expect outline(harbor_act().last_law()).contains("a fine of 2,000 crowns")
}

test "whether words have moved goes by the provision that has them, whatever its number or its parent's" {
  as_enacted = "1\nsection 1(a)\n Tugs pay ten crowns.\nsection 1(b)\n Barges pay five crowns."
  (meanwhile, instructions, applies): (Text, Text, Bool) = each(
    ("renumber 1(a) as 1(b), 1(b) as 1(a)", relief, true),
    ("restate {as_enacted}", relief, true),
    ("replace {as_enacted}", relief, false),
    ("{rise}\nretitle 1: Fees", relief.replace("in 1", `in 1 "Fees"`), false),
    ("{rise}\nrenumber 1 as 7", relief.replace("in 1", `in 7 "Dues"`), false),
    (rise, "renumber 1 as 7\n{relief.replace("in 1", "in 7")}", false),
    (rise, relief.replace("in 1", "in 1(b)"), true),
    ("retitle 1: Fees", "{rise}\n{relief}", true),
    (rise, "restate {as_enacted}\n{relief}", true),
  )
  timeline =
    Timeline.new(statute(dues), [act(1, 2003, meanwhile), act(2, 2005, instructions, passed: 2002)])
  expect reason(timeline, 1) is none and (reason(timeline, 2) is none) == applies
}

test "the provision that had the words is warned, even if it has been moved out of the target" {
  timeline = Timeline.new(statute(dues), [
    act(1, 2003, "{rise}\nrenumber 1(a) as 2(a)"),
    act(2, 2005, relief, passed: 2002),
  ])
  expect warned(timeline, 2) == "1 1(b) 1(a)"
}

test "the words count as the drafter saw them, without a retroactive amendment that came later" {
  timeline = Timeline.new(statute(dues), [
    act(1, 2002, "renumber 1 as 7"),
    act(2, 2005, relief.replace("in 1", "in 7"), passed: 2003),
    act(3, 2001, rise, passed: 2004),
  ])
  expect reason(timeline, 2)?.contains("were in section 7(a) on the day") == true
}

test "words are replaced unwarned if they moved within a provision, or just one that had them is left" {
  (as_enacted, meanwhile, expected) = each(
    (
      "section 1\n Tugs pay ten crowns. Barges pay five crowns.",
      "in 1 replace \"ten\" with \"twenty\"\nin 1 replace \"five\" with \"ten\"",
      "1 Tugs pay twenty crowns. Barges pay nothing.",
    ),
    (
      "section 1\nsection 1(a)\n Tugs pay ten crowns.\nsection 1(b)\n Barges pay ten crowns.",
      `in 1(a) replace "ten" with "twenty"`,
      "1  | 1(a) Tugs pay twenty crowns. | 1(b) Barges pay nothing.",
    ),
  )
  timeline =
    Timeline.new(statute(as_enacted), [act(1, 2003, meanwhile), act(2, 2005, relief, passed: 2002)])
  expect set_aside(timeline) == [] and outline(timeline.last_law()) == expected
}

test "a retroactive amendment replaces its words where they are at its turn, unwarned" {
  as_enacted =
    "section 1\nsection 1(a)\n Tugs pay five crowns.\nsection 1(b)\n Barges pay ten crowns."
  timeline = Timeline.new(statute(as_enacted), [
    act(1, 2003, "replace 1(a)\n Tugs pay ten crowns.\nreplace 1(b)\n Barges pay twenty crowns."),
    act(2, 2002, relief, passed: 2004),
  ])
  expect set_aside(timeline) == []
  expect outline(Edition.new(timeline, day("2002-01-01")).law).ends_with("1(b) Barges pay nothing.")
}
