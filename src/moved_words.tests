// Checks that a delayed amendment never changes another provision than the one that had its words
// on the day it was passed, and that it's set aside for no other reason than README.md gives.
import ./helpers { amendment, day, enacted, statute }
import ./law { Law }
import ./provisions { Id }
import ./timeline { Timeline }

const sections = """
  section 1: Dues
    Pay one.
  section 1(a)
    Tugs ten.
  section 1(b)
    Barges five.
  section 2: Fines
  section 2(a)
    Yachts ten.
  """

// None of these takes the number 1 from its section.
const changes = [
  `in 1(a) replace "ten" with "twenty"`,
  `in 1(b) replace "five" with "ten"`,
  "in 1 replace \"ten\" with \"two\"\nin 1 replace \"one\" with \"ten\"",
  "in 1 replace \"ten\" with \"six\"\nin 1 replace \"five\" with \"ten\"",
  `in 1 replace "twenty" with "five"`,
  "renumber 1(a) as 1(b), 1(b) as 1(a)",
  "renumber 1(a) as 2(b)",
  "renumber 2(a) as 1(c)",
  "repeal 1(a)",
  "insert 1(d)\n Rafts five.",
  "replace 1\nsection 1(a)\n Tugs ten.",
  "restate 1\nsection 1(a)\n Tugs five.\nsection 1(b)\n Barges ten.",
]

type Change = Int where 0 <= it <= 11
type Changes = List<Change> where it.size <= 6
type Year = Int where 2001 <= it <= 2007

// Returns a provision for each time that the word is in section 1 or its subdivisions.
fn places_of(word: Str, law: Law) -> List<Id> {
  law.provisions
    .filter(each => "{each.number.section()}" == "1")
    .flat_map(each => each.wording.filter(token => token.text() == word).map(_ => each.id))
}

test "a delayed replacement changes a provision that had its words when it was passed, if any did" (
  chosen: Changes,
  passed: Year,
) {
  word = each("ten", "five", "twenty")
  others =
    List.filled_by(chosen.size, at => enacted(at + 1, "{2002 + at}-01-01", changes[chosen[at]]))
  probe = amendment(9, "{passed}-01-01", "2010-01-01", "in 1 replace \"{word}\" with \"nothing\"")
  timeline = Timeline.new(statute(sections), others + [probe])
  meant = places_of(word, timeline.laws[timeline.step_on(day("{passed}-01-01"))])
  found = places_of(word, timeline.laws[chosen.size])
  is_safe = found is [id] and (meant.is_empty() or meant.has(id))
  expect places_of("nothing", timeline.last_law()) == if is_safe { found } else { [] }
}
