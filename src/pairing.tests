// Restates generated sections, whose subdivisions often share their labels and their words.
import ./comparison
import ./edition { Edition }
import ./helpers { amendment, day, enacted, statute }
import ./law { Law }
import ./orders { Address, written }
import ./pairs { Row, pairs_of }
import ./provisions { Id, Provision }
import ./timeline { Timeline }

type Few = Int where 0 <= it <= 2
type Choice = Int where 0 <= it <= 5
type Pick = Int where 0 <= it <= 23

// It's at most `depth` levels below the first. `was` counts back from the largest Pick.
data Sketch { depth: Few, label: Few, words: Choice, ending: Few, was: Pick }
type Sketches = List<Sketch> where it.size <= 7

const texts = [
  "",
  ": Tugs",
  "\n tugs",
  "\n the master's [1(1)]",
  "\n [1(2)] or [1(1)]",
  ": Tugs\n tugs",
]

fn rows_of(sketches: [Sketch]) -> List<Row> {
  var rows: List<Row> = [Row { path: [1], words: "\n Pay under [1(1)]" }]
  for sketch in sketches {
    path: Address = rows[rows.size - 1].path.first_items(sketch.depth + 1) + [sketch.label + 1]
    rows.push(Row { path, words: texts[sketch.words] })
  }

  rows
}

// Returns all that follows the section's number. `notes` has the `was` for each row that has one.
fn text_of(sketches: [Sketch], notes: Map<Int, Text> = Map()) -> Text {
  rows = rows_of(sketches)
  var text = copy rows[0].words
  for at in 1..rows.size {
    Row { path, words } = rows[at]
    ending = if words.is_empty() { 0 } else { sketches[at - 1].ending }
    text.add("\nsection {written(path)}{notes.get(at) else ""}")
    text.add(words.replace("'", ["'", "’", "‘"][ending]) + ["", ".", "; or"][ending])
  }

  text
}

// Section 1 is enacted as `first`, whose subdivisions No. 1 leaves repealed when it puts in `olds`.
// Section 2 cites each of those. If `is_in_doubt`, No. 2 leaves them all in doubt for No. 3.
fn timeline_of(first: [Sketch], olds: [Sketch], is_in_doubt: Bool, instruction: Str) -> Timeline {
  cited = rows_of(olds).map(row => " [{written(row.path)}]").join("")
  Timeline.new(statute("section 1: Dues{text_of(first)}"), [
    enacted(1, "2001-01-01", "replace 1{text_of(olds)}\ninsert 2\n See{cited}"),
    enacted(2, "2002-01-01", if is_in_doubt { "renumber 9 as 1" } else { "repeal 9" }),
    enacted(3, "2003-01-01", instruction),
  ])
}

fn in_force(law: Law) -> List<Frozen<Provision>> { law.provisions.filter(each => each.is_in_force) }

fn parent_of(law: Law, id: Id) -> Id? {
  at = try law.provisions.find_where(each => each.id == id)
  law.provisions[try law.lineage(at).get(1)].id
}

// Returns the siblings that come before a provision, even those that are repealed.
fn earlier_siblings(law: Law, id: Id) -> List<Id> {
  ids = law.provisions.map(each => each.id)
  at = ids.find(id) else panic("no provision is removed")
  ids[..at].filter(each => parent_of(law, each) == parent_of(law, id))
}

fn expect_repealed_in_place(before: Law, after: Law) {
  for provision in after.provisions.filter(each => not each.is_in_force) {
    parent = parent_of(before, provision.id)
    expect parent_of(after, provision.id) == parent
    expect after.provisions.any(
      each => each.id == parent and each.number == provision.number.parent()
    )
    expect earlier_siblings(after, provision.id).last()
      == earlier_siblings(before, provision.id).last_where(each => parent_of(after, each) == parent)
  }
}

fn expect_restated(first: [Sketch], olds: [Sketch], news: [Sketch], is_in_doubt: Bool) {
  rows = rows_of(olds)
  ambiguous = rows
    .filter(row => is_in_doubt or rows.count(each => each.path == row.path) > 1)
    .map(row => row.path)
  var stated = List<(Int, Int)>(), notes = Map<Int, Text>()
  for index, sketch in news {
    at = 24 - sketch.was
    if at < rows.size and not ambiguous.has(rows[at].path) and stated.all(pair => pair.0 != at) {
      stated.push((at, index + 1))
      notes[index + 1] = " was {written(rows[at].path)}"
    }
  }

  timeline = timeline_of(first, olds, is_in_doubt, "restate 1 \"Dues\"{text_of(news, notes)}")
  (before, after) = (in_force(timeline.laws[2]), in_force(timeline.laws[3]))
  expect timeline.set_asides[2] is none
  expect_repealed_in_place(timeline.laws[2], timeline.laws[3])

  // Rule 12 in NOTES.md.
  replaced = timeline_of(first, olds, is_in_doubt, "replace 1 \"Dues\"{text_of(news)}")
  expect after.map(each => (each.number, each.heading, each.wording))
    == in_force(replaced.laws[3]).map(each => (each.number, each.heading, each.wording))

  pairs = pairs_of(rows, rows_of(news), stated, ambiguous)
  edition = Edition.new(timeline, day("2003-01-01"))
  for at, reference in edition.references_from(before[rows.size].id) {
    successor = pairs.first_where(pair => pair.0 == at)?.1
    expect after.find_where(each => each.id == before[at].id).map(found => Int(found)) == successor

    // Rule 5.
    expect reference.is_flagged() or timeline.latest(before[at].id).holds(before[at].number)
  }
}

test "a restatement pairs as the model does, and reads as a replacement would" (
  first: Sketches,
  olds: Sketches,
  news: Sketches,
  is_in_doubt: Bool,
) {
  expect_restated(first, olds, news, is_in_doubt)
}

// Two lists that are generated apart seldom have the same labels.
test "a restatement that keeps every label pairs as the model does, and reads as a replacement would" (
  olds: Sketches,
  edits: [(Pick, Choice, Pick)],
  is_in_doubt: Bool,
) {
  if olds.is_empty() { return }
  var news: List<Sketch> = copy olds
  for (pick, words, was) in edits.first_items(3) {
    news[pick % olds.size] = Sketch { ..olds[pick % olds.size], words, was }
  }

  expect_restated([], olds, news, is_in_doubt)
}

// Returns all that's known of each flagged reference, but for which amendment last tied it.
fn findings(edition: Edition) -> List<(Id, Size, List<Id>, Id?)> {
  edition.flagged.map(each => (each.from, each.index, each.holders, each.meant))
}

// Rule 13 in NOTES.md. No. 2 may leave every number crossed, in doubt or shared, or the references
// flagged. Its exception doesn't arise, since the restatement writes out each number that's in use.
test "a provision that's restated as it stands shows no change, and its references keep their flags" (
  sketches: Sketches,
) {
  text = text_of(sketches)
  meanwhile = each("replace 1{text}", "renumber 9 as 1", "insert 1: Fees{text}", "repeal 9")
  timeline = Timeline.new(statute("section 1: Dues{text}"), [
    enacted(2, "2002-01-01", meanwhile),
    amendment(3, each("2001-01-01", "2003-01-01"), "2003-01-01", "restate 1 \"Dues\"{text}"),
  ])
  (eve, edition) =
    (Edition.new(timeline, day("2002-12-31")), Edition.new(timeline, day("2003-01-01")))
  expect timeline.set_asides[1] is none and findings(edition) == findings(eve)
  expect edition.law.provisions.all(each => comparison.difference(eve, each) is :unchanged)
  expect edition.law.provisions[1..].map(each => each.history)
    == eve.law.provisions[1..].map(each => each.history)
}

test "a reference that's left as it was inside a restatement is flagged by its renumbering too" {
  swapped = "section 1(a)\n ferries\nsection 1(b)\n tugs"
  (words, flagged) =
    each(("[1(a)] and [1(b)]", 2), ("[1(a)] or [1(b)] of [1]", 2), ("[1(b)] and [1(a)]", 0))
  timeline = Timeline.new(
    statute("section 1\n [1(a)] and [1(b)]\nsection 1(a)\n tugs\nsection 1(b)\n ferries"),
    [enacted(1, "2001-01-01", "restate 1\n {words}\n{swapped}")],
  )
  expect Edition.new(timeline, day("2001-01-01")).flagged.size == flagged
}
