import ./helpers { amendment, outline, statute }

const sections = """
  section 1: Dues
    Pay
  section 1(a)
    by day
  section 1(b)
    by night
  section 2: Lights
    Shine
  """

fn amended(instructions: Str) -> Law {
  var law = Law.enacted(statute(sections))
  for instruction in amendment(1, "2001-01-01", "2001-01-01", instructions).instructions {
    law.apply(instruction, 1)
  }

  law
}

test "each instruction changes just what it names" {
  (instructions, expected) = each(
    ("insert 1A after 1\n New", "1 Pay | 1(a) by day | 1(b) by night | 1A New | 2 Shine"),
    ("insert 1(z) before 1(a)\n New", "1 Pay | 1(z) New | 1(a) by day | 1(b) by night | 2 Shine"),
    ("insert 1(c)\n New", "1 Pay | 1(a) by day | 1(b) by night | 1(c) New | 2 Shine"),
    (
      "insert 3\n New\nsection 3(a)\n Too",
      "1 Pay | 1(a) by day | 1(b) by night | 2 Shine | 3 New | 3(a) Too",
    ),
    ("replace 1(a)\n New", "1 Pay | 1(a) New | 1(b) by night | 2 Shine"),
    ("replace 1\n New\nsection 1(a)\n Too", "1 New | 1(a) Too | 2 Shine"),
    (`in 1 replace "night" with "dusk"`, "1 Pay | 1(a) by day | 1(b) by dusk | 2 Shine"),
    ("repeal 1", "2 Shine"),
    ("repeal 1(a)", "1 Pay | 1(b) by night | 2 Shine"),
    ("renumber 1 as 2, 2 as 1", "2 Pay | 2(a) by day | 2(b) by night | 1 Shine"),
    ("renumber 1 as 5, 1(a) as 1(c)", "5 Pay | 5(c) by day | 5(b) by night | 2 Shine"),
    ("renumber 1(a) as 2(1)", "1 Pay | 1(b) by night | 2 Shine | 2(1) by day"),
    ("renumber 2 as 1(aa) after 1(a)", "1 Pay | 1(a) by day | 1(aa) Shine | 1(b) by night"),
    ("renumber 1 as 2(1)", "2 Shine | 2(1) Pay | 2(1)(a) by day | 2(1)(b) by night"),
  )
  expect outline(amended(instructions)) == expected
}

test "a label with a point in it isn't a subdivision, so 4.1 outlasts 4" {
  insertions = "insert 4\n Moor\nsection 4(a)\n ships\ninsert 4.1\n Tow"
  expect outline(amended("repeal 1\n{insertions}\nrepeal 4")) == "2 Shine | 4.1 Tow"
}

test "replacing a sign never runs two words together" {
  (before, instruction, after) = each(
    ("5% more", `"%" with " per cent"`, "5 per cent more"),
    ("tugs, ferries", `"," with "and"`, "tugs and ferries"),
    ("[1], [2]", `"," with "or"`, "1 or 2"),
    ("tugs, ferries", `"," with " (if any),"`, "tugs (if any), ferries"),
    ("pay $10", `"$" with "USD"`, "pay USD 10"),
    ("day/night", `"/" with ""`, "day night"),
    ("a (red hat)", `"red" with ""`, "a (hat)"),
    ("a red hat.", `" hat " with " cap "`, "a red cap."),
  )
  expect outline(amended("repeal 1\nreplace 2\n {before}\nin 2 replace {instruction}"))
    == "2 {after}"
}

test "words can't be replaced inside a longer word or amount" {
  (text, words) = each(("twenty\u{2011}five days", "five"), ("1/2 crown", "2"), ("pay .75", "75"))
  instructions = "replace 2\n {text}\nin 2 replace \"{words}\" with \"9\""
  expect amended(instructions) fails :words_missing(_, _)
}

test "words and headings that look the same are the same" {
  twice = "replace 2\n caf\u{e9} or cafe\u{301}\nin 2 replace \"caf\u{e9}\" with \"bar\""
  expect amended(twice) fails :words_ambiguous(_, _, 2)
  heading = each("Fuel  barges", "Fuel\u{a0}barges", "Cafe\u{301}s")
  expect outline(amended("repeal 1\nretitle 2: {heading}\nrepeal 2 \"{heading}\"")) == ""
}

test "a heading stays unless a new one is given" {
  expect amended("replace 1\n New").provisions[0].heading == "Dues"
  expect amended("replace 1: Fees\n New").provisions[0].heading == "Fees"
  expect amended("retitle 1: Fees").provisions[0].heading == "Fees"
}

test "a missing target is refused" {
  expect amended(each("repeal 3", "insert 3(a)\n New", "insert 4 after 3\n New")) fails :missing(_)
  expect amended("repeal 1\nreplace 1(a)\n New") fails :missing(_)
  expect amended("renumber 2 as 3\nrepeal 2") fails :missing(_)
  expect amended(`repeal 2 "Dues"`) fails :missing(_)
  expect amended(`in 2 replace "day" with "dawn"`) fails :words_missing(_, "day")
}

test "an ambiguous target is refused, unless a quote settles it" {
  twin = "insert 2: Buoys\n Float free\n"
  expect amended(twin + "repeal 2") fails :ambiguous(_, 2)
  expect outline(amended(twin + "repeal 1\nrepeal 2 \"Lights\"")) == "2 Float free"
  expect outline(amended(twin + "repeal 1\nrepeal 2 \"Float\"")) == "2 Shine"
  expect amended(`in 1 replace "by" with "at"`) fails :words_ambiguous(_, "by", 2)
  expect amended(`renumber 2 as 3, 2 "Lights" as 4`) fails :renumbered_twice(_)
  expect amended(
    each("renumber 1 as 1(c)", "renumber 1 as 1(c) before 1(b)")
  ) fails :moved_into_itself(_)
}

test "a quote has to be whole words, so it can't pick out a provision that only starts alike" {
  expect amended(each(`repeal 2 "Shin"`, `repeal 2 "Light"`, `repeal 1(a) "by d"`)) fails :missing(
    _
  )
  expect outline(amended("repeal 1\ninsert 2\n Shiners\nrepeal 2 \"Shine\"")) == "2 Shiners"
}

test "a provision remembers what shaped it" {
  law = amended("in 1 replace \"day\" with \"dawn\"\nrepeal 1(b)\nrenumber 1 as 3\nrepeal 3")
  one_a = law.provisions[1].history
  expect one_a.map(mark => mark.change)
    == [:enacted, :reworded, :renumbered(one_a[0].number), :repealed]
  expect one_a.map(mark => "{mark.step}:{mark.number}") == ["0:1(a)", "1:1(a)", "1:3(a)", "1:3(a)"]
  expect law.provisions[2].history.map(mark => mark.change) == [:enacted, :repealed]
  expect law.provisions[3].history.size == 1
}

test "a subdivision that's renumbered along with its parent never has a number in between" {
  law = amended(each("renumber 1 as 5, 1(a) as 1(c)", "renumber 1(a) as 1(c), 1 as 5"))
  expect law.provisions[1].history.map(mark => "{mark.number}") == ["1(a)", "5(c)"]
}

type Piece = Int where 0 <= it <= 5
type Shape = Int where 0 <= it <= 2

// Each has a shape for the statute, and one for the amendment.
type Pieces = List<(Piece, Shape, Shape)> where it.size <= 8

const shapes = ["aaa", "sss", "   ", "'‘’", "\"“”", "-\u{2010}\u{2011}"]

fn typed(piece: Piece, shape: Shape) -> Text { "{shapes[piece].char_list()[shape]}" }

// Returns the text with its signs made straight, or none if the instruction is refused. WORDS in it
// stands for the first `size` pieces.
fn outcome(pieces: Pieces, size: Size, instructions: Str) -> Text? {
  text = "a" + pieces.map(each => typed(each.0, each.1)).join("")
  words = "a" + pieces.first_items(size).map(each => typed(each.0, each.2)).join("")
  filled_in = instructions.replace("TEXT", text).replace("WORDS", words.replace("\"", "\"\""))
  var result = outline(amended(filled_in)) catch _ { return none }
  for piece in 0..=5 {
    for shape in 1..=2 {
      result = result.replace(typed(piece, shape), typed(piece, 0))
    }
  }

  result
}

test "the shapes of apostrophes, quotation marks and hyphens never decide what's changed" (
  pieces: Pieces,
  size: Piece,
) {
  straight: Pieces = pieces.map(each => (each.0, Shape(0), Shape(0)))
  for instructions in [
    "replace 2\n TEXT\nin 2 replace \"WORDS\" with \"x\"",
    "replace 2\n TEXT\nrepeal 2 \"WORDS\"",
    "retitle 2: TEXT\nrepeal 2 \"WORDS\"",
  ] {
    expect outcome(pieces, size, instructions) == outcome(straight, size, instructions)
  }
}

test "dashes, capitals and the two kinds of quotation mark stay distinct" {
  (text, words) = each(("a – b", "a - b"), ("a — b", "a – b"), ("A’s", "a's"), ("“a”", "'a'"))
  expect amended("replace 2\n {text}\nin 2 replace \"{words}\" with \"x\"") fails :words_missing(
    _, _,
  )
  expect amended("replace 2: {text}\n {text}\nrepeal 2 \"{words}\"") fails :missing(_)
}

test "taking out a word beside a quotation mark leaves no stray space, whatever the mark's shape" {
  (opening, closing) = each(("\"", "\""), ("“", "”"), ("'", "'"), ("‘", "’"))
  (taken, left) = each(("old", "harbor"), ("harbor", "old"))
  text = "repeal 1\nreplace 2\n The {opening}old harbor{closing} means the port."
  expect outline(amended("{text}\nin 2 replace \"{taken}\" with \"\""))
    == "2 The {opening}{left}{closing} means the port."
}

test "a later amendment finds words whose gap beside a quotation mark has been closed" {
  instructions = """
    repeal 1
    replace 2
      The "old harbor" means the port.
    in 2 replace "old" with ""
    """
  later = `in 2 replace """harbor"" means" with """harbor"" includes"`
  expect outline(amended("{instructions}\n{later}")) == `2 The "harbor" includes the port.`
}

test "part of a word has to be replaced by quoting all of it" {
  (instruction, after) =
    each((`"(s)" with "s"`, "vessel s"), (`"vessel(s)" with "vessels"`, "vessels"))
  expect outline(amended("repeal 1\nreplace 2\n vessel(s)\nin 2 replace {instruction}"))
    == "2 {after}"
}

test "a mark goes by the side that has words, or else does the opposite of the one before it" {
  (before, instruction, after) = each(
    (`a "b c" d`, `"c""" with """"`, `a "b" d`),
    (`a "b c".`, `"c""" with """"`, `a "b".`),
    (`a "b c" d`, `"""b" with """"`, `a "c" d`),
    (`a 6" pipe, " b c "`, `"b" with ""`, `a 6" pipe, "c "`),
    (`a b c".`, `"c" with ""`, `a b".`),
    ("the masters' old logs", `"old" with ""`, "the masters' logs"),
  )
  expect outline(amended("repeal 1\nreplace 2\n {before}\nin 2 replace {instruction}"))
    == "2 {after}"
}
