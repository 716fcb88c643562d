import unicode
import ./helpers { sample }
import ./wording { plain_text }

const opening = "statute: Quay Act\neffective: 2000-01-01\n"

fn mistake_in(text: Str) -> Text {
  _ = parse(text) catch e { return "{e.line}: {e.message}" }
  "none"
}

test "a statute is read with its headings, subdivisions and paragraphs" {
  text = """
    # A comment.
    statute: Quay Act
    effective: 2000-01-01

    section 1: Dues: who pays
      The owner
    # Another.
      pays.

      So does the master.
    section 1(a)
    \tSee [2].
    section 2: Empty
    """
  [statute] = parse(text).statutes else panic("expected one statute")
  expect statute.title == "Quay Act" and "{statute.effective}" == "2000-01-01"
  expect statute.drafts.map(each => "{each.number}|{each.heading}|{plain_text(each.wording)}")
    == ["1|Dues: who pays|The owner pays.\nSo does the master.", "1(a)||See 2.", "2|Empty|"]
}

test "a byte-order mark and CR LF make no difference" {
  text = opening + "section 1: Dues\n  Pay.\n"
  expect parse("\u{feff}" + text.replace("\n", "\r\n")) == parse(text)
}

test "a page break doesn't turn a section into wording" {
  [statute] = parse("{opening}section 1\n  Pay.\n\x0csection 2\n  Shine.").statutes
    else panic("expected one statute")
  expect statute.drafts.map(each => plain_text(each.wording)) == ["Pay.", "Shine."]
}

test "a comment ends at a lone CR" {
  expect parse("# Dues\n{amending}repeal 1".replace("\n", "\r")).amendments.size == 1
}

test "the sample reads the same with any line endings, and a page break before any lines" (
  breaks: Set<u8>,
) {
  ending = each("\n", "\r\n", "\r")
  for source in sample() {
    var retyped = ""
    for index, line in source.text.lines() {
      retyped.add("{if breaks.has(u8(index)) { "\x0c" } else { "" }}{line}{ending}")
    }

    expect parse(retyped) == parse(source.text)
  }
}

test "the way that accents and spaces are encoded makes no difference" (text: Text) {
  line = unicode.words("é ü {text}".replace("[", "").replace("\"", "")).join(" ")
  retyped = unicode.nfd(line).replace(" ", each(" ", "  ", "\t", "\u{a0}"))
  expect parse(file_with(retyped)) == parse(file_with(line))
}

fn file_with(words: Str) -> Text {
  "{opening}section 1: {words}\n  {words}\n{amending}in 1 \"{words}\" replace \"{words}\" with \"{words}\""
}

test "a mistake in a statute is reported with its line" {
  expect mistake_in("  Pay.") == "1: this wording belongs to nothing"
  expect mistake_in("statute:") == "1: expected a title, but found the end of the line"
  expect mistake_in("statute: A\nsection 1") == "2: expected a line such as “effective: 2001-04-30”"
  expect mistake_in("statute: A\neffective: 2001-02-29")
    == "2: expected a real date such as 2001-04-30, but found “2001-02-29”"
  expect mistake_in(opening + "  Pay.") == "2: this line can't have wording below it"
  expect mistake_in(opening) == "1: expected a section"
  expect mistake_in(opening + "section one")
    == "3: expected a number such as 4 or 4(2)(a), but found “one”"
  expect mistake_in(opening + "section 1 Dues") == "3: expected “:”, but found “Dues”"
  expect mistake_in(opening + "section 1\nsection 2\nsection 1(a)") == "5: 1(a) has to come under 1"
  expect mistake_in(opening + "section 1 was 2") == "3: “was” can only be used under “restate”"
  expect mistake_in(opening + "section 1\nPay.")
    == "4: expected a keyword (wording has to be indented), but found “Pay.”"
  expect mistake_in(opening + "section 1\n  Pay\n  under [2.")
    == "5: [2. isn't a citation like [4(2)]. For a bracket, write [["
}

const amending = "amendment 7: Dues Act\npassed: 2001-05-06\neffective: 2002-01-01\n"

fn number(text: Str) -> Number { Number.parse(text) else panic("{text} isn't a number") }

fn named(text: Str) -> Target { Target { number: number(text) } }

fn words(text: Str) -> wording.Wording {
  wording.parse(text) catch _ { panic("bad markup") }
}

fn instruction(text: Str) -> Instruction { parse(amending + text).amendments[0].instructions[0] }

test "a file can hold a statute and several amendments" {
  contents =
    parse(opening + "section 1\n" + amending + "repeal 1\nrepeal 2\n" + amending + "repeal 3")
  expect contents.statutes.size == 1
  expect contents.amendments.map(each => each.instructions.size) == [2, 1]
  first = contents.amendments[0]
  expect "{first.number} {first.title} {first.passed} {first.effective}"
    == "7 Dues Act 2001-05-06 2002-01-01"
}

test "an insertion has a place, and may have subdivisions" {
  head = Draft { number: number("4A"), heading: "Pilots" }
  subdivision = Draft { number: number("4A(1)"), wording: words("Pay.") }
  expect instruction("insert 4A after 4: Pilots\nsection 4A(1)\n  Pay.")
    == :insert(Passage { head, subdivisions: [subdivision] }, :after(named("4")))
  expect instruction("insert 4A(1)\n  Pay.")
    == :insert(Passage { head: subdivision }, :last_in(named("4A")))
  expect instruction("insert 4A(1) before 4A(2)\n  Pay.")
    == :insert(Passage { head: subdivision }, :before(named("4A(2)")))
  expect instruction("insert 9\n  Pay.") is :insert(_, :last)
}

test "every kind of instruction besides an insertion is read" {
  expect instruction("replace 4\n  Pay.")
    == :replace(named("4"), Passage { head: Draft { number: number("4"), wording: words("Pay.") } })
  expect instruction(`in 4 replace "a ""ship"": [5]" with ""`)
    == :reword(named("4"), words(`a "ship": [5]`), [])
  expect instruction("retitle 4: Fees") == :retitle(named("4"), "Fees")
  expect instruction(`repeal 4 "Dues"`) == :repeal(Target { number: number("4"), quote: "Dues" })
  expect instruction("renumber 4 as 5, 5 as 4")
    == :renumber([(named("4"), number("5")), (named("5"), number("4"))])
  expect instruction("renumber 4(2) as 5(3)")
    == :move(named("4(2)"), number("5(3)"), :last_in(named("5")))
  expect instruction("renumber 4 as 9 after 8")
    == :move(named("4"), number("9"), :after(named("8")))
}

test "a restatement's subdivision may say which it was, with a quote" {
  subdivision = Draft { number: number("4(3)"), heading: "Tolls", wording: words("Pay.") }
  passage = Passage {
    head: Draft { number: number("4"), heading: "Fees" },
    subdivisions: [subdivision],
  }

  was = Was { at: 1, target: Target { number: number("4(2)(b)"), quote: "a ferry" } }
  expect instruction("restate 4: Fees\nsection 4(3) was 4(2)(b) \"a ferry\": Tolls\n  Pay.")
    == :restate(named("4"), passage, [was])
}

test "a mistake in an amendment is reported with its line" {
  (text, message) = each(
    ("strike 4", "4: expected an instruction, such as “repeal 4”"),
    ("repeal 4 and 5", "4: expected the end of the line, but found “and 5”"),
    ("repeal 4\n  Pay.", "4: this line can't have wording below it"),
    ("replace 4", "4: expected the new wording, indented below this line"),
    ("insert 4(2) after 5(1)", "4: 4(2) and 5(1) can't be side by side"),
    ("insert 4(2) in 5", "4: 4(2) can't be directly under 5"),
    ("insert 4\nsection 5", "5: 5 isn't a subdivision of 4, so it needs its own “insert”"),
    ("renumber 4 as 5, 6 as 7(1)", "4: moving 6 to 7(1) needs a line of its own"),
    (`in 4 replace " " with "a"`, "4: the words to replace can't be empty"),
    (`in 4 replace "a`, "4: a closing quote is missing"),
    (`in 4 replace a with b`, "4: expected words in double quotes, but found “a with b”"),
    (`repeal 4 ""`, "4: the quote after 4 can't be empty"),
    ("restate 4", "4: expected the new wording, indented below this line"),
    ("restate 4 was 4(1)\n Pay.", "4: expected “:”, but found “was 4(1)”"),
    ("restate 2\nsection 2(1) was 3", "5: “was” has to name a subdivision of 2, and 3 isn't one"),
    ("restate 2\nsection 2(1) was 2", "5: “was” has to name a subdivision of 2, and 2 isn't one"),
    ("replace 2\nsection 2(1) was 2(2)", "5: “was” can only be used under “restate”"),
    ("insert 2\nsection 2(1) was 2(2)", "5: “was” can only be used under “restate”"),
  )
  expect mistake_in(amending + text) == message
}

test "an amendment needs a number and both of its dates" {
  expect mistake_in("amendment: A") == "1: expected the amendment's number, but found “: A”"
  expect mistake_in("amendment 1: A\npassed: 2001-01-01\nrepeal 4")
    == "3: expected a line such as “effective: 2001-04-30”"
}
