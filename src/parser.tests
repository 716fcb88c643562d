import ./wording { plain_text }

const opening = "statute: Quay Act\neffective: 2000-01-01\n"

fn mistake_in(text: Str) -> Text {
  _ = parse(text) catch e { return "{e.line}: {e.message}" }
  "none"
}

test "a statute is read with its headings, subdivisions and paragraphs" {
  text = """
    # A comment.
    statute: Quay Act
    effective: 2000-01-01

    section 1: Dues: who pays
      The owner
    # Another.
      pays.

      So does the master.
    section 1(a)
    \tSee [2].
    section 2: Empty
    """
  [statute] = parse(text).statutes else panic("expected one statute")
  expect statute.title == "Quay Act" and "{statute.effective}" == "2000-01-01"
  expect statute.drafts.map(each => "{each.number}|{each.heading}|{plain_text(each.wording)}")
    == ["1|Dues: who pays|The owner pays.\nSo does the master.", "1(a)||See 2.", "2|Empty|"]
}

test "a byte-order mark and CR LF make no difference" {
  text = opening + "section 1: Dues\n  Pay.\n"
  expect parse("\u{feff}" + text.replace("\n", "\r\n")) == parse(text)
}

test "a mistake in a statute is reported with its line" {
  expect mistake_in("  Pay.") == "1: this wording belongs to nothing"
  expect mistake_in("statute:") == "1: expected a title, but found the end of the line"
  expect mistake_in("statute: A\nsection 1") == "2: expected a line such as “effective: 2001-04-30”"
  expect mistake_in("statute: A\neffective: 2001-02-29")
    == "2: expected a real date such as 2001-04-30, but found “2001-02-29”"
  expect mistake_in(opening + "  Pay.") == "2: this line can't have wording below it"
  expect mistake_in(opening) == "1: expected a section"
  expect mistake_in(opening + "section one")
    == "3: expected a number such as 4 or 4(2)(a), but found “one”"
  expect mistake_in(opening + "section 1 Dues") == "3: expected “:”, but found “Dues”"
  expect mistake_in(opening + "section 1\nsection 2\nsection 1(a)") == "5: 1(a) has to come under 1"
  expect mistake_in(opening + "section 1\nPay.")
    == "4: expected a keyword (wording has to be indented), but found “Pay.”"
  expect mistake_in(opening + "section 1\n  Pay\n  under [2.")
    == "5: [2. isn't a citation like [4(2)]. For a bracket, write [["
}
