fn texts(line: Str) -> List<Text> { parse(line).map(token => token.text()) }

test "a line is split into words, signs, spaces and citations" {
  expect texts("See  section\t[4(2)].") == ["See", " ", "section", " ", "4(2)", "."]
  expect citations(parse("[4] and 5 and [6(a)]")).map(cited => "{cited}") == ["4", "6(a)"]
}

test "compounds and amounts are single words" {
  word =
    each("twenty-five", "master's", "1,500.50", "6:30", "1/2", ".75", "Ålesund", "cafe\u{301}s")
  expect texts("{word}, ") == [word, ",", " "]
}

test "every kind of hyphen joins words" {
  hyphen = each("-", "\u{ad}", "\u{2010}", "\u{2011}")
  expect parse("{each("twenty", "20")}{hyphen}{each("five", "5")}").size == 1
}

test "a point after a word isn't a decimal point" { expect texts("No.5") == ["No", ".", "5"] }

test "a doubled bracket is just a bracket" {
  expect plain_text(parse("the [[sic] rule")) == "the [sic] rule"
}

test "a mistyped citation is refused, so that it can't pass for plain words" {
  expect parse("see [4(2] here") fails BadCitation { text: "[4(2]" }
  expect parse("see [4") fails BadCitation { text: "[4" }
  expect parse("[]") fails BadCitation { text: "[]" }
}

test "only white space and markup are lost in reading" (line: Text) {
  visible = line.char_list().filter(char => not char.is_space() and char != '[')
  expect plain_text(parse(line.replace("[", ""))).char_list().filter(char => char != ' ') == visible
}
