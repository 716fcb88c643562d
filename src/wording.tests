fn texts(line: Str) -> List<Text> { parse(line).map(token => token.text()) }

test "a line is split into words, signs, spaces and citations" {
  expect texts("See  section\t[4(2)].") == ["See", " ", "section", " ", "4(2)", "."]
  expect citations(parse("[4] and 5 and [6(a)]")).map(cited => "{cited}") == ["4", "6(a)"]
}

test "compounds and amounts are single words" {
  word =
    each("twenty-five", "master's", "1,500.50", "6:30", "1/2", ".75", "Ålesund", "cafe\u{301}s")
  expect texts("{word}, ") == [word, ",", " "]
}

test "every kind of hyphen joins words" {
  hyphen = each("-", "\u{ad}", "\u{2010}", "\u{2011}")
  expect parse("{each("twenty", "20")}{hyphen}{each("five", "5")}").size == 1
}

test "a point after a word isn't a decimal point" { expect texts("No.5") == ["No", ".", "5"] }

test "a doubled bracket is just a bracket" {
  expect plain_text(parse("the [[sic] rule")) == "the [sic] rule"
}

test "a mistyped citation is refused, so that it can't pass for plain words" {
  expect parse("see [4(2] here") fails BadCitation { text: "[4(2]" }
  expect parse("see [4") fails BadCitation { text: "[4" }
  expect parse("[]") fails BadCitation { text: "[]" }
}

test "only white space and markup are lost in reading" (line: Text) {
  visible = line.char_list().filter(char => not char.is_space() and char != '[')
  expect plain_text(parse(line.replace("[", ""))).char_list().filter(char => char != ' ') == visible
}

fn edited(line: Str, phrase: Str, words: Str) -> Text {
  tokens = parse(line).map(token => if token is :word("/") { :paragraph_break } else { token })
  [start] = occurrences(tokens, parse(phrase)) else panic("{phrase} should be there once")
  plain_text(spliced(tokens, start, start + parse(phrase).size, parse(words)))
}

test "a phrase is found only as whole words, and each time that it's there" {
  expect occurrences(parse("tonnage of a ton"), parse("ton")) == [6]
  expect occurrences(parse("a a a"), parse("a a")) == [0, 2]
  expect occurrences(parse("a"), parse("a b")) == []
  expect occurrences(parse("7 or [7]"), parse("[7]")) == [4]
}

test "no stray space is left where words are replaced" {
  expect edited("a red hat", "red", "very blue") == "a very blue hat"
  expect edited("a red hat", "red", "") == "a hat"
  expect edited("a red hat", "a", "") == "red hat"
  expect edited("a red hat", "hat", "") == "a red"
  expect edited("a red hat.", "hat", "") == "a red."
  expect edited("cats and dogs", "and", ", or") == "cats, or dogs"
  expect edited("one/two/three", "two", "") == "one\nthree"
  expect edited("one/two", "two", "") == "one"
  expect edited("one", "one", "") == ""
}

type Piece = Int where 0 <= it <= 11
type Pieces = List<Piece> where it.size <= 8

const pieces = ["a", "tug", "5", " ", " ", ",", ".", "-", "/", "(", ")", "%"]

fn line_of(chosen: [Piece]) -> Text { chosen.map(piece => Text(pieces[piece])).join("") }

fn without_spaces(tokens: [Token]) -> Text { plain_text(tokens).replace(" ", "") }

// A later amendment quotes the words as they're shown.
test "after any replacement, the words are just those that would be read off the screen" (
  line: Pieces,
  cuts: (u8, u8),
  new_words: Pieces,
) {
  (tokens, words) = (parse(line_of(line).trim()), parse(line_of(new_words)))
  (a, b) = (Int(cuts.0) % (tokens.size + 1), Int(cuts.1) % (tokens.size + 1))
  (start, end) = (min(a, b), max(a, b))
  result = spliced(tokens, start, end, words)
  expect result == parse(plain_text(result).trim())
  expect without_spaces(result) == without_spaces(tokens[..start] + words + tokens[end..])
}

// Here < and > stand for the opening and closing marks.
const phrases = ["tug", "<old>", "<old harbor>", "(<a b>)", "<a b>,", "<a b.>", "x—<(a) b>"]
const replacements = ["", "x", " x ", "<x y>", ","]

type Phrase = Int where 0 <= it <= 6
type Phrases = List<Phrase> where 1 <= it.size <= 3

fn with_marks(text: Str, marks: (Str, Str)) -> Text {
  text.replace("<", marks.0).replace(">", marks.1)
}

test "a replacement is spaced as it is with curly double marks, whichever marks were typed" (
  chosen: Phrases,
) {
  line = chosen.map(at => Text(phrases[at])).join(" ")
  curly = ("“", "”")
  marks = each(("\"", "\""), ("'", "'"), ("‘", "’"))
  (model, typed) = (parse(with_marks(line, curly)), parse(with_marks(line, marks)))
  for end in 1..=model.size {
    for start in 0..end {
      for words in replacements {
        expected = plain_text(spliced(model, start, end, parse(with_marks(words, curly))))
        expect plain_text(spliced(typed, start, end, parse(with_marks(words, marks))))
          == expected.replace("“", marks.0).replace("”", marks.1)
      }
    }
  }
}
