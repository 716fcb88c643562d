import ./matching { occurrences }
import ./wording { parse, plain_text }

fn edited(line: Str, phrase: Str, words: Str) -> Text {
  tokens = parse(line).map(token => if token is :word("/") { :paragraph_break } else { token })
  [start] = occurrences(tokens, parse(phrase)) else panic("{phrase} should be there once")
  plain_text(spliced(tokens, start, start + parse(phrase).size, parse(words)))
}

test "no stray space is left where words are replaced" {
  expect edited("a red hat", "red", "very blue") == "a very blue hat"
  expect edited("a red hat", "red", "") == "a hat"
  expect edited("a red hat", "a", "") == "red hat"
  expect edited("a red hat", "hat", "") == "a red"
  expect edited("a red hat.", "hat", "") == "a red."
  expect edited("cats and dogs", "and", ", or") == "cats, or dogs"
  expect edited("one/two/three", "two", "") == "one\nthree"
  expect edited("one/two", "two", "") == "one"
  expect edited("one", "one", "") == ""
}

type Piece = Int where 0 <= it <= 11
type Pieces = List<Piece> where it.size <= 8

const pieces = ["a", "tug", "5", " ", " ", ",", ".", "-", "/", "(", ")", "%"]

fn line_of(chosen: [Piece]) -> Text { chosen.map(piece => Text(pieces[piece])).join("") }

fn without_spaces(tokens: [Token]) -> Text { plain_text(tokens).replace(" ", "") }

// A later amendment quotes the words as they're shown.
test "after any replacement, the words are just those that would be read off the screen" (
  line: Pieces,
  cuts: (u8, u8),
  new_words: Pieces,
) {
  (tokens, words) = (parse(line_of(line).trim()), parse(line_of(new_words)))
  (a, b) = (Int(cuts.0) % (tokens.size + 1), Int(cuts.1) % (tokens.size + 1))
  (start, end) = (min(a, b), max(a, b))
  result = spliced(tokens, start, end, words)
  expect result == parse(plain_text(result).trim())
  expect without_spaces(result) == without_spaces(tokens[..start] + words + tokens[end..])
}

// Here < and > stand for the opening and closing marks.
const phrases = ["tug", "<old>", "<old harbor>", "(<a b>)", "<a b>,", "<a b.>", "x—<(a) b>"]
const replacements = ["", "x", " x ", "<x y>", ","]

type Phrase = Int where 0 <= it <= 6
type Phrases = List<Phrase> where 1 <= it.size <= 3

fn with_marks(text: Str, marks: (Str, Str)) -> Text {
  text.replace("<", marks.0).replace(">", marks.1)
}

test "a replacement is spaced as it is with curly double marks, whichever marks were typed" (
  chosen: Phrases,
) {
  line = chosen.map(at => Text(phrases[at])).join(" ")
  curly = ("“", "”")
  marks = each(("\"", "\""), ("'", "'"), ("‘", "’"))
  (model, typed) = (parse(with_marks(line, curly)), parse(with_marks(line, marks)))
  for end in 1..=model.size {
    for start in 0..end {
      for words in replacements {
        expected = plain_text(spliced(model, start, end, parse(with_marks(words, curly))))
        expect plain_text(spliced(typed, start, end, parse(with_marks(words, marks))))
          == expected.replace("“", marks.0).replace("”", marks.1)
      }
    }
  }
}
