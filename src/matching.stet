// Whether a quote fits a provision, and where words occur in one. The shape of a sign never
// matters.
import ./wording { Token, Wording, is_word, plain_text, straightened, text_of }

// Returns the rest of `text`, if it starts with something that reads like `start`.
fn strip_alike(text: Str, start: Str) -> Str? {
  from text

  var at = 0
  for wanted in start.chars {
    (char, size) = try text.bytes.decode_char(at)
    if straightened(char) != straightened(wanted) { return none }
    at += size
  }

  text[at..]
}

fn read_alike(a: Str, b: Str) -> Bool { strip_alike(a, b) == "" }

pub fn reads_like(token: Token, other: Token) -> Bool {
  if token is :word(word) and other is :word(other_word) {
    read_alike(word, other_word)
  } else {
    token == other
  }
}

// Returns the tokens with one shape for each sign, and without the closing run that only joins an
// item to the next in a list.
pub fn essence(tokens: [Token]) -> Wording {
  last = tokens.find_last_where(token => not is_connective(token)) else return []
  tokens[..last + 1].map(token => {
    :word(word) = token else return token
    Token.word(text_of(word.char_list().map(char => straightened(char))))
  })
}

fn is_connective(token: Token) -> Bool {
  token is :space | :paragraph_break | :word("." | "," | ";" | ":" | "and" | "or")
}

// True if a target's quote is this heading, or the opening words of these tokens.
pub fn fits(quote: Str, heading: Str, tokens: [Token]) -> Bool {
  read_alike(heading, quote) or opens_with(tokens, quote)
}

// Returns each run of opening words that could be quoted, shortest first.
pub fn openings(tokens: [Token]) -> List<Text> {
  var quotes = List<Text>()
  for at, token in tokens {
    if token is :paragraph_break { break }
    if is_word(token) { quotes.push(plain_text(tokens[..at + 1])) }
  }

  quotes
}

// True if the quote starts with all of these tokens.
pub fn goes_on_from(quote: Str, tokens: [Token]) -> Bool {
  strip_alike(quote, plain_text(tokens).trim_end()) is not none
}

// True if `words` reads like the first few tokens, so that it doesn't end inside a word.
fn opens_with(tokens: [Token], words: Str) -> Bool {
  var rest = words
  for token in tokens {
    if rest.is_empty() { return true }
    rest = strip_alike(rest, token.text()) else return false
  }

  rest.is_empty()
}

// Returns how often `phrase` occurs, counting any that overlap.
pub spec fn times_in(tokens: [Token], phrase: [Token]) -> Int {
  range_list(0, tokens.size - phrase.size + 1).count(start => occurs_at(tokens, phrase, start))
}

pub spec fn occurs_at(tokens: [Token], phrase: [Token], start: Int) -> Bool {
  0 <= start <= tokens.size - phrase.size
    and every i in 0..phrase.size { reads_like(tokens[start + i], phrase[i]) }
}

// Returns each position at which `phrase` starts, even where two overlap.
pub fn occurrences(tokens: [Token], phrase: [Token]) -> List<Size> {
  claim result.size == times_in(tokens, phrase)
  claim every start in result { occurs_at(tokens, phrase, start) }

  var starts = List<Size>()
  for start in 0..tokens.size - phrase.size + 1 {
    if every i in 0..phrase.size { reads_like(tokens[start + i], phrase[i]) } { starts.push(start) }
  }

  starts
}
