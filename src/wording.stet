// The words of a provision, and the citations among them.
import unicode
import ./numbers { Number }

// A word is a run of letters and digits, or one sign of punctuation.
pub type Token = word(Text) | space | paragraph_break | citation(Number)

pub type Wording = List<Token>

pub data BadCitation { text: Text }

pub fn Token.text(self) -> Text {
  match self {
    :word(word) => word
    :space => " "
    :paragraph_break => "\n"
    :citation(number) => "{number}"
  }
}

pub fn plain_text(tokens: [Token]) -> Text { tokens.map(token => token.text()).join("") }

// Returns as much of this range as there is, on one line, with … wherever wording is left out.
pub fn excerpt(tokens: [Token], start: Int, end: Size) -> Text {
  text = plain_text(tokens[max(start, 0)..min(end, tokens.size)]).replace("\n", " ")
  before = if start > 0 { "…" } else { "" }
  after = if end < tokens.size { "…" } else { "" }
  "{before}{text.trim()}{after}"
}

// Returns the numbers that are cited, in order.
pub spec fn cited(tokens: [Token]) -> [Number] {
  tokens.filter_map(token => if token is :citation(number) { number } else { none })
}

pub fn citations(tokens: [Token]) -> List<Number> {
  claim result == cited(tokens)

  tokens.filter_map(token => if token is :citation(number) { number } else { none })
}

pub fn citation_positions(tokens: [Token]) -> List<Size> {
  var positions = List<Size>()
  for at, token in tokens {
    if token is :citation(_) { positions.push(at) }
  }

  positions
}

// Reads one line, in which [4(2)] is a citation and [[ is a bracket.
pub fn parse(line: Str) -> Wording {
  chars = line.char_list()
  var tokens = Wording(), at = 0
  while at < chars.size {
    rest = chars[at..]
    if rest[0].is_space() {
      if tokens.last() is not some(:space) { tokens.push(:space) }
      at += 1
    } else if rest is ['[', '[', ..] {
      tokens.push(:word("["))
      at += 2
    } else if rest[0] == '[' {
      close = rest.find(']') else fail BadCitation { text: text_of(rest) }
      number = Number.parse(text_of(rest[1..close]))
        else fail BadCitation { text: text_of(rest[..close + 1]) }
      tokens.push(:citation(number))
      at += close + 1
    } else {
      size = max(rest.find_where(char => not is_word_char(char)) else rest.size, 1)
      push_joined(edit tokens, :word(text_of(rest[..size])))
      at += size
    }
  }

  tokens
}

fn text_of(chars: [Char]) -> Text {
  var text = ""
  for char in chars { text.push_char(char) }
  text
}

// This takes in combining accents as well as letters and digits.
fn is_word_char(char: Char) -> Bool {
  not char.is_space() and not unicode.is_punctuation_or_symbol(char)
}

// Signs that read alike match each other, whichever of their shapes was typed.
table straightened(char: Char) -> Char {
  '‘' or '’'               => '\''
  '“' or '”'               => '"'
  '\u{2010}' or '\u{2011}' => '-'
  else                     => char
}

// Returns the rest of `text`, if it starts with something that reads like `start`.
fn strip_alike(text: Str, start: Str) -> Str? {
  from text

  var at = 0
  for wanted in start.chars {
    (char, size) = try text.bytes.decode_char(at)
    if straightened(char) != straightened(wanted) { return none }
    at += size
  }

  text[at..]
}

fn read_alike(a: Str, b: Str) -> Bool { strip_alike(a, b) == "" }

pub fn Token.reads_like(self, other: Token) -> Bool {
  if self is :word(word) and other is :word(other_word) {
    read_alike(word, other_word)
  } else {
    self == other
  }
}

// Returns the tokens with one shape for each sign, and without the closing run that only joins an
// item to the next in a list.
pub fn essence(tokens: [Token]) -> Wording {
  last = tokens.find_last_where(token => not is_connective(token)) else return []
  tokens[..last + 1].map(token => {
    :word(word) = token else return token
    Token.word(text_of(word.char_list().map(char => straightened(char))))
  })
}

fn is_connective(token: Token) -> Bool {
  token is :space | :paragraph_break | :word("." | "," | ";" | ":" | "and" | "or")
}

// A heading has no citations, so its brackets are plain ones.
pub fn of_heading(heading: Str) -> Wording {
  parse(heading.replace("[", "[[")) catch _ { panic("every bracket is doubled") }
}

// "twenty-five", "master's" and "1,500.50" are each one word, so that an amendment of "five",
// "master" or "500" can't land inside them.
table joins(before: Char, sign: Char, after: Char) -> Bool {
  _         | '-' or '\''              | _         => true
  '0'..='9' | '.' or ',' or ':' or '/' | '0'..='9' => true
  _         | _                        | _         => false
}

fn first_char(word: Str) -> Char { (word.bytes.decode_char(0) else panic("no word is empty")).0 }

fn last_char(word: Str) -> Char {
  word.last_bytes(4).char_list().last() else panic("no word is empty")
}

// True for a word or a citation, as opposed to a sign or a gap.
fn is_word(token: Token) -> Bool {
  token is :citation(_) or token is :word(word) and is_word_char(last_char(word))
}

// Adds a token, together with any before it that are part of the same word.
fn push_joined(edit tokens: Wording, take token: Token) {
  claim cited(tokens) == cited(old tokens) + cited([token])

  :word(after) = token else return tokens.push(token)
  var word = copy after
  if tokens is [.., :word(before), :word(sign)]
      and is_word_char(last_char(before))
      and is_word_char(first_char(after))
      and joins(last_char(before), straightened(first_char(sign)), first_char(after)) {
    word = "{before}{sign}{after}"
    tokens.truncate(tokens.size - 2)
  } else if tokens.last() is some(:word(".")) and first_char(after).is_digit() {
    // The point is part of ".75", but not of the number in "No.75".
    if not (tokens is [.., earlier, _] and is_word(earlier)) {
      word = ".{after}"
      _ = tokens.pop()
    }
  }

  tokens.push(:word(word))
}

// True if a target's quote is this heading, or the opening words of these tokens.
pub fn fits(quote: Str, heading: Str, tokens: [Token]) -> Bool {
  read_alike(heading, quote) or opens_with(tokens, quote)
}

// Returns each run of opening words that could be quoted, shortest first.
pub fn openings(tokens: [Token]) -> List<Text> {
  var quotes = List<Text>()
  for at, token in tokens {
    if token is :paragraph_break { break }
    if is_word(token) { quotes.push(plain_text(tokens[..at + 1])) }
  }

  quotes
}

// True if the quote starts with all of these tokens.
pub fn goes_on_from(quote: Str, tokens: [Token]) -> Bool {
  strip_alike(quote, plain_text(tokens).trim_end()) is not none
}

// True if `words` reads like the first few tokens, so that it doesn't end inside a word.
fn opens_with(tokens: [Token], words: Str) -> Bool {
  var rest = words
  for token in tokens {
    if rest.is_empty() { return true }
    rest = strip_alike(rest, token.text()) else return false
  }

  rest.is_empty()
}

// Returns how often `phrase` occurs, counting any that overlap.
pub spec fn times_in(tokens: [Token], phrase: [Token]) -> Int {
  range_list(0, tokens.size - phrase.size + 1).count(start => occurs_at(tokens, phrase, start))
}

pub spec fn occurs_at(tokens: [Token], phrase: [Token], start: Int) -> Bool {
  0 <= start <= tokens.size - phrase.size
    and every i in 0..phrase.size { tokens[start + i].reads_like(phrase[i]) }
}

// Returns each position at which `phrase` starts, even where two overlap.
pub fn occurrences(tokens: [Token], phrase: [Token]) -> List<Size> {
  claim result.size == times_in(tokens, phrase)
  claim every start in result { occurs_at(tokens, phrase, start) }

  var starts = List<Size>()
  for start in 0..tokens.size - phrase.size + 1 {
    if every i in 0..phrase.size { tokens[start + i].reads_like(phrase[i]) } { starts.push(start) }
  }

  starts
}

// Puts `words` in place of the tokens from `start` to `end`.
pub fn spliced(tokens: [Token], start: Size, end: Size, words: [Token]) -> Wording {
  claim cited(result) == cited(tokens[..start]) + cited(words) + cited(tokens[end..])

  // The marks that were there go by where they were, and new ones by where they're put.
  joined = tokens[..start] + words + tokens[end..]
  ends_open = if words.all(token => token is :space) {
    is_left_open(tokens, start)
  } else {
    is_left_open(joined, start + words.size)
  }

  var whole = copy tokens[..start]
  attach(edit whole, words, is_left_open(tokens, start), hugs_left(joined, start))
  attach(edit whole, tokens[end..], ends_open, hugs_left(tokens, end))
  if whole.last() is some(:space | :paragraph_break) { _ = whole.pop() }
  whole
}

// Where the two meet, it closes up a stray gap, and keeps words from running together. `is_open` is
// true if no space should come after `tokens`, and `hugs` if none should come before `more`.
fn attach(edit tokens: Wording, more: [Token], is_open: Bool, hugs: Bool) {
  claim cited(tokens) == cited(old tokens) + cited(more)

  first = more.first() else return
  if tokens.last() is some(:space) and hugs { _ = tokens.pop() }
  if tokens.last() is some(last) and is_word(last) and is_word(first) { tokens.push(:space) }
  is_stray = match first {
    :space => is_open or tokens.last() is none | some(:paragraph_break)
    :paragraph_break => tokens.last() is none | some(:paragraph_break)
    :word(_) | :citation(_) => false
  }

  for at, token in more {
    invariant cited(tokens) == cited(old tokens) + cited(more[..at])

    if at > 0 or not is_stray { push_joined(edit tokens, token) }
  }
}

// True if the tokens up to `end` finish with an opening bracket or quotation mark, but for a space.
fn is_left_open(tokens: [Token], end: Size) -> Bool {
  at = tokens[..end].find_last_where(token => token is not :space) else return false
  tokens[at] is :word("(" | "“") or is_undirected(tokens[at]) and opens(tokens, at)
}

// True if no space should come before the token at `at`.
fn hugs_left(tokens: [Token], at: Size) -> Bool {
  token = tokens.get(at) else return false
  ends_a_phrase(token) or is_undirected(token) and not opens(tokens, at)
}

fn ends_a_phrase(token: Token) -> Bool {
  token is :space | :paragraph_break | :word("," | "." | ";" | ":" | ")" | "”")
}

// True for a quotation mark whose shape doesn't say whether it opens or closes. A single one's
// never does, since it may be an apostrophe, whose shape mustn't matter (rule 10 in NOTES.md).
fn is_undirected(token: Token) -> Bool { token is :word("\"" | "'" | "‘" | "’") }

// True if such a mark opens a quotation. That's plain if it leans on words on just one side.
// Otherwise it does the opposite of the last mark like it, and opens if there's none.
fn opens(tokens: [Token], at: Size) -> Bool {
  var is_open = false
  for i, token in tokens[..at + 1] {
    if not token.reads_like(tokens[at]) { continue }
    is_free_before = tokens[..i].last() is none | some(:space | :paragraph_break | :word("("))
    is_free_after = i + 1 == tokens.size or ends_a_phrase(tokens[i + 1])
    is_open = if is_free_before != is_free_after { is_free_before } else { not is_open }
  }

  is_open
}
