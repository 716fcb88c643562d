// The words of a provision and the citations among them, and how a line is read into those.
import unicode
import ./numbers { Number }

// A word is a run of letters and digits, or one sign of punctuation.
pub type Token = word(Text) | space | paragraph_break | citation(Number)

pub type Wording = List<Token>

pub data BadCitation { text: Text }

pub fn Token.text(self) -> Text {
  match self {
    :word(word) => word
    :space => " "
    :paragraph_break => "\n"
    :citation(number) => "{number}"
  }
}

pub fn plain_text(tokens: [Token]) -> Text { tokens.map(token => token.text()).join("") }

// Returns as much of this range as there is, on one line, with … wherever wording is left out.
pub fn excerpt(tokens: [Token], start: Int, end: Size) -> Text {
  text = plain_text(tokens[max(start, 0)..min(end, tokens.size)]).replace("\n", " ")
  before = if start > 0 { "…" } else { "" }
  after = if end < tokens.size { "…" } else { "" }
  "{before}{text.trim()}{after}"
}

// Returns the numbers that are cited, in order.
pub spec fn cited(tokens: [Token]) -> [Number] {
  tokens.filter_map(token => if token is :citation(number) { number } else { none })
}

pub fn citations(tokens: [Token]) -> List<Number> {
  claim result == cited(tokens)

  tokens.filter_map(token => if token is :citation(number) { number } else { none })
}

pub fn citation_positions(tokens: [Token]) -> List<Size> {
  var positions = List<Size>()
  for at, token in tokens {
    if token is :citation(_) { positions.push(at) }
  }

  positions
}

// Reads one line, in which [4(2)] is a citation and [[ is a bracket.
pub fn parse(line: Str) -> Wording {
  chars = line.char_list()
  var tokens = Wording(), at = 0
  while at < chars.size {
    rest = chars[at..]
    if rest[0].is_space() {
      if tokens.last() is not some(:space) { tokens.push(:space) }
      at += 1
    } else if rest is ['[', '[', ..] {
      tokens.push(:word("["))
      at += 2
    } else if rest[0] == '[' {
      close = rest.find(']') else fail BadCitation { text: text_of(rest) }
      number = Number.parse(text_of(rest[1..close]))
        else fail BadCitation { text: text_of(rest[..close + 1]) }
      tokens.push(:citation(number))
      at += close + 1
    } else {
      size = max(rest.find_where(char => not is_word_char(char)) else rest.size, 1)
      push_joined(edit tokens, :word(text_of(rest[..size])))
      at += size
    }
  }

  tokens
}

pub fn text_of(chars: [Char]) -> Text {
  var text = ""
  for char in chars { text.push_char(char) }
  text
}

// This takes in combining accents as well as letters and digits.
fn is_word_char(char: Char) -> Bool {
  not char.is_space() and not unicode.is_punctuation_or_symbol(char)
}

// Signs that read alike match each other, whichever of their shapes was typed.
pub table straightened(char: Char) -> Char {
  '‘' or '’'               => '\''
  '“' or '”'               => '"'
  '\u{2010}' or '\u{2011}' => '-'
  else                     => char
}

// A heading has no citations, so its brackets are plain ones.
pub fn of_heading(heading: Str) -> Wording {
  parse(heading.replace("[", "[[")) catch _ { panic("every bracket is doubled") }
}

// "twenty-five", "master's" and "1,500.50" are each one word, so that an amendment of "five",
// "master" or "500" can't land inside them.
table joins(before: Char, sign: Char, after: Char) -> Bool {
  _         | '-' or '\''              | _         => true
  '0'..='9' | '.' or ',' or ':' or '/' | '0'..='9' => true
  _         | _                        | _         => false
}

fn first_char(word: Str) -> Char { (word.bytes.decode_char(0) else panic("no word is empty")).0 }

fn last_char(word: Str) -> Char {
  word.last_bytes(4).char_list().last() else panic("no word is empty")
}

// True for a word or a citation, as opposed to a sign or a gap.
pub fn is_word(token: Token) -> Bool {
  token is :citation(_) or token is :word(word) and is_word_char(last_char(word))
}

// Adds a token, together with any before it that are part of the same word.
pub fn push_joined(edit tokens: Wording, take token: Token) {
  claim cited(tokens) == cited(old tokens) + cited([token])

  :word(after) = token else return tokens.push(token)
  var word = copy after
  if tokens is [.., :word(before), :word(sign)]
      and is_word_char(last_char(before))
      and is_word_char(first_char(after))
      and joins(last_char(before), straightened(first_char(sign)), first_char(after)) {
    word = "{before}{sign}{after}"
    tokens.truncate(tokens.size - 2)
  } else if tokens.last() is some(:word(".")) and first_char(after).is_digit() {
    // The point is part of ".75", but not of the number in "No.75".
    if not (tokens is [.., earlier, _] and is_word(earlier)) {
      word = ".{after}"
      _ = tokens.pop()
    }
  }

  tokens.push(:word(word))
}
