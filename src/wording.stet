// The words of a provision, and the citations among them.
import unicode
import ./numbers { Number }

// How many amendments have had their turn. The statute as enacted is step 0.
pub type Step = Size

// `written` is the step at which the citation entered the law.
pub data Citation { number: Number, written: Step = 0 }

// A word is a run of letters and digits, or one sign of punctuation.
pub type Token = word(Text) | space | paragraph_break | citation(Citation)

pub type Wording = List<Token>

pub data BadCitation { text: Text }

pub fn Token.text(self) -> Text {
  match self {
    :word(word) => word
    :space => " "
    :paragraph_break => "\n"
    :citation(citation) => "{citation.number}"
  }
}

pub fn plain_text(tokens: [Token]) -> Text { tokens.map(token => token.text()).join("") }

pub fn citations(tokens: [Token]) -> List<Citation> {
  tokens.filter_map(token => if token is :citation(citation) { citation } else { none })
}

// Reads one line, in which [4(2)] is a citation and [[ is a bracket.
pub fn parse(line: Str) -> Wording {
  chars = line.char_list()
  var tokens = Wording(), at = 0
  while at < chars.size {
    rest = chars[at..]
    if rest[0].is_space() {
      if tokens.last() is not some(:space) { tokens.push(:space) }
      at += 1
    } else if rest is ['[', '[', ..] {
      tokens.push(:word("["))
      at += 2
    } else if rest[0] == '[' {
      close = rest.find(']') else fail BadCitation { text: text_of(rest) }
      number = Number.parse(text_of(rest[1..close]))
        else fail BadCitation { text: text_of(rest[..close + 1]) }
      tokens.push(:citation(Citation { number }))
      at += close + 1
    } else {
      size = word_size(rest)
      tokens.push(:word(text_of(rest[..size])))
      at += size
    }
  }

  tokens
}

fn text_of(chars: [Char]) -> Text {
  var text = ""
  for char in chars { text.push_char(char) }
  text
}

fn is_word_char(char: Char) -> Bool { char.is_digit() or unicode.is_letter(char) }

// "twenty-five", "master's" and "1,500.50" are each one word, so that an amendment of "five",
// "master" or "500" can't land inside them.
table joins(before: Char, sign: Char, after: Char) -> Bool {
  _         | '-' or '\'' or '’' | _         => true
  '0'..='9' | '.' or ',' or ':'  | '0'..='9' => true
  _         | _                  | _         => false
}

fn word_size(chars: [Char]) -> Size {
  if not is_word_char(chars[0]) { return 1 }
  var size = 1
  loop {
    match chars[size..] {
      [next, ..] if is_word_char(next) => size += 1
      [sign, next, ..] if is_word_char(next) and joins(chars[size - 1], sign, next) => size += 2
      else => return size
    }
  }
}
