// The layout of a file. An entry is a line at the margin, and the indented wording below it.
import time { Date }
import unicode
import ./numbers { Number }
import ./wording { Wording }

pub data Mistake { line: Int, message: Text }

// `rest` is the part of the line at the margin that hasn't been read yet.
pub type Entry { pub readonly line: Int, rest: Text, pub readonly body: Wording = [] }

pub fn split(text: Str) -> List<Entry> {
  var entries = List<Entry>(), follows_blank = false
  normalized = unicode.nfc(text.trim_prefix("\u{feff}")).replace("\r\n", "\n").replace("\r", "\n")
  for index, typed in normalized.lines() {
    line = index + 1
    whole = typed.trim_chars("\x0c")  // A page break isn't an indent.
    content = unicode.trim(whole)
    if whole.starts_with("#") { continue }
    if content.is_empty() {
      follows_blank = true
      continue
    }

    if whole.starts_with(content) {
      entries.push(Entry { line, rest: content })
    } else {
      if entries.is_empty() {
        fail Mistake { line, message: "this wording belongs to nothing" }
      }

      edit body = entries[entries.size - 1].body
      if not body.is_empty() {
        body.push(if follows_blank { :paragraph_break } else { :space })
      }

      body.append(parse_wording(content, line))
    }

    follows_blank = false
  }

  entries
}

fn parse_wording(text: Str, line: Int) -> Wording {
  wording.parse(text) catch e {
    fail Mistake { line, message: "{e.text} isn't a citation like [4(2)]. For a bracket, write [[" }
  }
}

pub fn Entry.mistake(self, message: Str) -> Mistake { Mistake { line: @line, message } }

pub fn Entry.expected(self, what: Str) -> Mistake {
  found = if @rest.is_empty() { "the end of the line" } else { "“{@rest}”" }
  @mistake("expected {what}, but found {found}")
}

const word_ends = ascii_set(" \t:,\"")

// Returns the next word or sign, which is empty at the end of the line.
pub fn Entry.peek(self) -> Str {
  end = @rest.find_in(word_ends) else return @rest
  @rest[..max(end, 1)]
}

fn Entry.skip(edit self, size: Size) { @rest = copy @rest[size..].trim_start() }

pub fn Entry.skip_word(edit self) { @skip(@peek().size) }

pub fn Entry.eat(edit self, word: Str) -> Bool {
  if @peek() != word { return false }
  @skip_word()
  true
}

pub fn Entry.need(edit self, word: Str) {
  if not @eat(word) { fail @expected("“{word}”") }
}

pub fn Entry.number(edit self) -> Number {
  number = Number.parse(@peek()) else fail @expected("a number such as 4 or 4(2)(a)")
  @skip_word()
  number
}

pub fn Entry.serial_number(edit self) -> Int {
  number = @peek().to_int() else fail @expected("the amendment's number")
  @skip_word()
  number
}

// Reads words in double quotes, among which "" stands for one.
pub fn Entry.quoted(edit self, keeps_outer_spaces: Bool = false) -> Wording {
  if @peek() != "\"" { fail @expected("words in double quotes") }
  var words = "", rest = @rest[1..]
  loop {
    (piece, some(after)) = rest.cut('"') else fail @mistake("a closing quote is missing")
    words.add(piece)
    rest = after
    if not rest.starts_with("\"") { break }
    words.push('"')
    rest = rest[1..]
  }

  @skip(@rest.size - rest.size)
  parse_wording(if keeps_outer_spaces { words[..] } else { unicode.trim(words) }, @line)
}

// Reads a colon and the rest of the line, with single spaces as in wording, so that it can be
// quoted.
pub fn Entry.title(edit self) -> Text {
  @need(":")
  if @rest.is_empty() { fail @expected("a title") }
  unicode.words(replace(edit @rest, "")).join(" ")
}

// Reads a title if there's more on the line, and otherwise returns an empty text.
pub fn Entry.optional_title(edit self) -> Text {
  if @rest.is_empty() { "" } else { @title() }
}

pub fn Entry.date(edit self) -> Date {
  @need(":")
  date = Date.parse(@rest) else fail @expected("a real date such as 2001-04-30")
  @rest.clear()
  date
}

// Refuses whatever is left over, since dropping it would lose part of the law.
pub fn Entry.finish(self) {
  if not @rest.is_empty() { fail @expected("the end of the line") }
  if not @body.is_empty() { fail @mistake("this line can't have wording below it") }
}
