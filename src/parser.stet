// Reads the file format, which README.md describes.
import time { Date }
import ./acts { Draft, Statute }
import ./entries { Entry, Mistake }
import ./numbers { Number }

pub data Contents { statutes: List<Statute> = [] }

// The entries that are still to be read, with the next one last.
type Reader { unread: List<Entry> }

pub fn parse(text: Str) -> Contents fails Mistake {
  var reader = Reader { unread: entries.split(text).reversed() }, contents = Contents {}
  while reader.unread.pop() is some(first) {
    var entry = first
    if entry.eat("statute") {
      contents.statutes.push(reader.statute(entry))
    } else {
      fail entry.expected("a keyword (wording has to be indented)")
    }
  }

  contents
}

// Returns the next entry, past its keyword, if it starts with that keyword.
fn Reader.next_if(edit self, keyword: Str) -> Entry? {
  if @unread.last()?.peek() != keyword { return none }
  var entry = try @unread.pop()
  entry.skip_word()
  entry
}

fn Reader.date(edit self, keyword: Str, opening: Entry) -> Date {
  var entry = @next_if(keyword) else fail (@unread.last() else opening).mistake(
    "expected a line such as “{keyword}: 2001-04-30”"
  )
  date = entry.date()
  entry.finish()
  date
}

fn Reader.statute(edit self, take opening: Entry) -> Statute {
  title = opening.title()
  opening.finish()
  effective = @date("effective", opening)
  var drafts = List<Draft>()
  @add_sections(edit drafts)
  if drafts.is_empty() {
    fail (@unread.last() else opening).mistake("expected a section")
  }

  Statute { title, effective, drafts }
}

fn Reader.add_sections(edit self, edit drafts: List<Draft>) {
  while @next_if("section") is some(next) {
    var entry = next
    number = entry.number()
    if number.parent() is some(parent)
        and not (drafts.last() is some(previous) and previous.number.is_within(parent)) {
      fail entry.mistake("{number} has to come under {parent}")
    }

    drafts.push(draft(number, entry))
  }
}

fn draft(take number: Number, take entry: Entry) -> Draft {
  heading = entry.optional_title()
  Draft { number, heading, wording: entry.body }
}
