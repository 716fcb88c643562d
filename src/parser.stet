// Reads the file format, which README.md describes.
import time { Date }
import ./acts { Amendment, Draft, Instruction, Passage, Place, Statute, Target, Was }
import ./entries { Entry, Mistake }
import ./numbers { Number }
import ./wording

pub data Contents { statutes: List<Statute> = [], amendments: List<Amendment> = [] }

// The entries that are still to be read, with the next one last.
type Reader { unread: List<Entry> }

pub fn parse(text: Str) -> Contents fails Mistake {
  var reader = Reader { unread: entries.split(text).reversed() }, contents = Contents {}
  while reader.unread.pop() is some(first) {
    var entry = first
    if entry.eat("statute") {
      contents.statutes.push(reader.statute(entry))
    } else if entry.eat("amendment") {
      contents.amendments.push(reader.amendment(entry))
    } else {
      fail entry.expected("a keyword (wording has to be indented)")
    }
  }

  contents
}

// Returns the next entry, past its keyword, if it starts with that keyword.
fn Reader.next_if(edit self, keyword: Str) -> Entry? {
  if @unread.last()?.peek() != keyword { return none }
  var entry = try @unread.pop()
  entry.skip_word()
  entry
}

fn Reader.date(edit self, keyword: Str, opening: Entry) -> Date {
  var entry = @next_if(keyword) else fail (@unread.last() else opening).mistake(
    "expected a line such as “{keyword}: 2001-04-30”"
  )
  date = entry.date()
  entry.finish()
  date
}

fn Reader.statute(edit self, take opening: Entry) -> Statute {
  title = opening.title()
  opening.finish()
  effective = @date("effective", opening)
  var drafts = List<Draft>()
  _ = @add_sections(edit drafts, none)
  if drafts.is_empty() {
    fail (@unread.last() else opening).mistake("expected a section")
  }

  Statute { title, effective, drafts }
}

// In an amendment, `owner` is the provision that these have to be subdivisions of. It returns each
// `was`, which only a restatement can have.
fn Reader.add_sections(
  edit self,
  edit drafts: List<Draft>,
  owner: Number?,
  is_restatement: Bool = false,
) -> List<Was> {
  var named = List<Was>()
  while @next_if("section") is some(next) {
    var entry = next
    number = entry.number()
    if owner is some(outer) and (number == outer or not number.is_within(outer)) {
      fail entry.mistake("{number} isn't a subdivision of {outer}, so it needs its own “insert”")
    }

    if number.parent() is some(parent)
        and not (drafts.last() is some(previous) and previous.number.is_within(parent)) {
      fail entry.mistake("{number} has to come under {parent}")
    }

    if entry.eat("was") {
      restated = if is_restatement { owner } else { none }
      named.push(Was { at: drafts.size, target: was_target(edit entry, restated) })
    }

    drafts.push(draft(number, entry))
  }

  named
}

fn was_target(edit entry: Entry, restated: Number?) -> Target {
  outer = restated else fail entry.mistake("“was” can only be used under “restate”")
  former = target(edit entry)
  if former.number == outer or not former.number.is_within(outer) {
    fail entry.mistake("“was” has to name a subdivision of {outer}, and {former.number} isn't one")
  }

  former
}

fn draft(take number: Number, take entry: Entry) -> Draft {
  heading = entry.optional_title()
  Draft { number, heading, wording: entry.body }
}

fn Reader.amendment(edit self, take opening: Entry) -> Amendment {
  number = opening.serial_number()
  title = opening.title()
  opening.finish()
  passed = @date("passed", opening)
  effective = @date("effective", opening)
  var instructions = List<Instruction>()
  while @instruction() is some(instruction) { instructions.push(instruction) }
  if instructions.is_empty() {
    fail (@unread.last() else opening).mistake("expected an instruction, such as “repeal 4”")
  }

  Amendment { number, title, passed, effective, instructions }
}

// Returns none if the next entry isn't an instruction.
fn Reader.instruction(edit self) -> Instruction? {
  if @next_if("insert") is some(entry) { return @insertion(entry) }
  if @next_if("replace") is some(entry) { return @replacement(entry) }
  if @next_if("restate") is some(entry) { return @restatement(entry) }
  if @next_if("in") is some(entry) { return rewording(entry) }
  if @next_if("retitle") is some(entry) { return retitling(entry) }
  if @next_if("repeal") is some(entry) { return repeal(entry) }
  if @next_if("renumber") is some(entry) { return renumbering(entry) }
  none
}

fn Reader.insertion(edit self, take entry: Entry) -> Instruction {
  number = entry.number()
  place = written_place(edit entry, number) else last_place(number)
  :insert(@passage(number, entry).0, place)
}

fn Reader.replacement(edit self, take entry: Entry) -> Instruction {
  replaced = target(edit entry)
  :replace(replaced, @passage(replaced.number, entry).0)
}

fn Reader.restatement(edit self, take entry: Entry) -> Instruction {
  restated = target(edit entry)
  (passage, named) = @passage(restated.number, entry, is_restatement: true)
  :restate(restated, passage, named)
}

fn Reader.passage(
  edit self,
  number: Number,
  take entry: Entry,
  is_restatement: Bool = false,
) -> (Passage, List<Was>) {
  no_wording = entry.mistake("expected the new wording, indented below this line")
  var drafts: List<Draft> = [draft(number, entry)]
  named = @add_sections(edit drafts, number, is_restatement)
  if drafts.all(each => each.wording.is_empty()) { fail no_wording }

  head = drafts.remove(0)
  (Passage { head, subdivisions: drafts }, named)
}

fn rewording(take entry: Entry) -> Instruction {
  scope = target(edit entry)
  entry.need("replace")
  before = entry.quoted()
  if before.is_empty() { fail entry.mistake("the words to replace can't be empty") }
  entry.need("with")
  after = entry.quoted(keeps_outer_spaces: true)
  entry.finish()
  :reword(scope, before, after)
}

fn retitling(take entry: Entry) -> Instruction {
  retitled = target(edit entry)
  heading = entry.title()
  entry.finish()
  :retitle(retitled, heading)
}

fn repeal(take entry: Entry) -> Instruction {
  repealed = target(edit entry)
  entry.finish()
  :repeal(repealed)
}

fn renumbering(take entry: Entry) -> Instruction {
  var pairs = List<(Target, Number)>()
  loop {
    from = target(edit entry)
    entry.need("as")
    to = entry.number()
    place = written_place(edit entry, to)
    if place is not none or from.number.parent() != to.parent() {
      if not pairs.is_empty() or entry.peek() == "," {
        fail entry.mistake("moving {from.number} to {to} needs a line of its own")
      }

      entry.finish()
      return :move(from, to, place else last_place(to))
    }

    pairs.push((from, to))
    if not entry.eat(",") { break }
  }

  entry.finish()
  :renumber(pairs)
}

fn target(edit entry: Entry) -> Target {
  number = entry.number()
  if entry.peek() != "\"" { return Target { number } }
  quote = wording.plain_text(entry.quoted())
  if quote.is_empty() {
    fail entry.mistake("the quote after {number} can't be empty")
  }

  Target { number, quote }
}

// Reads where the provision `number` is to go, if the line says.
fn written_place(edit entry: Entry, number: Number) -> Place? {
  if entry.eat("after") { return :after(sibling(edit entry, number)) }
  if entry.eat("before") { return :before(sibling(edit entry, number)) }
  if not entry.eat("in") { return none }
  parent = target(edit entry)
  if number.parent() != parent.number {
    fail entry.mistake("{number} can't be directly under {parent.number}")
  }

  :last_in(parent)
}

fn sibling(edit entry: Entry, number: Number) -> Target {
  neighbor = target(edit entry)
  if neighbor.number.parent() != number.parent() {
    fail entry.mistake("{number} and {neighbor.number} can't be side by side")
  }

  neighbor
}

fn last_place(number: Number) -> Place {
  if number.parent() is some(parent) { :last_in(Target { number: parent }) } else { :last }
}
