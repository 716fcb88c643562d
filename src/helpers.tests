// Shorthand for the statutes and amendments in tests, and for what becomes of them.
import time { Date }
import ./acts { Amendment, Statute }
import ./edition { Edition }
import ./law { Law }
import ./parser
import ./sources { Source }
import ./timeline { Timeline }
import ./warnings
import ./wording

pub fn day(text: Str) -> Date { Date.parse(text) else panic("{text} isn't a date") }

fn parsed(text: Str) -> parser.Contents {
  parser.parse(text) catch e { panic("line {e.line}: {e.message}") }
}

pub fn statute(sections: Str) -> Statute {
  parsed("statute: Quay Act\neffective: 2000-01-01\n{sections}").statutes[0]
}

pub fn amendment(number: Int, passed: Str, effective: Str, instructions: Str) -> Amendment {
  text =
    "amendment {number}: Act {number}\npassed: {passed}\neffective: {effective}\n{instructions}"
  parsed(text).amendments[0]
}

// Returns an amendment that's passed on the day it takes effect.
pub fn enacted(number: Int, date: Str, instructions: Str) -> Amendment {
  amendment(number, date, date, instructions)
}

// It takes effect on 1 January, and is passed that day unless another year is given.
pub fn act(number: Int, year: Int, instructions: Str, passed: Int? = none) -> Amendment {
  amendment(number, "{passed else year}-01-01", "{year}-01-01", instructions)
}

// Returns the provisions in force, as in "1 Pay. | 1(a) Now."
pub fn outline(law: Law) -> Text {
  law.provisions
    .filter(provision => provision.is_in_force)
    .map(provision => "{provision.number} {wording.plain_text(provision.wording)}")
    .join(" | ")
}

const act_text: Str = embed "../sample/harbor-act.txt"
const amendments_text: Str = embed "../sample/amendments.txt"

pub fn sample() -> List<Source> {
  [
    Source { name: "harbor-act.txt", text: act_text },
    Source { name: "amendments.txt", text: amendments_text },
  ]
}

pub fn harbor_act(adding: [Amendment] = []) -> Timeline {
  Timeline.new(parsed(act_text).statutes[0], parsed(amendments_text).amendments + adding)
}

// Every amendment in a worked case has taken effect by this day.
const last_day = "2030-01-01"

// Returns the numbers of the amendments that were set aside, lowest first.
pub fn set_aside(timeline: Timeline) -> List<Int> {
  Edition.new(timeline, day(last_day)).set_aside
    .map(turn => timeline.maker_of(turn).number)
    .sorted()
}

fn step_of(timeline: Timeline, number: Int) -> Size {
  (timeline.amendments.find_where(each => each.number == number) else panic("no No. {number}")) + 1
}

// Returns why the amendment with this number was set aside, or none if it was applied.
pub fn reason(timeline: Timeline, number: Int) -> Text? {
  warnings.reason(timeline, try timeline.set_aside_at(step_of(timeline, number))?.problem)
}

// Returns the whole warning of a set-aside amendment.
pub fn warning(timeline: Timeline, number: Int) -> Text {
  warnings.set_aside(timeline, step_of(timeline, number))
}

// Returns the provisions that have a warning of an amendment, by the numbers that they first had.
pub fn warned(timeline: Timeline, number: Int, date: Str = last_day) -> Text {
  edition = Edition.new(timeline, day(date))
  edition.law.provisions
    .filter(
      each => edition.flags.among([each.id]).any(turn => timeline.maker_of(turn).number == number)
    )
    .map(each => "{each.history[0].number}")
    .join(" ")
}

// Describes each as in "4(3) cites 9, now 8". The ending is what has become of the provision that
// it was written for, which may also be "repealed", or "untied" if there's no telling which that
// was.
pub fn flagged_references(timeline: Timeline, date: Str = last_day) -> List<Text> {
  edition = Edition.new(timeline, day(date))
  edition.flagged.map(each => {
    source = edition.provision(each.from) else panic("a reference in force has a source")
    opening = "{source.number} cites {each.citation.number}"
    meant =
      edition.provision(each.meant else return "{opening}, untied") else panic("it's the day's")
    if meant.is_in_force { "{opening}, now {meant.number}" } else { "{opening}, repealed" }
  })
}
