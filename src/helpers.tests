// Shorthand for the statutes and amendments in tests.
import time { Date }
import ./acts { Amendment, Statute }
import ./law { Law }
import ./parser
import ./sources { Source }
import ./timeline { Timeline }
import ./wording

pub fn day(text: Str) -> Date { Date.parse(text) else panic("{text} isn't a date") }

fn parsed(text: Str) -> parser.Contents {
  parser.parse(text) catch e { panic("line {e.line}: {e.message}") }
}

pub fn statute(sections: Str) -> Statute {
  parsed("statute: Quay Act\neffective: 2000-01-01\n{sections}").statutes[0]
}

pub fn amendment(number: Int, passed: Str, effective: Str, instructions: Str) -> Amendment {
  text =
    "amendment {number}: Act {number}\npassed: {passed}\neffective: {effective}\n{instructions}"
  parsed(text).amendments[0]
}

// Returns an amendment that's passed on the day it takes effect.
pub fn enacted(number: Int, date: Str, instructions: Str) -> Amendment {
  amendment(number, date, date, instructions)
}

// Returns the provisions in force, as in "1 Pay. | 1(a) Now."
pub fn outline(law: Law) -> Text {
  law.provisions
    .filter(provision => provision.is_in_force)
    .map(provision => "{provision.number} {wording.plain_text(provision.wording)}")
    .join(" | ")
}

const act_text: Str = embed "../sample/harbor-act.txt"
const amendments_text: Str = embed "../sample/amendments.txt"

pub fn sample() -> List<Source> {
  [
    Source { name: "harbor-act.txt", text: act_text },
    Source { name: "amendments.txt", text: amendments_text },
  ]
}

pub fn harbor_act(adding: [Amendment] = []) -> Timeline {
  Timeline.new(parsed(act_text).statutes[0], parsed(amendments_text).amendments + adding)
}
