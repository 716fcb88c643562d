// Says which amendments shaped a provision.
import time
import extra/tui { Run }
import ./acts { Amendment }
import ./lines { Line, line, muted, strong }
import ./provisions { Change, Mark, Provision }
import ./timeline { Timeline }

pub fn name(amendment: Amendment) -> Text { "No. {amendment.number}, {amendment.title}" }

table verb(change: Change) -> Str {
  :enacted                => "enacted"
  :inserted               => "inserted"
  :replaced               => "replaced"
  :restated               => "restated"
  :reworded               => "reworded"
  :retitled               => "retitled"
  :renumbered(_)          => "renumbered"
  :lost_subdivision(_, _) => "moved out"
  :repealed               => "repealed"
}

// Returns a note such as "inserted by No. 1; reworded by No. 7", or none if it's as enacted.
pub fn summary(timeline: Timeline, provision: Provision) -> Text? {
  var notes = List<Text>()
  for mark in provision.history {
    if mark.step == 0 { continue }
    deed = match mark.change {
      :renumbered(from) => "{verb(mark.change)} from {from}"
      :lost_subdivision(from, _) => "{from} {verb(mark.change)}"
      else => "{verb(mark.change)}"
    }

    notes.push_unique("{deed} by No. {timeline.maker_of(mark.step).number}")
  }

  if notes.is_empty() { none } else { notes.join("; ") }
}

// Lists each act that shaped a provision or its subdivisions, which `family` holds in order.
pub fn lines_of(timeline: Timeline, family: [Frozen<Provision>], day: time.Date) -> List<Line> {
  marks = family.flat_map(provision => provision.history).sorted_by(mark => mark.step)
  var result: List<Line> = [line(0, "History of {family[0].number}", strong)]
  for group in marks.chunks_by(mark => mark.step) {
    step = group[0].step
    if step == 0 {
      result.push(dated(timeline.effective, [Run { text: "{timeline.title}, as enacted" }]))
      continue
    }

    amendment = timeline.maker_of(step)
    when = if amendment.passed > day { "Not passed until" } else { "Passed" }
    result.push(dated(amendment.effective, [
      Run { text: "{name(amendment)}: {deeds(group)}. " },
      Run {
        text: "{when} {amendment.passed}.",
        style: if amendment.passed > day { strong } else { muted },
      },
    ]))
  }

  result
}

fn dated(date: time.Date, take runs: List<Run>) -> Line {
  Line { margin: Run { text: "{date}  ", style: muted }, runs }
}

// Describes one amendment's marks, leaving out those that a subdivision shares with its parent.
fn deeds(marks: [Mark]) -> Text {
  var kept = List<Mark>()
  for mark in marks {
    if not (kept.last_where(each => verb(each.change) == verb(mark.change)) is some(outer)
        and implies(outer, mark)) {
      kept.push(mark)
    }
  }

  // A move is recorded on both the subdivision and the parent that it left.
  Set.of(kept.map(mark => described(mark))).keys().join(", ")
}

fn described(mark: Mark) -> Text {
  match mark.change {
    :renumbered(from) => "renumbered {from} as {mark.number}"
    :lost_subdivision(from, to) => "renumbered {from} as {to}"
    else => "{verb(mark.change)} {mark.number}"
  }
}

fn implies(outer: Mark, mark: Mark) -> Bool {
  match (outer.change, mark.change) {
    (:renumbered(outer_from), :renumbered(from)) =>
      from.is_within(outer_from) and from.carried(outer_from, outer.number) == mark.number
    (:inserted | :repealed, _) => mark.number.is_within(outer.number)
    (:lost_subdivision(_, _), _) => false
    else => mark.number == outer.number
  }
}
