// All that's known about the law on one day, worked out once for the screen to look up.
import time { Date }
import ./law { Id, Law, Provision }
import ./timeline { Timeline }
import ./wording { Step }

pub type Edition {
  pub readonly day: Date,
  pub readonly step: Step,
  // It's empty before the statute takes effect.
  pub readonly law: Law,
  positions: Map<Id, Size>,
}

pub fn Edition.new(timeline: Timeline, day: Date) -> Edition {
  step = timeline.step_on(day)
  law = if day < timeline.effective { Law.empty() } else { timeline.laws[step] }
  var positions = Map<Id, Size>()
  for at, provision in law.provisions { positions[provision.id] = at }

  Edition { day, step, law, positions }
}

// Returns none if the provision hadn't been enacted yet.
pub fn Edition.position(self, id: Id) -> Size? { @positions.get(id) }

// Returns the positions of the provisions above the one at `at`, from the section down.
pub fn Edition.ancestors(self, at: Size) -> List<Size> {
  var found = List<Size>(), depth = @law.provisions[at].number.depth()
  for earlier in reverse 0..at {
    if depth == 0 { break }
    if @law.provisions[earlier].number.depth() < depth {
      found.insert(0, earlier)
      depth -= 1
    }
  }

  found
}

// A page has one provision, with what leads into it and all that's under it.
pub fn Edition.page_positions(self, at: Size) -> List<Size> {
  var positions = @ancestors(at)
  for below in at..@law.end_of(at) { positions.push(below) }
  positions
}
