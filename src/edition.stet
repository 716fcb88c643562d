// All that's known about the law on one day, worked out once for the screen to look up.
import time { Date }
import ./flags { Flags, is_set_aside_by }
import ./law { Law }
import ./numbers { Number }
import ./provisions { Id, Provision }
import ./references { Reference, at_step }
import ./timeline { Timeline }
import ./wording { Step }

pub type Edition {
  pub readonly day: Date,
  pub readonly step: Step,
  // It's empty before the statute takes effect.
  pub readonly law: Law,
  // The steps of the amendments that should have taken effect by this day, but were set aside.
  pub readonly set_aside: List<Step>,
  pub readonly flags: Flags,
  twins: Set<Id>,
  // The references that aren't sound, in reading order.
  pub readonly flagged: List<Reference>,
  references: Map<Id, List<Reference>>,
  positions: Map<Id, Size>,
}

pub fn Edition.new(timeline: Timeline, day: Date) -> Edition {
  // The text is the one left by the amendments that have taken effect, and by no others.
  claim result.day == day and result.step <= timeline.amendments.size
  claim every i, amendment in timeline.amendments {
    (i < result.step) == (amendment.effective <= day)
  }

  claim if day >= timeline.effective {
    identical(result.law, timeline.laws[result.step])
  } else {
    result.law.provisions.is_empty()
  }

  // It lists just the amendments that are due but were set aside, and has their flags.
  claim every turn: Step {
    result.set_aside.has(turn) == is_set_aside_by(timeline, turn, result.step)
  }

  claim identical(result.flags, Flags.new(timeline, result.step))

  step = timeline.step_on(day)
  is_in_force = day >= timeline.effective
  law = if is_in_force { timeline.laws[step] } else { Law.empty() }
  var positions = Map<Id, Size>()
  for at, provision in law.provisions { positions[provision.id] = at }

  var set_aside = List<Step>()
  for index, each in timeline.set_asides[..step] {
    if each is not none { set_aside.push(index + 1) }
  }

  flags = Flags.new(timeline, step)
  all_references = if is_in_force { at_step(timeline, step) } else { [] }
  flagged = all_references.filter(each => each.is_flagged())
  references = all_references.group_by(each => each.from)
  twins = twins_in(law)
  Edition { day, step, law, set_aside, flags, twins, flagged, references, positions }
}

// Returns none if the provision hadn't been enacted yet.
pub fn Edition.position(self, id: Id) -> Size? { @positions.get(id) }

pub fn Edition.provision(self, id: Id) -> read Frozen<Provision>? {
  @law.provisions[try @position(id)]
}

// Returns one for each citation in the provision's own wording.
pub fn Edition.references_from(self, id: Id) -> [Reference] { @references.get(id) else [] }

// Returns the positions of the provisions above the one at `at`, from the section down.
pub fn Edition.ancestors(self, at: Size) -> List<Size> {
  var found = List<Size>(), depth = @law.provisions[at].number.depth()
  for earlier in reverse 0..at {
    if depth == 0 { break }
    if @law.provisions[earlier].number.depth() < depth {
      found.insert(0, earlier)
      depth -= 1
    }
  }

  found
}

// A page has one provision, with what leads into it and all that's under it.
pub fn Edition.page_positions(self, at: Size) -> List<Size> {
  var positions = @ancestors(at)
  for below in at..@law.end_of(at) { positions.push(below) }
  positions
}

// Returns the amendments to flag on a page.
pub fn Edition.set_aside_among(self, positions: [Size]) -> List<Step> {
  @flags.among(positions.map(at => @law.provisions[at].id))
}

// True if the tree should mark the provision.
pub fn Edition.is_flagged(self, id: Id) -> Bool {
  @flags.single_out(id) or @is_twin(id) or @references_from(id).any(each => each.is_flagged())
}

// True if another provision in force has the same number.
pub fn Edition.is_twin(self, id: Id) -> Bool { @twins.has(id) }

fn twins_in(law: Law) -> Set<Id> {
  var first_with = Map<Number, Id>(), twins = Set<Id>()
  for provision in law.provisions {
    if not provision.is_in_force { continue }
    first = first_with.get_or_insert(provision.number, provision.id)
    if first != provision.id { twins.extend([first, provision.id]) }
  }

  twins
}
