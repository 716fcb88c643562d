// All that's known about the law on one day, worked out once for the screen to look up.
import time { Date }
import ./flags { Flags, is_set_aside_by }
import ./law { Law, ids_differ }
import ./numbers { Number }
import ./provisions { Id, Provision }
import ./references { Reference, are_all_of, at_step, is_checked }
import ./steps { Step }
import ./timeline { Timeline }

pub type Edition {
  pub readonly day: Date,
  pub readonly step: Step,
  // It's empty before the statute takes effect.
  pub readonly law: Law,
  // The steps of the amendments that should have taken effect by this day, but were set aside.
  pub readonly set_aside: List<Step>,
  pub readonly flags: Flags,
  twins: Set<Id>,
  // The references that aren't sound, in reading order.
  pub readonly flagged: List<Reference>,
  references: Map<Id, List<Reference>>,
  positions: Map<Id, Size>,
}
  claim every at, provision in @law.provisions { @positions.get(provision.id) == at }
  // The page draws each citation from these, so they have to match the wording.
  claim every provision in @law.provisions {
    are_all_of(@references.get(provision.id) else [], provision)
  }
  // Rule 8 in NOTES.md.
  claim every provision in @law.provisions {
    @twins.has(provision.id) == shares_number(provision, @law.provisions)
  }

spec fn shares_number(provision: Provision, provisions: [Frozen<Provision>]) -> Bool {
  provision.is_in_force
    and any other in provisions { other.id != provision.id and other.holds(provision.number) }
}

pub fn Edition.new(timeline: Timeline, day: Date) -> Edition {
  // The text is the one left by the amendments that have taken effect, and by no others.
  claim result.day == day and result.step <= timeline.amendments.size
  claim every i, amendment in timeline.amendments {
    (i < result.step) == (amendment.effective <= day)
  }

  claim if day >= timeline.effective {
    identical(result.law, timeline.laws[result.step])
  } else {
    result.law.provisions.is_empty()
  }

  // It lists just the amendments that are due but were set aside, and has their flags.
  claim every turn: Step {
    result.set_aside.has(turn) == is_set_aside_by(timeline, turn, result.step)
  }

  claim identical(result.flags, Flags.new(timeline, result.step))

  // Each reference has been checked on this day, and it's in the list just when it's flagged.
  claim every provision in result.law.provisions {
    every each in result.references_from(provision.id) {
      is_checked(each, timeline, result.step) and result.flagged.has(each) == each.is_flagged()
    }
  }

  step = timeline.step_on(day)
  is_in_force = day >= timeline.effective
  law = if is_in_force { timeline.laws[step] } else { Law.empty() }
  positions = positions_in(law)
  var set_aside = List<Step>()
  for index, each in timeline.set_asides[..step] {
    if each is not none { set_aside.push(index + 1) }
  }

  flags = Flags.new(timeline, step)
  all_references = if is_in_force { at_step(timeline, step) } else { [] }
  flagged = all_references.filter(each => each.is_flagged())
  references = all_references.group_by(each => each.from)
  twins = twins_in(law)
  Edition { day, step, law, set_aside, flags, twins, flagged, references, positions }
}

// Returns none if the provision hadn't been enacted yet.
pub fn Edition.position(self, id: Id) -> Size? { @positions.get(id) }

pub fn Edition.provision(self, id: Id) -> read Frozen<Provision>? {
  @law.provisions[try @position(id)]
}

// Returns one for each citation in the provision's own wording.
pub fn Edition.references_from(self, id: Id) -> [Reference] { @references.get(id) else [] }

// Returns the positions of the provisions above the one at `at`, from the section down.
pub fn Edition.ancestors(self, at: Size) -> List<Size> {
  var found = List<Size>(), depth = @law.provisions[at].number.depth()
  for earlier in reverse 0..at {
    if depth == 0 { break }
    if @law.provisions[earlier].number.depth() < depth {
      found.insert(0, earlier)
      depth -= 1
    }
  }

  found
}

// A page has one provision, with what leads into it and all that's under it.
pub fn Edition.page_positions(self, at: Size) -> List<Size> {
  claim result.has(at)

  var positions = @ancestors(at)
  for below in at..@law.end_of(at) {
    invariant below == at or positions.has(at)

    positions.push(below)
  }

  positions
}

// Returns the amendments to flag on a page.
pub fn Edition.set_aside_among(self, positions: [Size]) -> List<Step> {
  claim every at in positions {
    every turn: Step {
      if at < @law.provisions.size and @flags.warns(@law.provisions[at].id, turn) {
        result.has(turn)
      }
    }
  }

  @flags.among(positions.map(at => @law.provisions[at].id))
}

// True if another provision in force has the same number.
pub fn Edition.is_twin(self, id: Id) -> Bool { @twins.has(id) }

fn positions_in(law: Law) -> Map<Id, Size> {
  claim every at, provision in law.provisions { result.get(provision.id) == at }

  var positions = Map<Id, Size>()
  for at, provision in law.provisions { positions[provision.id] = at }
  positions
}

fn twins_in(law: Law) -> Set<Id> {
  claim every provision in law.provisions {
    result.has(provision.id) == shares_number(provision, law.provisions)
  }

  proof ids_differ(law)
  var first_with = Map<Number, Id>(), twins = Set<Id>()
  for at, provision in law.provisions {
    invariant every number, id in first_with {
      any i in 0..at {
        law.provisions[i].id == id and law.provisions[i].holds(number)
      }
    }

    invariant every i, each in law.provisions {
      if i >= at { not twins.has(each.id) }
    }

    invariant every i in 0..at {
      each = law.provisions[i]
      if each.is_in_force {
        first_with.get(each.number) is some(first)
          and (first == each.id or twins.has(first) and twins.has(each.id))
      }
    }

    invariant every i in 0..at {
      if twins.has(law.provisions[i].id) { shares_number(law.provisions[i], law.provisions) }
    }

    if not provision.is_in_force { continue }
    first = first_with.get_or_insert(provision.number, provision.id)
    if first != provision.id { twins.extend([first, provision.id]) }
  }

  twins
}
