// Tries an amendment on the law that its drafter saw, to find what its targets stood for.
import ./acts { Amendment, Instruction, Target, is_undone_by, was_in_force_at_passing }
import ./ambiguities { Ambiguities }
import ./concerns { SetAside }
import ./law { Law, Origin }
import ./numbers { Number }
import ./prospects { Prospects }
import ./provisions { Mark }
import ./wording { Step }

// A target, and the position of its instruction in an amendment.
pub type Mention = (Size, Target)

// The provisions that each target stands for.
type Named = Map<Mention, List<Origin>>

// Returns those of `suspects` that named other provisions for the drafter than they do at the
// amendment's turn, each with those provisions.
//
// It looks at the amendment that comes after those in `set_asides`. `laws` has each step so far.
pub fn redirected(
  suspects: Set<Mention>,
  amendments: [Amendment],
  laws: [Law],
  set_asides: [SetAside?],
) -> Named {
  at = set_asides.size
  own = amendments[at]
  var found = Named()
  if suspects.is_empty() { return found }
  now = named_by(own, suspects, laws[at], at + 1)

  // A retroactive drafter knew every version from the effective date to the day of passing, and may
  // have gone by any of them.
  first = drafters_law(amendments, laws, set_asides, _ => true)
  var law = copy first
  add_others(edit found, named_by(own, suspects, law, at + 1), now)
  for index, other in amendments {
    if not is_undone_by(other, own) { continue }
    amend(edit law, other.instructions.map(each => each.before_its_turn()), index + 1)
    add_others(edit found, named_by(own, suspects, law, at + 1), now)
  }

  // A quote mustn't fit any other provision that had the number in between, or that could have.
  quoted = suspects.filter(mention => mention.1.quote is not none and not found.has(mention))
  if quoted.is_empty() { return found }
  sections = sections_behind(own, amendments)
  for index, other in amendments[..at] {
    if other.effective > own.passed and touches(other, sections) {
      add_others(edit found, named_by(own, quoted, laws[index], at + 1), now)
    }
  }

  if undoes_changes_to(sections, own, amendments) {
    add_others(edit found, possibly_named_by(own, quoted, first, amendments, sections), now)
  }

  found
}

// Returns the quoted targets whose number is shared, at the amendment's turn or as its earlier
// instructions leave it, if anything between its dates could have changed which twin they fit.
pub fn quoted_twins(amendments: [Amendment], laws: [Law], set_asides: [SetAside?]) -> Set<Mention> {
  at = set_asides.size
  own = amendments[at]
  var found = Set<Mention>()
  last = own.instructions.find_last_where(
    each => each.targets().any(target => target.quote is not none)
  ) else return found
  if bearing_on(amendments, set_asides) is none
      and not undoes_changes_to(sections_named_by(own), own, amendments) {
    return found
  }

  var law = copy laws[at]
  for index, instruction in own.instructions[..last + 1] {
    for target in instruction.targets().filter(each => each.quote is not none) {
      if law.positions_of(target.number).size > 1 or laws[at].positions_of(target.number).size > 1 {
        found.add((index, target))
      }
    }

    law.apply(instruction.before_its_turn(), at + 1) catch _ {}
  }

  found
}

// Adds the provisions in `named` that their targets don't name `now`.
fn add_others(edit found: Named, named: Named, now: Named) {
  for mention, origins in named {
    for meant in origins {
      if not (now.get(mention) else []).has(meant) {
        found.get_or_insert(mention, []).push_unique(meant)
      }
    }
  }
}

// It carries on past an instruction that's refused, since that's judged at the amendment's turn.
fn named_by(amendment: Amendment, suspects: Set<Mention>, before: Law, step: Step) -> Named {
  var law = copy before, named = Named()
  for index, instruction in amendment.instructions {
    for target in instruction.targets().filter(each => suspects.has((index, each))) {
      named[(index, target)] =
        law.provisions.filter(each => each.answers_to(target)).map(each => law.origin_of(each))
    }

    law.apply(instruction.before_its_turn(), step) catch _ {}
  }

  named
}

// Returns the law at the amendment's turn, with just the amendments that its drafter knew of. Those
// that come after an unseen one have to be replayed, unless their positions aren't wanted.
fn drafters_law(
  amendments: [Amendment],
  laws: [Law],
  set_asides: [SetAside?],
  is_wanted: fn(Size) -> Bool,
) -> Law {
  at = set_asides.size
  own = amendments[at]
  shared = amendments[..at].find_where(other => not was_in_force_at_passing(other, own)) else at
  var law = copy laws[shared]
  for index in shared..at {
    if was_in_force_at_passing(amendments[index], own)
        and set_asides[index] is none
        and is_wanted(index) {
      ambiguities = Ambiguities.new(amendments, laws[..index + 1], set_asides[..index])
      amend(edit law, amendments[index].instructions, index + 1, ambiguities)
    }
  }

  law
}

// The same, but it's only right about the sections that the amendment names, which is much quicker.
// It's none if no unseen amendment bears on them.
pub fn drafters_sections(amendments: [Amendment], laws: [Law], set_asides: [SetAside?]) -> Law? {
  bearing = try bearing_on(amendments, set_asides)
  drafters_law(amendments, laws, set_asides, index => bearing.has(index))
}

// Returns the positions of the applied amendments on which those sections depend, from the first
// unseen amendment on. It's none if the drafter knew of them all.
fn bearing_on(amendments: [Amendment], set_asides: [SetAside?]) -> Set<Size>? {
  at = set_asides.size
  own = amendments[at]
  first = try amendments[..at].find_where(other => not was_in_force_at_passing(other, own))
  var sections = sections_named_by(own), bearing = Set<Size>()
  for index in reverse first..at {
    if set_asides[index] is none and touches(amendments[index], sections) {
      bearing.add(index)
      sections.add_all(sections_named_by(amendments[index]))
    }
  }

  if bearing.all(index => was_in_force_at_passing(amendments[index], own)) { none } else { bearing }
}

// It changes nothing if an instruction is refused.
fn amend(
  edit law: Law,
  instructions: [Instruction],
  step: Step,
  ambiguities: Ambiguities = Ambiguities {},
) {
  var after = copy law
  for index, instruction in instructions {
    after.apply(instruction, step, ambiguities.at(index)) catch _ { return }
  }

  law = after
}

fn sections_named_by(amendment: Amendment) -> Set<Number> {
  Set.of(amendment.instructions.flat_map(each => each.targets()).map(each => each.number.section()))
}

// Returns the sections that the amendment names, and those from which the amendments that it undoes
// could bring a provision into them.
fn sections_behind(own: Amendment, amendments: [Amendment]) -> Set<Number> {
  var sections = sections_named_by(own)
  for other in reverse amendments {
    if not is_undone_by(other, own) { continue }
    for instruction in reverse other.instructions {
      arriving = instruction.renumberings().filter(((_, to)) => sections.has(to.section()))
      sections.extend(arriving.map(((target, _)) => target.number.section()))
    }
  }

  sections
}

fn touches(amendment: Amendment, sections: Set<Number>) -> Bool {
  amendment.instructions
    .flat_map(each => each.subjects().map(target => target.number) + each.new_numbers())
    .any(number => sections.has(number.section()))
}

fn undoes_changes_to(sections: Set<Number>, own: Amendment, amendments: [Amendment]) -> Bool {
  amendments.any(other => is_undone_by(other, own) and touches(other, sections))
}

// The amendments that a retroactive one undoes haven't had their turns, so any of them may yet be
// set aside. This follows each provision of `sections` through them, from `law` or from the
// amendment that adds it.
fn possibly_named_by(
  own: Amendment,
  suspects: Set<Mention>,
  law: Law,
  amendments: [Amendment],
  sections: Set<Number>,
) -> Named {
  var named = Named()
  for provision in law.provisions {
    if not provision.is_in_force or not sections.has(provision.number.section()) { continue }
    for mention in could_name(own, suspects, Prospects.of(provision), amendments) {
      named.get_or_insert(mention, []).push(law.origin_of(provision))
    }
  }

  for index, other in amendments {
    if not is_undone_by(other, own) { continue }
    for (origin, added) in added_by(other, index + 1, sections) {
      for mention in could_name(own, suspects, added, amendments[index + 1..]) {
        named.get_or_insert(mention, []).push(origin)
      }
    }
  }

  named
}

// Returns each provision that the amendment would add to the sections, as it would leave it.
fn added_by(amendment: Amendment, step: Step, sections: Set<Number>) -> List<(Origin, Prospects)> {
  var added = List<(Origin, Prospects)>()
  for instruction in amendment.instructions {
    for edit each in added { each.1.apply(instruction) }
    for draft in instruction.additions() {
      if not sections.has(draft.number.section()) { continue }
      mark = Mark { step, change: :inserted, number: draft.number }
      rank = added.count(each => each.0.mark == mark)
      added.push((Origin { mark, rank }, Prospects.new(draft)))
    }
  }

  added
}

// Returns those of `suspects` that could name a provision, after any choice of the amendments in
// `later` that `own` undoes.
fn could_name(
  own: Amendment,
  suspects: Set<Mention>,
  take provision: Prospects,
  later: [Amendment],
) -> List<Mention> {
  for other in later {
    if is_undone_by(other, own) { provision.allow_for(other.instructions) }
  }

  var mentions = List<Mention>()
  for index, instruction in own.instructions {
    for (at, target) in suspects {
      if at == index and provision.may_answer_to(target) { mentions.push((at, target)) }
    }

    provision.apply(instruction)
  }

  mentions
}
