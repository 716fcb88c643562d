// Tries an amendment on the law that its drafter saw, to find what its targets stood for.
import ./acts { Amendment, Instruction, Target, is_undone_by }
import ./ambiguities { Ambiguities }
import ./law { Law, Origin }
import ./numbers { Number }
import ./prospects { Prospects }
import ./provisions { Mark }
import ./steps { Step }
import ./trials { Trial }
import ./turns { Turn }

// A target, and the position of its instruction in an amendment.
pub type Mention = (Size, Target)

// The provisions that each target stands for.
type Named = Map<Mention, List<Origin>>

// Returns those of `suspects` that named other provisions for the drafter than they do at the
// amendment's turn, each with those provisions.
pub fn redirected(suspects: Set<Mention>, turn: Turn) -> Named {
  own = turn.own()
  var found = Named()
  if suspects.is_empty() { return found }
  now = named_by(turn, suspects, turn.law())

  // A retroactive drafter knew every version from the effective date to the day of passing, and may
  // have gone by any of them.
  first = drafters_law(turn, _ => true)
  var law = copy first
  add_others(edit found, named_by(turn, suspects, law), now)
  for index, other in turn.amendments {
    if not is_undone_by(other, own) { continue }
    amend(edit law, other.instructions.map(each => each.before_its_turn()), index + 1)
    add_others(edit found, named_by(turn, suspects, law), now)
  }

  // A quote mustn't fit any other provision that had the number in between, or that could have.
  quoted = suspects.filter(mention => mention.1.quote is not none and not found.has(mention))
  if quoted.is_empty() { return found }
  sections = sections_behind(turn)
  for index, other in turn.amendments[..turn.at] {
    if other.effective > own.passed and touches(other, sections) {
      add_others(edit found, named_by(turn, quoted, turn.laws[index]), now)
    }
  }

  if undoes_changes_to(sections, turn) {
    add_others(edit found, possibly_named_by(turn, quoted, first, sections), now)
  }

  found
}

// True if an amendment between this one's dates could have changed the sections that it names.
pub fn may_have_changed(turn: Turn) -> Bool {
  bearing_on(turn) is not none or undoes_changes_to(sections_named_by(turn.own()), turn)
}

// Adds the provisions in `named` that their targets don't name `now`.
fn add_others(edit found: Named, named: Named, now: Named) {
  for mention, origins in named {
    for meant in origins {
      if not (now.get(mention) else []).has(meant) {
        found.get_or_insert(mention, []).push_unique(meant)
      }
    }
  }
}

// Returns what the suspects would name if the amendment met `before`.
fn named_by(turn: Turn, suspects: Set<Mention>, before: Law) -> Named {
  var trial = Trial.new(turn.own(), before, turn.step()), named = Named()
  for index, instruction in turn.own().instructions {
    for target in instruction.targets().filter(each => suspects.has((index, each))) {
      trial.run_unpaired(index)
      law = trial.law()
      named[(index, target)] =
        law.provisions.filter(each => each.answers_to(target)).map(each => law.origin_of(each))
    }
  }

  named
}

// Returns the law at the amendment's turn, with just the amendments that its drafter knew of. Those
// that come after an unseen one have to be replayed, unless their positions aren't wanted.
fn drafters_law(turn: Turn, is_wanted: fn(Size) -> Bool) -> Law {
  var law = copy turn.laws[turn.first_unseen]
  for index in turn.first_unseen..turn.at {
    if turn.has_seen(index) and turn.was_applied(index) and is_wanted(index) {
      amend(
        edit law,
        turn.amendments[index].instructions,
        index + 1,
        Ambiguities.of_earlier(turn, index),
      )
    }
  }

  law
}

// The same, but it's only right about the sections that the amendment names, which is much quicker.
// It's none if no unseen amendment bears on them.
pub fn drafters_sections(turn: Turn) -> Law? {
  bearing = try bearing_on(turn)
  drafters_law(turn, index => bearing.has(index))
}

// Returns the positions of the applied amendments on which those sections depend, from the first
// unseen amendment on. It's none if the drafter knew of them all.
fn bearing_on(turn: Turn) -> Set<Size>? {
  if not turn.has_unseen() { return none }
  var sections = sections_named_by(turn.own()), bearing = Set<Size>()
  for index in reverse turn.first_unseen..turn.at {
    if turn.was_applied(index) and touches(turn.amendments[index], sections) {
      bearing.add(index)
      sections.add_all(sections_named_by(turn.amendments[index]))
    }
  }

  if bearing.all(index => turn.has_seen(index)) { none } else { bearing }
}

// Replays another amendment. Unlike a trial, it changes nothing if an instruction is refused.
fn amend(
  edit law: Law,
  instructions: [Instruction],
  step: Step,
  ambiguities: Ambiguities = Ambiguities {},
) {
  var after = copy law
  for index, instruction in instructions {
    after.apply(instruction, step, ambiguities.at(index)) catch _ { return }
  }

  law = after
}

fn sections_named_by(amendment: Amendment) -> Set<Number> {
  Set.of(amendment.instructions.flat_map(each => each.targets()).map(each => each.number.section()))
}

// Returns the sections that the amendment names, and those from which the amendments that it undoes
// could bring a provision into them.
fn sections_behind(turn: Turn) -> Set<Number> {
  var sections = sections_named_by(turn.own())
  for other in reverse turn.amendments {
    if not is_undone_by(other, turn.own()) { continue }
    for instruction in reverse other.instructions {
      arriving = instruction.renumberings().filter(((_, to)) => sections.has(to.section()))
      sections.extend(arriving.map(((target, _)) => target.number.section()))
    }
  }

  sections
}

fn touches(amendment: Amendment, sections: Set<Number>) -> Bool {
  amendment.instructions
    .flat_map(each => each.subjects().map(target => target.number) + each.new_numbers())
    .any(number => sections.has(number.section()))
}

fn undoes_changes_to(sections: Set<Number>, turn: Turn) -> Bool {
  own = turn.own()
  turn.amendments.any(other => is_undone_by(other, own) and touches(other, sections))
}

// The amendments that a retroactive one undoes haven't had their turns, so any of them may yet be
// set aside. This follows each provision of `sections` through them, from `law` or from the
// amendment that adds it.
fn possibly_named_by(turn: Turn, suspects: Set<Mention>, law: Law, sections: Set<Number>) -> Named {
  (own, amendments) = (turn.own(), turn.amendments)
  var named = Named()
  for provision in law.provisions {
    if not provision.is_in_force or not sections.has(provision.number.section()) { continue }
    for mention in could_name(own, suspects, Prospects.of(provision), amendments) {
      named.get_or_insert(mention, []).push(law.origin_of(provision))
    }
  }

  for index, other in amendments {
    if not is_undone_by(other, own) { continue }
    for (origin, added) in added_by(other, index + 1, sections) {
      for mention in could_name(own, suspects, added, amendments[index + 1..]) {
        named.get_or_insert(mention, []).push(origin)
      }
    }
  }

  named
}

// Returns each provision that the amendment would add to the sections, as it would leave it.
fn added_by(amendment: Amendment, step: Step, sections: Set<Number>) -> List<(Origin, Prospects)> {
  var added = List<(Origin, Prospects)>()
  for instruction in amendment.instructions {
    for edit each in added { each.1.apply(instruction) }
    for draft in instruction.additions() {
      if not sections.has(draft.number.section()) { continue }
      mark = Mark { step, change: :inserted, number: draft.number }
      rank = added.count(each => each.0.mark == mark)
      added.push((Origin { mark, rank }, Prospects.new(draft)))
    }
  }

  added
}

// Returns those of `suspects` that could name a provision, after any choice of the amendments in
// `later` that `own` undoes.
fn could_name(
  own: Amendment,
  suspects: Set<Mention>,
  take provision: Prospects,
  later: [Amendment],
) -> List<Mention> {
  for other in later {
    if is_undone_by(other, own) { provision.allow_for(other.instructions) }
  }

  var mentions = List<Mention>()
  for index, instruction in own.instructions {
    for (at, target) in suspects {
      if at == index and provision.may_answer_to(target) { mentions.push((at, target)) }
    }

    provision.apply(instruction)
  }

  mentions
}
