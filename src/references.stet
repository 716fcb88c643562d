// Checks each citation in force against the provision that it was written for.
part proofs/references

import ./law { Law, ids_differ, tally }
import ./numbers { Number }
import ./provisions { Id, Mark, Provision }
import ./steps { Step }
import ./ties { Citation, Quoted }
import ./timeline { Timeline }
import ./wording

pub data Reference {
  // The provision whose wording has it, and how many citations come before it there.
  from: Id,
  index: Size,
  citation: Citation,
  // The provisions in force that have the number cited.
  holders: List<Id>,
  // The provision that it was written for, if that can be told.
  meant: Id?,
}

pub type Verdict =
  | sound(Id)
  | dangling
  | ambiguous
  | shifted(now: Id, meant: Id)
  | doubtful(now: Id)

pub fn Reference.verdict(self) -> Verdict {
  // It passes just when it leads to one provision, the one that it was written for.
  claim (result is :sound(_)) == (@holders.size == 1 and @meant == @holders[0])
  claim if result is :sound(id) | :shifted(id, _) | :doubtful(id) { @holders == [id] }
  claim (result is :dangling) == @holders.is_empty()

  now = @holders.first() else return :dangling
  if @holders.size > 1 { return :ambiguous }
  meant = @meant else return :doubtful(now)
  if meant == now { :sound(now) } else { :shifted(now, meant) }
}

pub fn Reference.is_flagged(self) -> Bool { @verdict() is not :sound(_) }

// Rule 5 in NOTES.md: `meant` is the provision that the citation was written for.
pub spec fn is_tied(citation: Citation, meant: Id?, timeline: Timeline, step: Step) -> Bool {
  Citation { number, written, kind } = citation
  if not written <= step <= timeline.amendments.size { return false }
  if kind is :untied { return meant is none }
  then = timeline.laws[written].holders(number)
  if then.is_empty() {
    return if meant is some(id) {
      was_inserted_after(timeline.laws[step], id, number, written)
    } else {
      true
    }
  }

  is_in_doubt = written > 0
    and kind is not :correction
    and (timeline.timings[written - 1].crossed_citations.has(number)
      or timeline.doubted_citations[written - 1].has(number))
  meant == if is_in_doubt { none } else { sole(then) }
}

// True if the reference has just the provisions that have its number, and the one it was written
// for.
pub spec fn is_checked(reference: Reference, timeline: Timeline, step: Step) -> Bool {
  is_tied(reference.citation, reference.meant, timeline, step)
    and reference.holders == timeline.laws[step].holders(reference.citation.number)
}

spec fn was_inserted_after(law: Law, id: Id, number: Number, step: Step) -> Bool {
  any each in law.provisions {
    each.id == id
      and each.arrival(number) is some(mark)
      and mark.change is :inserted
      and mark.step > step
  }
}

// For each number, the provisions that have or ever had it.
type Register {
  law: read Law,
  timeline: read Timeline,
  step: Step,
  provisions: Map<Number, List<Frozen<Provision>>>,
}
  claim @step <= @timeline.amendments.size and identical(@law, @timeline.laws[@step])
  claim every number: Number {
    identical(@provisions.get(number) else [], ever_numbered(@law.provisions, number))
  }

spec fn ever_numbered(provisions: [Frozen<Provision>], number: Number) -> [Frozen<Provision>] {
  provisions.filter(each => each.has_had(number))
}

fn Register.new(timeline: Timeline, step: Step) -> Register {
  require step <= timeline.amendments.size
  claim identical(result.timeline, timeline) and result.step == step

  law = timeline.laws[step]
  proof ids_differ(law)
  var provisions = Map<Number, List<Frozen<Provision>>>()
  for at, provision in law.provisions {
    invariant every number: Number {
      identical(provisions.get(number) else [], ever_numbered(law.provisions[..at], number))
    }

    for index, mark in provision.history {
      invariant every number: Number {
        identical(
          provisions.get(number) else [],
          if any i in 0..index { provision.history[i].number == number } {
            ever_numbered(law.provisions[..at], number) + [provision]
          } else {
            ever_numbered(law.provisions[..at], number)
          },
        )
      }

      edit holders = provisions.get_or_insert(mark.number, [])
      if holders.last()?.id != provision.id { holders.push(provision) }
    }
  }

  Register { law, timeline, step, provisions }
}

// Returns the provisions whose histories say that they had the number at `step`.
spec fn holders_at(provisions: [Frozen<Provision>], number: Number, step: Step) -> [Id] {
  provisions.filter(each => each.number_at(step) == number).map(each => each.id)
}

fn Register.holders(self, number: Number, step: Step) -> List<Id> {
  claim result == holders_at(@law.provisions, number, step)

  proof others_never_held(@law.provisions, number, step)
  candidates = @provisions.get(number) else return []
  candidates.filter(each => each.number_at(step) == number).map(each => each.id)
}

spec fn sole(ids: [Id]) -> Id? {
  if ids.size == 1 { ids[0] } else { none }
}

fn Register.sole_holder(self, number: Number, step: Step) -> Id? {
  claim result == sole(holders_at(@law.provisions, number, step))

  [id] = @holders(number, step) else return none
  id
}

// Returns the mark with which each provision first got the number.
fn Register.arrivals(self, number: Number) -> List<Mark> {
  claim every each in @law.provisions {
    if each.arrival(number) is some(mark) { result.has(mark) }
  }

  candidates = @provisions.get(number) else return []
  candidates.filter_map(each => each.arrival(number))
}

// Returns the step at which the number was first used.
fn Register.first_use(self, number: Number) -> Step? {
  claim every each in @law.provisions {
    if each.arrival(number) is some(mark) { result is some(step) and step <= mark.step }
  }

  @arrivals(number).min_by(mark => mark.step)?.step
}

// A number that had never been used looks ahead, to the provision that's first inserted with it.
// It can't have meant one that came by that number through a renumbering.
fn Register.meant(self, number: Number, written: Step) -> Id? {
  spec then = holders_at(@law.provisions, number, written)
  claim if then.is_empty() {
    if result is some(id) { was_inserted_after(@law, id, number, written) }
  } else {
    result == sole(then)
  }

  step = try @first_use(number)
  if step <= written { return @sole_holder(number, written) }

  if @arrivals(number).any(mark => mark.step == step and mark.change is not :inserted) {
    return none
  }

  if number.parent() is some(parent)
      and (try @meant(parent, written)) != @sole_holder(parent, step) {
    return none
  }

  proof holders_had_arrived(@law, @step, number, step)
  @sole_holder(number, step)
}

// There's no telling if the citing amendment left the number in doubt. Nor is there if it changed
// hands between that amendment's two dates, unless its first holder was still to come and is the
// one that the drafter saw.
fn Register.written_for(self, citation: Citation) -> Id? {
  claim if citation.written <= @step { is_tied(citation, result, @timeline, @step) }

  proof same_holders(@timeline, citation.written, @step, citation.number)
  proof holders_had_arrived(@law, @step, citation.number, citation.written)
  Citation { number, written, kind } = citation
  if kind is :untied { return none }
  if written > 0 and kind is not :correction {
    if @timeline.doubted_citations[written - 1].has(number) { return none }
    timing = @timeline.timings[written - 1]
    if timing.crossed_citations.has(number)
        and @first_use(number) != (try timing.foreseen.get(number)) {
      return none
    }
  }

  @meant(number, written)
}

// True if `step` was made by an amendment that was passed on a later day than the one that made
// `own`.
fn Register.was_passed_after(self, step: Step, own: Step) -> Bool {
  step > 0 and @timeline.maker_of(step).passed > @timeline.maker_of(own).passed
}

// True if the provision was led from the number cited to `number` by renumberings that were passed
// no later than the amendment at `step`. Nor may a later-passed act have given it the number cited,
// if that's how the citation came to be written.
fn Register.could_be_foreseen(
  self,
  number: Number,
  provision: Provision,
  citation: Citation,
  step: Step,
) -> Bool {
  is_unseen = @was_passed_after(citation.written, step)
  var numbers = Set.of([citation.number])
  for mark in provision.history {
    if not mark.gives_a_number() or mark.step > step { continue }
    is_later = @was_passed_after(mark.step, step)
    if mark.step <= citation.written {
      if is_later and is_unseen { return false }
    } else if not is_later and mark.change is :renumbered(from) and numbers.has(from) {
      numbers.add(mark.number)
    }
  }

  numbers.has(number)
}

// Returns the number that a citation should have after a step, if it isn't the one that it has, and
// the step's drafter could have known that.
fn Register.corrected(self, citation: Citation, step: Step) -> Number? {
  id = try @written_for(citation)
  provision = @provisions.get(citation.number)?.first_where(each => each.id == id)
    else panic("it has had the number cited")
  number = try provision.number_at(step)
  if number == citation.number or @sole_holder(number, step) != id { return none }
  if @could_be_foreseen(number, provision, citation, step) { number } else { none }
}

// Returns what becomes of a citation that's in the new words of `step`. It loses its tie if a
// later-passed act made that, and the number changed hands between the step's two dates.
fn Register.as_drafted(self, citation: Citation, step: Step) -> Citation {
  if not @was_passed_after(citation.written, step) { return citation }
  if not @timeline.timings[step - 1].crossed_citations.has(citation.number) { return citation }
  Citation { number: citation.number, written: step, kind: :untied }
}

// Returns one for each citation in the provision's wording.
fn Register.citations_in(self, provision: Provision) -> List<Citation> {
  claim if provision.is_as_of(@step) {
    every citation in result { citation.written <= @step }
  }

  claim result.map(citation => citation.number) == wording.cited(provision.wording)

  var citations = List<Citation>()
  for at, splice in provision.splices {
    invariant provisions.replayed(provision.splices[..at])
      == citations.map(citation => citation.number)

    following = citations.split_off(splice.end)
    quoted = citations.split_off(splice.start)
      .map(citation => Quoted { citation, corrected: @corrected(citation, splice.step) })
    spliced = ties.after_splice(quoted, splice.numbers, splice.step)
    citations.append(spliced.map(citation => @as_drafted(citation, splice.step)))
    citations.append(following)
  }

  citations
}

// True if there's one reference for each citation in the provision's wording, in the same order.
pub spec fn are_all_of(references: [Reference], provision: Provision) -> Bool {
  references.map(each => each.citation.number) == wording.cited(provision.wording)
    and every index, each in references { each.index == index and each.from == provision.id }
}

fn Register.references_in(self, provision: Provision) -> List<Reference> {
  proved require provision.is_as_of(@step)
  claim are_all_of(result, provision)
  claim every each in result { is_checked(each, @timeline, @step) }

  proof history_ends_now(@law, @step)
  citations = @citations_in(provision)
  List.filled_by(citations.size, index => Reference {
    from: provision.id,
    index,
    citation: citations[index],
    holders: @holders(citations[index].number, @step),
    meant: @written_for(citations[index]),
  })
}

// Returns every reference in force at a step, in reading order.
pub fn at_step(timeline: Timeline, step: Step) -> List<Reference> {
  require step <= timeline.amendments.size

  // Every citation is checked, and against just the provisions that have its number.
  claim every provision in timeline.laws[step].provisions {
    are_all_of(result.filter(each => each.from == provision.id), provision)
  }

  claim every each in result { is_checked(each, timeline, step) }

  law = timeline.laws[step]
  register = Register.new(timeline, step)
  proof ids_differ(law)
  var references = List<Reference>()
  for at, provision in law.provisions {
    invariant every i in 0..at {
      are_all_of(references.filter(each => each.from == law.provisions[i].id), law.provisions[i])
    }

    invariant every i in at..law.provisions.size {
      every each in references { each.from != law.provisions[i].id }
    }

    references.append(register.references_in(provision))
  }

  references
}
