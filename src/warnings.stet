// The words in which a clerk is told what's wrong.
import ./acts { Target }
import ./crossings
import ./edition { Edition }
import ./history
import ./law { InDoubt, MovedWords, Problem }
import ./numbers { Number }
import ./provisions { Id, Provision }
import ./references { Reference }
import ./steps { Step }
import ./ties { Citation }
import ./timeline { Timeline }
import ./wording

pub fn reason(timeline: Timeline, problem: Problem) -> Text {
  match problem {
    :missing(target) => "there was no section {target} in force"
    :ambiguous(target, count) => "{count} provisions answered to section {target}"
    :crossed(target, other) => about_crossing(timeline, target, other)
    :quote_shared(target) =>
      "it names section {target}, and that quote could mean another provision that had the number "
        + "between the day this one was passed and the day it took effect"
    :in_doubt(found) => about_doubt(found)
    :words_missing(target, words) => "section {target} didn't contain the words “{words}”"
    :words_ambiguous(target, words, count) => "section {target} had “{words}” in {count} places"
    :words_moved(MovedWords { words, from, to, .. }) =>
      "the words “{words}” were in section {from} on the day this one was passed, but in another "
        + "provision, section {to}, on the day it took effect"
    :renumbered_twice(target) => "it gives section {target} two numbers at once"
    :moved_into_itself(target) => "it places section {target} in or beside itself"
    :paired_twice(target) => "it says of two subdivisions that each was section {target}"
    :paired_from_outside(target, restated) =>
      "section {target} wasn't under the section {restated} that it restates"
  }
}

// A retroactive amendment has its turn first, so the one that crosses it may since have been set
// aside, or have turned out to leave the number where it was.
fn about_crossing(timeline: Timeline, target: Target, other: Int) -> Text {
  at = timeline.amendments.find_where(each => each.number == other)
    else panic("there's no No. {other}")
  (changed, outcome) = if timeline.set_asides[at] is not none {
    ("would have changed", ", but was set aside")
  } else if only_restated(timeline, target.number, at + 1) {
    ("counts as changing", ", since it restates the provision above it")
  } else {
    ("changed", "")
  }

  "it names section {target}, and No. {other} {changed} what that number means between the day "
    + "this one was passed and the day it took effect{outcome}"
    + if target.quote is none { "" } else { ", and the quote fits both provisions" }
}

// True if the step restated a provision above the number, and left the number with its provision.
fn only_restated(timeline: Timeline, number: Number, step: Step) -> Bool {
  timeline.maker_of(step).instructions.any(each => each is :restate(_, _, _) and each.frees(number))
    and not timeline.laws[step - 1].positions_of(number).is_empty()
    and not crossings.freed(timeline.maker_of(step), number, timeline.laws[step], step)
}

fn about_doubt(found: InDoubt) -> Text {
  InDoubt { target, is_missing, by_amendment, number, suggestions } = found
  opening = if is_missing {
    "there was no section {target} in force"
  } else {
    "it names section {target}"
  }

  examples = suggestions.map(each => "{each}").join(" or ")
  "{opening}, and that number is in doubt: No. {by_amendment} would have given the number {number} "
    + "to another provision, but was set aside. It needs a quote that fits only one provision"
    + if suggestions.is_empty() { "" } else { ", such as {examples}" }
}

pub fn set_aside(timeline: Timeline, step: Step) -> Text {
  amendment = timeline.maker_of(step)
  problem = timeline.set_aside_at(step)?.problem else panic("step {step} was applied")
  "Set aside: {history.name(amendment)}, effective {amendment.effective}, because "
    + "{reason(timeline, problem)}. None of it is in this text."
}

// Returns none for a sound reference.
pub fn about_reference(timeline: Timeline, edition: Edition, reference: Reference) -> Text? {
  number = reference.citation.number
  finding = match reference.verdict() {
    :sound(_) => return none
    :dangling => "Section {number} leads nowhere."
    :ambiguous => "Section {number} could be any of {reference.holders.size} provisions."
    :shifted(now, _) =>
      "Section {number} is now a different provision, {nickname(timeline, edition, now)}."
    :doubtful(now) => return "Section {number} is {nickname(timeline, edition, now)}, which may not be what was meant. "
      + "When this was written, that number was {why_untied(timeline, reference.citation)}."
  }

  meant = reference.meant else return finding
  "{finding} This was written for {nickname(timeline, edition, meant)}, {fate(timeline, edition, meant)}."
}

fn why_untied(timeline: Timeline, citation: Citation) -> Text {
  raiser = timeline.doubted_citations.get(citation.written - 1)?.get(citation.number)
    else return "unused, shared or changing hands"
  "in doubt because No. {raiser} was set aside, so there's no telling which was meant"
}

// This many tokens of wording stand in for a heading.
const nickname_tokens = 11

fn known(edition: Edition, id: Id) -> Frozen<Provision> {
  edition.provision(id) else panic("a reference only knows of its own day's provisions")
}

// A repealed provision is named as it was just before its repeal, unless it lasted for no time.
fn nickname(timeline: Timeline, edition: Edition, id: Id) -> Text {
  var provision = known(edition, id)
  if not provision.is_in_force and timeline.as_at(id, last_step(provision) - 1) is some(earlier) {
    provision = earlier
  }

  if not provision.heading.is_empty() { return "“{provision.heading}”" }
  if provision.wording.is_empty() { return "section {provision.number}" }
  "“{wording.excerpt(provision.wording, 0, nickname_tokens)}”"
}

fn last_step(provision: Provision) -> Step { provision.history[provision.history.size - 1].step }

fn fate(timeline: Timeline, edition: Edition, id: Id) -> Text {
  provision = known(edition, id)
  if provision.is_in_force { return "which is now section {provision.number}" }
  repealer = timeline.maker_of(last_step(provision))
  "which No. {repealer.number} repealed from {repealer.effective}"
}
