// The words in which a clerk is told what's wrong.
import ./history
import ./law { Problem }
import ./timeline { Timeline }
import ./wording { Step }

pub fn reason(problem: Problem) -> Text {
  match problem {
    :missing(target) => "there was no section {target} in force"
    :ambiguous(target, count) => "{count} provisions answered to section {target}"
    :crossed(target, other) =>
      "it names section {target}, and No. {other} changed what that number means between the day "
        + "this one was passed and the day it took effect"
    :words_missing(target, words) => "section {target} didn't contain the words “{words}”"
    :words_ambiguous(target, words, count) => "section {target} had “{words}” in {count} places"
    :renumbered_twice(target) => "it gives section {target} two numbers at once"
    :moved_into_itself(target) => "it places section {target} in or beside itself"
  }
}

pub fn set_aside(timeline: Timeline, step: Step) -> Text {
  amendment = timeline.maker_of(step)
  problem = timeline.set_aside_at(step)?.problem else panic("step {step} was applied")
  "Set aside: {history.name(amendment)}, effective {amendment.effective}, because "
    + "{reason(problem)}. None of it is in this text."
}
