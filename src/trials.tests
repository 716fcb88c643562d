// Each of these gets another answer if a trial counts a restatement the other way.
import ./helpers { amendment, enacted, outline, statute }
import ./timeline { Timeline }

const dues = "1\nsection 1(a)\n Tugs pay ten crowns.\nsection 1(b)\n Barges pay five crowns."
const sections = "section {dues}\nsection 2\n Ferries pay."

// The lines pair with the enacted subdivisions in the drafter's law, and with No. 1's at its turn.
test "an amendment that names a line of its own restatement means that line, whatever it pairs with" {
  later = each(`repeal 1(a) "Tugs"`, `in 1 replace "ten crowns" with "nothing"`)
  twins = dues.replace("1(b)", "1(a)")
  timeline = Timeline.new(statute("section {twins}"), [
    enacted(1, "2003-01-01", "replace {twins}"),
    amendment(2, "2002-01-01", "2005-01-01", "restate {twins}\n{later}"),
  ])
  expect timeline.set_asides.all(each => each is none)
  expect not outline(timeline.last_law()).contains("ten crowns")
}

// No. 1 would have given 1(b) to section 2. No. 2 restates 1 as it stands, and then goes on.
fn restated_in_doubt(later: Str) -> Timeline {
  Timeline.new(statute(sections), [
    enacted(1, "2003-01-01", "renumber 2 as 1(b)\nrepeal 9"),
    enacted(2, "2005-01-01", "restate {dues}\n{later}"),
  ])
}

test "a doubt lasts through a restatement, so that a second one can't pair by that number" {
  timeline = restated_in_doubt("restate {dues.replace("five", "six")}")
  expect timeline.set_asides[1] is none
  expect not timeline.latest(timeline.laws[0].provisions[2].id).is_in_force
}

test "a target that's still in doubt after a restatement is flagged on the number's other claimant" {
  timeline = restated_in_doubt("repeal 1(b)")
  expect timeline.set_asides[1]?.concerns.has(timeline.laws[0].provisions[3].id) == true
}
