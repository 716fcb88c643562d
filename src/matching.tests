import ./helpers { act, outline, set_aside }
import ./statutes { quay_act }
import ./wording { parse }

const duty = "section 4: Master’s duty\n The master’s log and the master's chart."

test "a word is in two places, though only one has a curly apostrophe" {
  timeline = quay_act([act(1, 2005, `in 4 replace "master's" with "pilot's"`)], duty)
  expect timeline.set_asides[0]?.problem is some(:words_ambiguous(_, "master's", 2))
}

test "straight apostrophes find curly ones, and the rest stays as it was typed" {
  instruction = `in 4 "Master's duty" replace "master's log" with "pilot's log"`
  timeline = quay_act([act(1, 2005, instruction)], duty)
  expect set_aside(timeline) == []
  expect outline(timeline.last_law()).ends_with("4 The pilot's log and the master's chart.")
  expect timeline.last_law().provisions[5].heading == "Master’s duty"
}

test "a phrase is found only as whole words, and each time that it's there" {
  expect occurrences(parse("tonnage of a ton"), parse("ton")) == [6]
  expect occurrences(parse("a a a"), parse("a a")) == [0, 2]
  expect occurrences(parse("a"), parse("a b")) == []
  expect occurrences(parse("7 or [7]"), parse("[7]")) == [4]
}
