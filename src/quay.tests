// Worked cases on one small statute: what's set aside, and where the clerk is told of it.
import ./acts { Amendment }
import ./helpers { amendment, outline, statute }
import ./timeline { Timeline }

const sections = """
  section 1: Dues
    See [2] and [3].
  section 2: Lights
    The owner shines.
  section 3: Berths
    The owner moors.
  section 3(a)
    ships.
  section 3(b)
    boats.
  """

fn quay_act(amendments: List<Amendment>, more_sections: Str = "") -> Timeline {
  Timeline.new(statute("{sections}\n{more_sections}"), amendments)
}

// It takes effect on 1 January, and is passed that day unless another year is given.
fn act(number: Int, year: Int, instructions: Str, passed: Int? = none) -> Amendment {
  amendment(number, "{passed else year}-01-01", "{year}-01-01", instructions)
}

// Returns the numbers of the amendments that were set aside, lowest first.
fn set_aside(history: Timeline) -> List<Int> {
  var numbers = List<Int>()
  for index, each in history.amendments {
    if history.set_asides[index] is not none { numbers.push(each.number) }
  }

  numbers.sorted()
}

const duty = "section 4: Master’s duty\n The master’s log and the master's chart."

test "a word is in two places, though only one has a curly apostrophe" {
  history = quay_act([act(1, 2005, `in 4 replace "master's" with "pilot's"`)], duty)
  expect history.set_asides[0]?.problem is some(:words_ambiguous(_, "master's", 2))
}

test "straight apostrophes find curly ones, and the rest stays as it was typed" {
  instruction = `in 4 "Master's duty" replace "master's log" with "pilot's log"`
  history = quay_act([act(1, 2005, instruction)], duty)
  expect set_aside(history) == []
  expect outline(history.last_law()).ends_with("4 The pilot's log and the master's chart.")
  expect history.last_law().provisions[5].heading == "Master’s duty"
}
