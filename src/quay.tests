// Worked cases on one small statute: what's set aside, and where the clerk is told of it.
import ./acts { Amendment }
import ./edition { Edition }
import ./helpers { amendment, day, outline, statute }
import ./timeline { Timeline }

const sections = """
  section 1: Dues
    See [2] and [3].
  section 2: Lights
    The owner shines.
  section 3: Berths
    The owner moors.
  section 3(a)
    ships.
  section 3(b)
    boats.
  """

fn quay_act(amendments: List<Amendment>, more_sections: Str = "") -> Timeline {
  Timeline.new(statute("{sections}\n{more_sections}"), amendments)
}

// It takes effect on 1 January, and is passed that day unless another year is given.
fn act(number: Int, year: Int, instructions: Str, passed: Int? = none) -> Amendment {
  amendment(number, "{passed else year}-01-01", "{year}-01-01", instructions)
}

// Returns the numbers of the amendments that were set aside, lowest first.
fn set_aside(history: Timeline) -> List<Int> {
  var numbers = List<Int>()
  for index, each in history.amendments {
    if history.set_asides[index] is not none { numbers.push(each.number) }
  }

  numbers.sorted()
}

// Returns the provisions on which an amendment is flagged, by the numbers that they first had.
fn flagged(history: Timeline, number: Int, date: Str = "2020-01-01") -> Text {
  edition = Edition.new(history, day(date))
  edition.law.provisions
    .filter(
      each => edition.flags.among([each.id]).any(turn => history.maker_of(turn).number == number)
    )
    .map(each => "{each.history[0].number}")
    .join(" ")
}

const the_swap = "renumber 2 as 3, 3 as 2"
const typo = `in 1 replace "Sea" with "Read"`

const duty = "section 4: Master’s duty\n The master’s log and the master's chart."

test "a word is in two places, though only one has a curly apostrophe" {
  history = quay_act([act(1, 2005, `in 4 replace "master's" with "pilot's"`)], duty)
  expect history.set_asides[0]?.problem is some(:words_ambiguous(_, "master's", 2))
}

test "straight apostrophes find curly ones, and the rest stays as it was typed" {
  instruction = `in 4 "Master's duty" replace "master's log" with "pilot's log"`
  history = quay_act([act(1, 2005, instruction)], duty)
  expect set_aside(history) == []
  expect outline(history.last_law()).ends_with("4 The pilot's log and the master's chart.")
  expect history.last_law().provisions[5].heading == "Master’s duty"
}

test "a retroactive quote that fits both holders settles nothing, though No. 2 would block the swap" {
  history = quay_act([
    act(1, 2004, "renumber 3(a) as 3(b), 3(b) as 3(a)"),
    act(2, 2005, "repeal 3(a)\nin 1 replace \"See\" with \"Read\"", passed: 2003),
    act(3, 2006, "{the_swap}\nin 1 replace \"See\" with \"Note\""),
    act(4, 2002, `in 2 "The owner" replace "owner" with "master"`, passed: 2010),
  ])
  expect set_aside(history) == [2, 4]
  expect flagged(history, 4, each("2002-01-01", "2020-01-01")) == "2 3 3(a) 3(b)"
}

test "nor does one that fits the holder that a set-aside amendment would have made" {
  change = each(the_swap, "repeal 2\ninsert 2 after 1: Tugs\n The owner tows.")
  (quote, expected): (Str, List<Int>) = each(("The owner", [1, 2]), ("Lights", [1]))
  history =
    quay_act([act(1, 2005, "{change}\n{typo}"), act(2, 2002, "repeal 2 \"{quote}\"", passed: 2010)])
  expect set_aside(history) == expected
}

test "nor does a delayed quote that fits a holder who came and went between its dates" {
  (quote, expected): (Str, List<Int>) = each(("The owner", [3]), ("Berths", []))
  history = quay_act([
    act(1, 2004, "renumber 1 as 2, 2 as 1"),
    act(2, 2005, "renumber 1 as 3, 3 as 1"),
    act(3, 2006, "repeal 1 \"{quote}\"", passed: 2003),
  ])
  expect set_aside(history) == expected
}
