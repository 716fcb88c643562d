// The warnings on a page, as they show on the screen.
import ./acts { Amendment }
import ./desk { Year, amended_by, down, generated_desk, heading_and_wording, reading, right, up }
import ./helpers { amendment, enacted }
import ./sketches { Sketches }

test "an amendment that's set aside is flagged on what it names, from its effective date" {
  number = each("7", "7(1)", "7(2)")
  desk = reading("2022-02-01", number)
  expect desk.page().starts_with(
    "! Set aside: No. 9, Salvage Act 2021, effective 2022-02-01, because section 7 had “owner” in 2 places."
  )
  expect desk.shows("!7 Wrecks") and desk.shows("2 amendments set aside")
  expect not desk.page().contains("sixty") and not desk.page().contains("charterer")
  expect not reading("2022-01-31", number).page().contains("Set aside")
  expect not reading("2022-02-01", "5").page().contains("Set aside")
  expect not reading("2022-02-01", "6").page().contains("No. 9")  // It was section 7 until 2013.
}

test "stepping to a set-aside amendment brings its flag into sight" {
  var desk = reading("2019-01-01", "7", (80, 14))
  desk.press("  " + right)
  expect desk.page().starts_with("! Set aside: No. 9")
}

test "a missing target is flagged under today's number, and on the provision that it used to be" {
  var desk = reading("2015-09-01", "6")
  expect desk.page().contains("there was no section 6(2) in force")
    and desk.page().contains("Pilots")
  desk.press(up)
  expect desk.page().contains("Set aside: No. 6") and desk.page().contains("Ferries")
}

test "a warning says so if a quote fits both of a number's holders" {
  vague = amendment(11, "2012-01-01", "2014-01-01", `repeal 7 "A"`)
  twin =
    enacted(12, "2000-01-01", "replace 8\n A wreck shall be marked.\nsection 8(2)\n See [8(1)].")
  expect reading("2014-01-01", "7", adding: [vague, twin])
    .page()
    .contains("it took effect, and the quote fits both provisions. None of it is in this text.")
}

test "a set-aside amendment that names nothing known is flagged on every page" {
  var desk = amended_by("repeal 99")
  desk.press(each("", down))
  expect desk.page().contains("there was no section 99 in force")
}

// It takes effect a year before No. 2 inserts 5A.
fn spill_reporting_act() -> Amendment {
  amendment(
    11,
    "2003-09-01",
    "2005-01-01",
    """
      in 5A(2) replace "one hour" with "thirty minutes"
      in 3(1) replace "five years" with "four years"
      """,
  )
}

test "a set-aside amendment is flagged on a target that's inserted later" {
  adding = [spill_reporting_act()]
  desk = reading("2007-01-01", each("5A", "5A(2)", "3(1)"), adding: adding)
  expect desk.page().starts_with("! Set aside: No. 11,") and desk.shows("!  (2) The master")
  expect desk.page().contains("one hour") or desk.page().contains("five years")
  expect not reading("2007-01-01", each("4", "5A(1)"), adding: adding).page().contains("No. 11")
}

test "a set-aside amendment is flagged on its number's later holder, if nothing answered to its quote" {
  adding = [
    enacted(11, "2014-01-01", `repeal 10 "Fuel barges"`),
    enacted(12, "2015-01-01", "renumber 10 as 11\ninsert 10 after 9: Fuel barges\n No smoking"),
  ]
  expect reading("2015-01-01", "10", adding: adding).page().starts_with("! Set aside: No. 11,")
}

// In 2013, Pilots goes from 7 to 6, and Wrecks from 8 to 7.
test "a retroactive amendment is flagged on the provision that had the number when it was passed" {
  (date, wrecks) = each(("2011-01-01", "8"), ("2014-01-01", "7"))
  desk = reading(date, wrecks, adding: [amendment(11, "2014-01-01", "2011-01-01", "repeal 7")])
  expect desk.page().starts_with("! Set aside: No. 11,") and desk.shows("!{wrecks} Wrecks")
}

test "a number's former holder is flagged, though another instruction is refused first" {
  (passed, second) =
    each(("2012-01-01", "repeal 7"), ("2014-01-01", `in 7 replace "fee" with "due"`))
  refused = amendment(11, passed, "2014-01-01", "in 5 replace \"a\" with \"one\"\n{second}")
  desk = reading("2014-01-01", "6", adding: [refused])
  expect desk.page().starts_with("! Set aside: No. 11,") and desk.shows("!6 Pilots")
}

test "a set-aside amendment's flag stays on a late target when it's renumbered" {
  adding = [spill_reporting_act(), enacted(12, "2008-01-01", "renumber 5A as 5B")]
  expect reading("2009-01-01", "5B(2)", adding: adding).page().starts_with("! Set aside: No. 11,")
}

fn short_title_becomes_a_target() -> List<Amendment> {
  [
    enacted(11, "2010-01-01", "repeal 12\nin 3(1) replace \"five years\" with \"four years\""),
    enacted(12, "2011-01-01", "renumber 1 as 12"),
  ]
}

test "a provision is flagged from the day that it's given a missing target's number" {
  var desk = reading("2010-12-31", "1", adding: short_title_becomes_a_target())
  expect desk.page().starts_with("1 Short title") and desk.shows(" 1 Short title")
  desk.press(right)
  expect desk.shows("1 January 2011") and desk.page().starts_with("! Set aside: No. 11,")
  expect desk.shows("!12 Short title")
}

test "stepping to the day that a target arrives brings its flag into sight" {
  var desk = reading("2010-12-31", "1", (80, 10), short_title_becomes_a_target())
  desk.press("  ")
  expect desk.shows("more (PgUp)")
  desk.press(right)
  expect desk.page().starts_with("! Set aside: No. 11,")
}

test "a late target's subdivisions are flagged, though they're added or moved out afterward" {
  desk = reading("2013-01-01", "1", adding: [
    enacted(11, "2010-01-01", "insert 13 after 12\n New\nrepeal 5"),
    enacted(12, "2011-01-01", "insert 12\nsection 12(a)\n Early"),
    enacted(13, "2011-06-01", "insert 12(b)\n Late\ninsert 12(c)\n Gone"),
    enacted(14, "2012-01-01", "renumber 12(c) as 1(c)\ninsert 1(d)\n Other"),
  ])
  expect desk.shows(each("!  (a) Early", "!  (b) Late", "!  (c) Gone"))
  expect desk.shows("(d) Other") and not desk.shows("!  (d) Other")
}

test "an amendment that's flagged on every page still is after its target arrives" {
  adding = [enacted(11, "2010-01-01", "repeal 12"), enacted(12, "2011-01-01", "renumber 1 as 12")]
  desk = reading("2011-01-01", each("12", "2"), adding: adding)
  expect desk.page().starts_with("! Set aside: No. 11,") and desk.shows("!12 Short title")
}

test "provisions that share a number are both flagged" {
  var desk = amended_by("insert 2: Buoys\n Float")
  desk.press(down.repeat(each(1, 2)))
  expect desk.page().contains("! Another provision is also numbered 2.")
  expect desk.shows("!2 Lights") and desk.shows("!2 Buoys")
}

test "the screen has a generated provision's wording, with just the flags that belong there" (
  sketches: Sketches,
  year: Year,
  choice: u8,
) {
  var desk = generated_desk(sketches, year)
  provision = desk.choose(choice)
  (edition, page) = (desk.app.edition, desk.page())
  at = edition.position(provision.id) else panic("it was chosen from the edition")
  turns = edition.set_aside_among(edition.page_positions(at))
  expect turns.all(turn => edition.set_aside.has(turn))
  for index, listed in desk.app.timeline.amendments {
    expect page.contains("! Set aside: No. {listed.number},") == turns.has(index + 1)
  }

  expect page.starts_with("! Set aside") == not turns.is_empty()
  for reference in edition.references_from(provision.id) {
    ending = if reference.is_flagged() { "[!] ! Section {reference.citation.number} " } else { " " }
    expect page.contains(heading_and_wording(provision) + ending)
  }
}
