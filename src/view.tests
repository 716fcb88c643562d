// A Session runs the view with no terminal.
import ./acts { Amendment, Statute }
import ./helpers { amendment, day, enacted, harbor_act, statute }
import ./orders { Act, Name, Order, timeline_of }
import ./provisions { Provision }
import ./restating {
  as_enacted, dues_act, restatement, saying, with_half_fares, with_licenses, with_yachts,
}
import ./sketches { Sketches }
import ./timeline { Timeline }
import ./wording

const up = "\x1b[A"
const down = "\x1b[B"
const right = "\x1b[C"
const left = "\x1b[D"
const escape = "\x1b"
const backspace = "\x7f"
const shift_tab = "\x1b[Z"
const page_up = "\x1b[5~"

type Desk { app: App, session: ui.Session, frame: tui.Frame }

fn Desk.new(take timeline: Timeline, date: Str, size: (Int, Int) = (100, 50)) -> Desk {
  var desk = Desk {
    app: App.new(timeline, day(date), day("2027-01-06")),
    session: ui.Session.new(size),
    frame: tui.Frame.new(size),
  }

  desk.press("")
  desk
}

fn Desk.press(edit self, keys: Str) {
  @session.send_keys(keys)
  @frame = @session.render((edit provider) => with ui.View = edit provider { show(edit @app) })
}

// Returns the sample on a day, with the first provision that has this number selected.
fn reading(date: Str, number: Str, size: (Int, Int) = (100, 50), adding: [Amendment] = []) -> Desk {
  var desk = Desk.new(harbor_act(adding), date, size)
  at = desk.app.edition.law.provisions.find_where(
    each => "{each.number}" == number and each.is_in_force
  )
  desk.press(down.repeat(at else panic("there's no section {number}")))
  desk
}

fn Desk.shows(self, text: Str) -> Bool { @frame.text().contains(text) }

// Returns the text in the last panel as one line.
fn Desk.page(self) -> Text {
  cells = @frame.text().lines().filter_map(line => {
    parts = line.split_text("│").list()
    if parts.size < 3 { none } else { Text(parts[parts.size - 2]) }
  })

  cells.join(" ").words().list().join(" ")
}

test "the tree is beside the wording of the day" {
  desk = reading("2003-06-30", "4(1)")
  expect desk.shows("on Monday 30 June 2003") and desk.shows("from 2002-01-01 to 2004-06-30")
  expect desk.shows("11 Appeals") and desk.shows("Section 4(1)")
  expect desk.page().starts_with("4 Harbor dues (1) The owner of a vessel")
  expect desk.page().contains("dues of 6 crowns for each ton")
}

test "Left and Right step between effective dates, and stop at the ends" {
  var desk = reading("2003-06-30", "4(1)")
  desk.press(left)
  expect desk.shows("1 January 2002") and desk.page().contains("6 crowns")
  desk.press(left)
  expect desk.shows("1 April 1998") and desk.page().contains("4 crowns")
  desk.press(left)
  expect desk.shows("1 April 1998") and desk.shows("Nothing took effect before this day.")
  desk.press(right.repeat(10))
  expect desk.shows("from 2023-11-01 onward") and desk.shows("Nothing takes effect after this day.")
}

test "the strip of dates has thirteen dots, around the version in force" {
  amendments = List.filled_by(19, i => enacted(i + 1, "{2001 + i}-01-01", "retitle 1: Dues {i}"))
  (date, strip, version) = each(
    ("2000-06-30", "●─○─○─○─○─○─○─○─○─○─○─○─○…", "1 of 20, from 2000-01-01 to 2000-12-31"),
    ("2010-06-30", "…○─○─○─○─○─○─●─○─○─○─○─○─○…", "11 of 20, from 2010-01-01 to 2010-12-31"),
    ("2020-06-30", "…○─○─○─○─○─○─○─○─○─○─○─○─●", "20 of 20, from 2019-01-01 onward"),
  )
  desk = Desk.new(Timeline.new(statute("section 1"), amendments), date)
  expect desk.frame.text().lines()[1].words().list().join(" ") == "{strip} version {version}"
}

test "the selection follows a provision through its renumbering and its repeal" {
  var desk = reading("2010-01-01", "7")
  desk.press(right)
  expect desk.page().starts_with("6 Pilots")

  desk = reading("2006-01-01", "6")
  desk.press(right)
  expect desk.page().starts_with("6 Ferries [Repealed]") and not desk.shows("mail")
}

test "a provision shows no wording before it's inserted" {
  var desk = reading("2006-01-01", "5A")
  desk.press(left)
  expect desk.page().starts_with("Section 5A didn't exist on this day. No. 2,")
    and desk.shows("5A [not yet]")
  desk.press(right)
  expect desk.page().starts_with("5A Oil and refuse")
  desk.press(left + down)
  expect desk.page().starts_with("6 Ferries") and not desk.shows("5A")
}

test "there's no law before the statute takes effect" {
  desk = Desk.new(harbor_act(), "1998-03-31")
  expect desk.page() == "The Gullhaven Harbor Act didn't take effect until 1998-04-01."
  expect not desk.shows("Appeals")
}

test "a long page scrolls, and says so" {
  var desk = reading("1999-01-01", "4", (80, 14))
  expect desk.shows("more (Space)") and not desk.page().contains("Unpaid dues")
  desk.press("  ")
  expect desk.shows("more (PgUp)") and desk.page().contains("Unpaid dues")
  desk.press(page_up.repeat(2))
  expect desk.page().starts_with("4 Harbor dues")
  desk.press(" " + up + down)
  expect desk.page().starts_with("4 Harbor dues")
}

test "a provision shows the amendments that have shaped it so far" {
  expect reading("2001-12-31", "4(1)")
    .page()
    .ends_with("arrival. History of 4(1) 1998-04-01 Gullhaven Harbor Act, as enacted")
  page = reading("2019-01-01", "4").page()
  expect page.contains("arrival. ↳ reworded by No. 1; reworded by No. 7; reworded by No. 8 (2)")
  expect page.contains(
    "2002-01-01 No. 1, Harbor Dues Act 2001: reworded 4(1), inserted 4(2)(aa). Passed 2001-09-12."
  )
  expect page.contains("No. 7, Harbor Finance Act 2018: reworded 4(1). Passed")
  expect reading("2013-01-01", "7")
    .page()
    .contains("2012: renumbered 8 as 7, reworded 7(2). Passed")
}

test "an amendment that moves a subdivision out has shaped the provision that it left" {
  page =
    reading("2016-01-01", "3", adding: [enacted(11, "2016-01-01", "renumber 3(2) as 1(2)")]).page()
  expect page.starts_with("3 The harbormaster ↳ 3(2) moved out by No. 11 (1) The town council")
  expect page.ends_with("No. 11, Act 11: renumbered 3(2) as 1(2). Passed 2016-01-01.")
}

test "each move within a section is listed once" {
  moves = "renumber 4(2)(a) as 4(4)\nrenumber 4(2)(b) as 4(5)\nrenumber 4(1) as 4(6) after 4(5)"
  desk = reading("2016-01-01", "4", (100, 70), [enacted(11, "2016-01-01", moves)])
  expect desk.page().contains(
    "Act 11: renumbered 4(2)(a) as 4(4), renumbered 4(2)(b) as 4(5), renumbered 4(1) as 4(6). Passed"
  )
  expect desk.page().count("moved out") == 2
}

test "the history points out an amendment that hadn't been passed yet" {
  expect reading("2024-03-18", "4(2)(b)").page().ends_with("Not passed until 2024-03-19.")
  expect reading("2024-03-19", "4(2)(b)").page().ends_with("Passed 2024-03-19.")
}

// Returns a small statute after one amendment, which takes effect in 2001.
fn amended_by(instructions: Str) -> Desk {
  act = statute("section 1: Dues\n Pay under [2]\nsection 2: Lights\n Shine")
  Desk.new(
    Timeline.new(act, [amendment(1, "2001-01-01", "2001-01-01", instructions)]),
    "2001-01-01",
  )
}

test "an amendment that's set aside is flagged on what it names, from its effective date" {
  number = each("7", "7(1)", "7(2)")
  desk = reading("2022-02-01", number)
  expect desk.page().starts_with(
    "! Set aside: No. 9, Salvage Act 2021, effective 2022-02-01, because section 7 had “owner” in 2 places."
  )
  expect desk.shows("!7 Wrecks") and desk.shows("2 amendments set aside")
  expect not desk.page().contains("sixty") and not desk.page().contains("charterer")
  expect not reading("2022-01-31", number).page().contains("Set aside")
  expect not reading("2022-02-01", "5").page().contains("Set aside")
  expect not reading("2022-02-01", "6").page().contains("No. 9")  // It was section 7 until 2013.
}

test "stepping to a set-aside amendment brings its flag into sight" {
  var desk = reading("2019-01-01", "7", (80, 14))
  desk.press("  " + right)
  expect desk.page().starts_with("! Set aside: No. 9")
}

test "a missing target is flagged under today's number, and on the provision that it used to be" {
  var desk = reading("2015-09-01", "6")
  expect desk.page().contains("there was no section 6(2) in force")
    and desk.page().contains("Pilots")
  desk.press(up)
  expect desk.page().contains("Set aside: No. 6") and desk.page().contains("Ferries")
}

test "a warning says so if a quote fits both of a number's holders" {
  vague = amendment(11, "2012-01-01", "2014-01-01", `repeal 7 "A"`)
  twin =
    enacted(12, "2000-01-01", "replace 8\n A wreck shall be marked.\nsection 8(2)\n See [8(1)].")
  expect reading("2014-01-01", "7", adding: [vague, twin])
    .page()
    .contains("it took effect, and the quote fits both provisions. None of it is in this text.")
}

test "a set-aside amendment that names nothing known is flagged on every page" {
  var desk = amended_by("repeal 99")
  desk.press(each("", down))
  expect desk.page().contains("there was no section 99 in force")
}

// It takes effect a year before No. 2 inserts 5A.
fn spill_reporting_act() -> Amendment {
  amendment(
    11,
    "2003-09-01",
    "2005-01-01",
    """
      in 5A(2) replace "one hour" with "thirty minutes"
      in 3(1) replace "five years" with "four years"
      """,
  )
}

test "a set-aside amendment is flagged on a target that's inserted later" {
  adding = [spill_reporting_act()]
  desk = reading("2007-01-01", each("5A", "5A(2)", "3(1)"), adding: adding)
  expect desk.page().starts_with("! Set aside: No. 11,") and desk.shows("!  (2) The master")
  expect desk.page().contains("one hour") or desk.page().contains("five years")
  expect not reading("2007-01-01", each("4", "5A(1)"), adding: adding).page().contains("No. 11")
}

test "a set-aside amendment is flagged on its number's later holder, if nothing answered to its quote" {
  adding = [
    enacted(11, "2014-01-01", `repeal 10 "Fuel barges"`),
    enacted(12, "2015-01-01", "renumber 10 as 11\ninsert 10 after 9: Fuel barges\n No smoking"),
  ]
  expect reading("2015-01-01", "10", adding: adding).page().starts_with("! Set aside: No. 11,")
}

// In 2013, Pilots goes from 7 to 6, and Wrecks from 8 to 7.
test "a retroactive amendment is flagged on the provision that had the number when it was passed" {
  (date, wrecks) = each(("2011-01-01", "8"), ("2014-01-01", "7"))
  desk = reading(date, wrecks, adding: [amendment(11, "2014-01-01", "2011-01-01", "repeal 7")])
  expect desk.page().starts_with("! Set aside: No. 11,") and desk.shows("!{wrecks} Wrecks")
}

test "a number's former holder is flagged, though another instruction is refused first" {
  (passed, second) =
    each(("2012-01-01", "repeal 7"), ("2014-01-01", `in 7 replace "fee" with "due"`))
  refused = amendment(11, passed, "2014-01-01", "in 5 replace \"a\" with \"one\"\n{second}")
  desk = reading("2014-01-01", "6", adding: [refused])
  expect desk.page().starts_with("! Set aside: No. 11,") and desk.shows("!6 Pilots")
}

test "a set-aside amendment's flag stays on a late target when it's renumbered" {
  adding = [spill_reporting_act(), enacted(12, "2008-01-01", "renumber 5A as 5B")]
  expect reading("2009-01-01", "5B(2)", adding: adding).page().starts_with("! Set aside: No. 11,")
}

fn short_title_becomes_a_target() -> List<Amendment> {
  [
    enacted(11, "2010-01-01", "repeal 12\nin 3(1) replace \"five years\" with \"four years\""),
    enacted(12, "2011-01-01", "renumber 1 as 12"),
  ]
}

test "a provision is flagged from the day that it's given a missing target's number" {
  var desk = reading("2010-12-31", "1", adding: short_title_becomes_a_target())
  expect desk.page().starts_with("1 Short title") and desk.shows(" 1 Short title")
  desk.press(right)
  expect desk.shows("1 January 2011") and desk.page().starts_with("! Set aside: No. 11,")
  expect desk.shows("!12 Short title")
}

test "stepping to the day that a target arrives brings its flag into sight" {
  var desk = reading("2010-12-31", "1", (80, 10), short_title_becomes_a_target())
  desk.press("  ")
  expect desk.shows("more (PgUp)")
  desk.press(right)
  expect desk.page().starts_with("! Set aside: No. 11,")
}

test "a late target's subdivisions are flagged, though they're added or moved out afterward" {
  desk = reading("2013-01-01", "1", adding: [
    enacted(11, "2010-01-01", "insert 13 after 12\n New\nrepeal 5"),
    enacted(12, "2011-01-01", "insert 12\nsection 12(a)\n Early"),
    enacted(13, "2011-06-01", "insert 12(b)\n Late\ninsert 12(c)\n Gone"),
    enacted(14, "2012-01-01", "renumber 12(c) as 1(c)\ninsert 1(d)\n Other"),
  ])
  expect desk.shows(each("!  (a) Early", "!  (b) Late", "!  (c) Gone"))
  expect desk.shows("(d) Other") and not desk.shows("!  (d) Other")
}

test "an amendment that's flagged on every page still is after its target arrives" {
  adding = [enacted(11, "2010-01-01", "repeal 12"), enacted(12, "2011-01-01", "renumber 1 as 12")]
  desk = reading("2011-01-01", each("12", "2"), adding: adding)
  expect desk.page().starts_with("! Set aside: No. 11,") and desk.shows("!12 Short title")
}

test "provisions that share a number are both flagged" {
  var desk = amended_by("insert 2: Buoys\n Float")
  desk.press(down.repeat(each(1, 2)))
  expect desk.page().contains("! Another provision is also numbered 2.")
  expect desk.shows("!2 Lights") and desk.shows("!2 Buoys")
}

test "Enter follows a reference, and Backspace comes back, one step at a time" {
  var desk = reading("2000-01-01", "7")
  desk.press("\r")
  expect desk.shows("Section 4(3)")
  desk.press("\r")
  expect desk.page().starts_with("9 Detention of vessels")
  desk.press(right + backspace)
  expect desk.shows("Section 4(3)") and desk.shows("Back on 2000-01-01.")
  desk.press(backspace)
  expect desk.page().starts_with("7 Pilots")
  desk.press(backspace)
  expect desk.shows("There's nowhere to go back to.")
}

test "Tab and Shift-Tab choose among a page's references" {
  (keys, title) =
    each(("\t", "5"), ("\r", "5"), ("\t\t", "7"), (shift_tab, "3(2)"), ("\t\t\t\t", "5"))
  var desk = reading("2000-01-01", "10")
  desk.press(keys + "\r")
  expect desk.shows("Section {title} ")
}

test "the chosen reference is scrolled into sight" {
  var desk = reading("2000-01-01", "4", (80, 14))
  desk.press(shift_tab)
  expect desk.page().contains("under section 9")
}

test "a dangling reference is flagged, and can't be followed" {
  var desk = reading("2010-01-01", "4(2)(c)")
  expect desk.page().contains(
    "section 6[!]. ! Section 6 leads nowhere. This was written for “Ferries”, which No. 4 repealed from 2009-10-01."
  )
  expect desk.shows("!    (c) a ferry") and desk.shows("1 reference flagged")
  desk.press("\r")
  expect desk.shows("Section 4(2)(c)") and desk.shows("There's no section 6 on this day.")
  desk.press("o")
  expect desk.page().starts_with("6 Ferries [Repealed]")
}

test "a reference that renumbering has redirected is flagged, and both ends can be reached" {
  var desk = reading("2013-01-01", "4(3)")
  expect desk.page().contains(
    "! Section 9 is now a different provision, “Penalties”. This was written for “Detention of vessels”, which is now section 8."
  )
  desk.press("\r")
  expect desk.page().starts_with("9 Penalties")
    and desk.shows("it isn't the provision that was meant")
  desk.press(backspace + "o")
  expect desk.page().starts_with("8 Detention of vessels")
}

test "a stale reference that an amendment only quotes stays flagged" {
  fines_act = enacted(
    11,
    "2016-06-01",
    """
      in 9(1) replace "section [7] is liable" with "section [7] is guilty and liable"
      """,
  )
  var desk = reading("2016-05-31", "9(1)", adding: [fines_act])
  expect desk.shows("3 references flagged")
  desk.press(right)
  expect desk.shows("1 June 2016") and desk.shows("3 references flagged")
  expect desk.page().contains("section 7[!] is guilty and liable")
  expect desk.page().contains("This was written for “Pilots”, which is now section 6.")
  desk.press(shift_tab + "o")
  expect desk.shows("Section 6 ") and desk.page().contains("6 Pilots A vessel")
}

test "correcting a stale reference clears its flag, and so does replacing its provision" {
  instruction = each(
    `in 9(1) replace "[7]" with "[6]"`,
    "replace 9(1)\n A master who breaks section [7] is liable to a fine.",
  )
  var desk = reading("2016-06-01", "9(1)", adding: [enacted(11, "2016-06-01", instruction)])
  expect desk.shows("2 references flagged") and not desk.page().contains("[!]")
  desk.press("r")
  expect desk.shows("Section 4(2)(c): ") and desk.shows("Section 4(3): ")
}

test "an ambiguous reference isn't followed" {
  var desk = amended_by("insert 2: Buoys\n Float")
  desk.press("\r")
  expect desk.page().contains("! Section 2 could be any of 2 provisions.")
  expect desk.shows("More than one provision is numbered 2.")
}

test "a reference dangles until its number is used, and is in doubt if that's by renumbering" {
  act = statute("section 1\n See [3] and [4].\nsection 2\n The lamps shall be lit at every dusk.")
  later = amendment(1, "2001-01-01", "2001-01-01", "insert 3: Tugs\n Tow\nrenumber 2 as 4")
  var desk = Desk.new(Timeline.new(act, [later]), "2000-01-01")
  expect desk.page().contains("! Section 3 leads nowhere. ! Section 4 leads nowhere. History")
  desk.press(right)
  expect desk.page()
    .contains("See 3 and 4[!]. ! Section 4 is “The lamps shall be lit at…”, which may not")
  desk.press(shift_tab + "o")
  expect desk.shows("There's no telling which provision")
}

test "r gathers the references that go wrong on the day" {
  var desk = reading("2009-09-30", "1")
  desk.press("r\r")
  expect desk.page().starts_with("None.")
  desk.press(right)
  expect desk.page().starts_with(
    "Section 4(2)(c): a ferry that is licensed under section 6. ! Section 6 leads nowhere."
  )
  desk.press(right)
  expect desk.page().count("! Section") == 3
  desk.press(down.repeat(2) + "\r")
  expect desk.shows("Section 9(1) ") and desk.app.cited?.index == 2
  desk.press(backspace)
  expect desk.app.screen is :references and desk.app.row == 2
  desk.press(left + "\r")
  expect desk.shows("Section 4(2)(c) ")
}

test "a lists the amendments, and Enter goes to one" {
  var desk = reading("2016-01-01", "1")
  desk.press("a")
  expect desk.page()
    .contains("passed 2004-03-02 2006-01-01 No. 2, Clean Water Act 2003, passed 2003-05-20")
  expect desk.page().contains("2015-04-14 ! Set aside, because there was no section 6(2) in force.")
  expect desk.page().ends_with("passed 2024-03-19 (not yet in effect)")
  desk.press(down + "\r")
  expect desk.shows("1 January 2019") and desk.shows("Section 4(1) ")
  desk.press(backspace + "a")
  expect desk.shows("1 January 2016") and desk.shows("Section 1 ")
}

test "Enter on a set-aside amendment goes to its warning, and Backspace returns to the list" {
  var desk = Desk.new(harbor_act(), "2027-01-07")
  desk.press("a")
  desk.press(up.repeat(4) + "\r")
  expect desk.app.edition.day == day("2015-09-01") and desk.shows("Section 6 ")
  expect desk.page().starts_with("! Set aside: No. 6,")
  expect desk.page().contains("6 Ferries [Repealed]")
  desk.press(backspace)
  expect desk.shows("Amendments, in the order they apply") and desk.shows("Back on 2027-01-07.")
}

test "a statute needn't have any amendments" {
  var desk = Desk.new(Timeline.new(statute("section 1"), []), "2001-01-01")
  desk.press("a\r")
  expect desk.page() == "There are none."
}

test "c marks what changed since the version before" {
  var desk = reading("2003-06-30", "4")
  desk.press("c")
  expect desk.shows("changes since 2001-12-31")
  expect desk.page().contains("dues of [-4-]\{+6+} crowns")
    and desk.page().contains("(aa) \{+a fishing boat")
  expect desk.shows("~   (1) The owner") and desk.shows("+     (aa) a fishing")
  desk.press(right)
  expect desk.page().contains("dues of 6 crowns") and desk.shows("~ 5 Speed and wash")
  desk.press("n")
  expect desk.page()
    .starts_with("5 [-Speed-]\{+Speed and wash+} No vessel shall exceed [-eight-]\{+six+}")
  desk.press("c")
  expect desk.page().starts_with("5 Speed and wash No vessel shall exceed six")
    and not desk.shows("changes since")
}

test "a repeal shows the words that went, and a renumbering shows the old number" {
  var desk = reading("2009-10-01", "1")
  desk.press("p")
  expect desk.page()
    .contains("(2) [Repealed] [-A licensed ferry shall carry the mail free of charge.-]")
  desk.press(right + "n")
  expect desk.page().contains("# This was section 7.")
  expect desk.shows("# 6 Pilots") and desk.shows("  6 [repealed] Ferries")
  desk.press(right + "n")
  expect desk.shows("The text hasn't changed since 2015-08-31.")
}

test "m marks a day to compare later ones with" {
  var desk = reading("2000-05-05", "4(1)")
  desk.press("m" + right.repeat(7))
  expect desk.shows("changes since 2000-05-05") and desk.page().contains("[-4-]\{+7+} crowns")

  desk = reading("2019-01-01", "4(1)")
  desk.press("m" + left)
  expect desk.shows("changes since 2015-08-31")
  desk.press(right + "m" + right)
  expect desk.shows("changes since 2022-01-31")
}

test "a subdivision that moves away is noted where it was" {
  act = statute("section 1\nsection 1(a)\n Pay\nsection 2")
  moved = amendment(1, "2001-01-01", "2001-01-01", "renumber 1(a) as 2(a)")
  var desk = Desk.new(Timeline.new(act, [moved]), "2001-01-01")
  desk.press("c")
  expect desk.page().starts_with("1 # Section 1(a) has moved to 2(a).")
}

test "references can be followed while changes are shown" {
  var desk = reading("2006-01-01", "10(1)")
  desk.press("c\t\t")
  expect desk.page().contains("section 5\{+, section 5A(1)+} or")
  desk.press("\r")
  expect desk.shows("Section 5A(1) ")
}

test "d goes to any day, and t to today" {
  var desk = reading("2000-01-01", "4(1)")
  desk.press("d 2018-12-31\r")
  expect desk.shows("on Monday 31 December 2018") and desk.page().contains("6 crowns")
  desk.press("t")
  expect desk.shows("6 January 2027") and desk.page().contains("7 crowns")
  desk.press("cd{each("0000-01-01", "0001-01-01", "9999-12-31")}\rn")
  expect desk.app.dialog is none and desk.shows("changes since")
}

test "a day that doesn't exist is refused" {
  var desk = reading("2000-01-01", "1")
  desk.press("d{each("2001-02-29", "30/06/2010", "quit", "")}\r")
  expect desk.shows("Type a real date") and not desk.session.has_quit()
  desk.press(escape)
  expect desk.app.dialog is none and desk.shows("1 January 2000")
}

test "g goes to a section by that day's number" {
  var desk = reading("2013-01-01", "1")
  desk.press("g6\r")
  expect desk.page().starts_with("6 Pilots")
  desk.press("g6(1)\r")
  expect desk.page().starts_with("6 Ferries [Repealed]")
  desk.press("g11\r")
  expect desk.shows("There's no section 11 on this day.")
  desk.press("x(\r")
  expect desk.shows("Type a number")
}

test "the list of keys fits a small terminal" {
  var desk = reading("2000-01-01", "1", (80, 24))
  desk.press("?")
  expect desk.shows("the effective date before or after") and desk.shows("amended, renumbered")
  desk.press("q")
  expect desk.app.dialog is none and not desk.session.has_quit()
}

const all_keys = [
  up,
  down,
  down.repeat(9),
  left,
  right,
  right.repeat(4),
  page_up,
  " ",
  "\t",
  shift_tab,
  "\r",
  backspace,
  "o",
  "c",
  "h",
  "m",
  "n",
  "p",
  "r",
  "a",
  "t",
  "?",
  escape,
  "d1990-01-01\r",
  "d2013-01-01\r",
  "g4\r",
]

test "no keys break the screen, whatever its size" (choices: List<u8>, columns: u8, rows: u8) {
  var desk = Desk.new(harbor_act(), "2010-01-01", (Int(columns), Int(rows % 50)))
  for choice in choices.first_items(40) {
    desk.press(all_keys[Int(choice) % all_keys.size])
    if desk.app.cited is some(reference) {
      expect desk.app.edition.references_from(reference.from).has(reference)
    }

    expect desk.app.baseline is none
      or desk.app.baseline?.day is some(base) and base < desk.app.edition.day
  }
}

test "no keys break the screen on a generated statute" (sketches: Sketches, choices: List<u8>) {
  var desk = Desk.new(timeline_of(sketches.filled_in()), "2003-01-01", (80, 24))
  for choice in choices.first_items(20) {
    desk.press(all_keys[Int(choice) % all_keys.size])
    expect not desk.session.has_quit()
  }
}

type Year = Int where 2000 <= it <= 2004

// Returns a generated statute on a screen that's large enough for any of its pages.
fn generated_desk(sketches: Sketches, year: Year) -> Desk {
  Desk.new(timeline_of(sketches.filled_in()), "{year}-01-01", (240, 200))
}

fn Desk.choose(edit self, choice: u8) -> Frozen<Provision> {
  provisions = copy @app.edition.law.provisions
  chosen = provisions[Int(choice) % provisions.size]
  @app.select(chosen.id)
  @press("")
  chosen
}

// Every generated provision has a heading, and wording that ends with its one citation.
fn heading_and_wording(provision: Provision) -> Text {
  "{provision.heading} {wording.plain_text(provision.wording)}"
}

test "the screen has a generated provision's wording, with just the flags that belong there" (
  sketches: Sketches,
  year: Year,
  choice: u8,
) {
  var desk = generated_desk(sketches, year)
  provision = desk.choose(choice)
  (edition, page) = (desk.app.edition, desk.page())
  at = edition.position(provision.id) else panic("it was chosen from the edition")
  turns = edition.set_aside_among(edition.page_positions(at))
  expect turns.all(turn => edition.set_aside.has(turn))
  for index, listed in desk.app.timeline.amendments {
    expect page.contains("! Set aside: No. {listed.number},") == turns.has(index + 1)
  }

  expect page.starts_with("! Set aside") == not turns.is_empty()
  for reference in edition.references_from(provision.id) {
    ending = if reference.is_flagged() { "[!] ! Section {reference.citation.number} " } else { " " }
    expect page.contains(heading_and_wording(provision) + ending)
  }
}

// Returns a comparison's text without the changes of one kind, and without the marks on the rest.
fn read_back(page: Str, opening: Str, closing: Str) -> Text {
  var text = ""
  for piece in page.replace("[!]", "").split_text(opening) {
    (before, after) = piece.cut_text(closing)
    text.add(after else before)
  }

  for mark in ["[-", "-]", "\{+", "+}", "[Repealed]"] { text = text.replace(mark, "") }
  text.words().list().join(" ")
}

test "both days' words can be read back from the screen" (
  sketches: Sketches,
  years: (Year, Year),
  choice: u8,
) {
  (earlier, later) = (min(years.0, years.1), max(years.0, years.1) + 1)
  var desk = generated_desk(sketches, earlier)
  before = copy desk.app.edition.law
  desk.press("{each("", "h")}md{later}-01-01\r")
  provision = desk.choose(choice)
  if provision.is_in_force {
    expect read_back(desk.page(), "[-", "-]").contains(heading_and_wording(provision))
  }

  for was in before.provisions.filter(each => each.id == provision.id and each.is_in_force) {
    expect read_back(desk.page(), "\{+", "+}").contains(heading_and_wording(was))
  }
}

// Returns the page for a provision in 2010, compared with the day before No. 5 restated section 2.
fn restated_page(subdivisions: Str, number: Str) -> Text {
  var desk = Desk.new(dues_act([restatement(subdivisions)]), "2010-01-01")
  desk.press("c")
  desk.press("g{number}\r")
  desk.page()
}

test "a restatement's comparison marks just the words that changed" {
  expect restated_page(as_enacted().replace("ten", "twelve"), "2")
    == "2 Dues ↳ restated by No. 5 "
      + "(1) A vessel pays [-ten-]\{+twelve+} crowns under 3. ↳ reworded by No. 5 "
      + "(2) Nothing is due for: (a) lifeboats; or (b) ferries. "
      + "History of 2 2000-01-01 Quay Act, as enacted "
      + "2010-01-01 No. 5, Act 5: restated 2, reworded 2(1). Passed 2010-01-01."
  expect restated_page(saying(with_licenses(), "2(2)(c)", "2(2)(b)"), "2(2)(c)")
    .contains("(c) \{+licensed +}ferries. # This was section 2(2)(b).")
}

test "o follows a reference to the subdivision that a restatement renumbered" {
  (subdivisions, number) = each((with_yachts(), "2(2)(c)"), (with_half_fares(), "2(3)"))
  var desk = Desk.new(dues_act([restatement(subdivisions)]), "2020-01-01")
  expect desk.page().contains("See 2(1), 2(2)(a) and 2(2)(b)[!].")
  desk.press(shift_tab + "o")
  expect desk.shows("Section {number}") and desk.page().contains("History of {number} ")
}

// Returns the number in each of the tree's rows, including those that are scrolled out of sight.
fn Desk.rows(self) -> List<Text> {
  tree = Tree.new(@app)
  List.filled_by(tree.size(), row => {
    provision = @app.edition.provision(tree.id(@app, row)) else return Text("not yet")
    "{provision.number}"
  })
}

// Until 2013, the sample's section 6 is "Ferries".
fn Desk.ferry_rows(self) -> Text { @rows().filter(row => row.starts_with("6")).join(" ") }

// True if the tree's highlighted row starts with this text.
fn Desk.is_on(self, caption: Str) -> Bool {
  ui.highlighted_text(@frame).trim_chars(ascii_set(" !")).starts_with(caption)
}

// Returns the sample on 2010-01-01, after one press of h.
fn hiding_at(number: Str, size: (Int, Int) = (100, 50), adding: [Amendment] = []) -> Desk {
  var desk = reading("2010-01-01", number, size, adding)
  desk.press("h")
  desk
}

test "h takes repealed provisions out of the tree, and brings them back" {
  var desk = reading("2010-01-01", "5A(2)")
  before = desk.frame.text()
  expect desk.rows().size == 32 and not desk.shows("repealed hidden")
  desk.press("h")
  expect desk.rows().size == 29 and desk.ferry_rows() == ""
  expect desk.shows("repealed hidden") and not desk.shows("[repealed]")
  desk.press(down)
  expect desk.is_on("7 Pilots") and desk.shows("Section 7 ")
  desk.press(up)
  expect desk.is_on("(2) The master") and desk.shows("Section 5A(2) ")
  desk.press("h")
  expect desk.ferry_rows() == "6 6(1) 6(2)" and desk.frame.text() == before
}

test "o reaches a hidden provision, which has a row until Backspace leaves it" {
  var desk = hiding_at("4(2)(c)"), unhidden = reading("2010-01-01", "4(2)(c)")
  expect desk.page() == unhidden.page()
  desk.press("o")
  unhidden.press("o")
  expect desk.is_on("6 [repealed] Ferries") and desk.ferry_rows() == "6"
  expect desk.page() == unhidden.page() and desk.page().count("[Repealed]") == 3
  desk.press(backspace)
  expect desk.shows("Section 4(2)(c) ") and desk.ferry_rows() == ""
}

test "g gives rows to a hidden provision and to those above it" {
  var desk = hiding_at("1")
  desk.press("g6(2)\r")
  expect desk.is_on("(2) [repealed]") and desk.ferry_rows() == "6 6(2)"
  desk.press(up)
  expect desk.is_on("6 [repealed] Ferries") and desk.ferry_rows() == "6"
  desk.press(down)
  expect desk.is_on("7 Pilots") and desk.rows().size == 29
}

test "hiding goes by the day that's shown" {
  var desk = reading("2006-01-01", "6(1)")
  desk.press("h")
  expect desk.ferry_rows() == "6 6(1) 6(2)" and desk.shows("repealed hidden")
  desk.press(right)
  expect desk.shows("1 October 2009") and desk.is_on("(1) [repealed]")
  expect desk.ferry_rows() == "6 6(1)" and desk.shows("repealed hidden")
  desk.press(left)
  expect desk.ferry_rows() == "6 6(1) 6(2)" and desk.shows("repealed hidden")
}

test "a provision that's still to come keeps its place among hidden ones" {
  var desk = hiding_at("1", adding: [enacted(11, "2011-01-01", "insert 6A before 7: Tugs\n Tow")])
  desk.press(right + "g6A\r" + left)
  expect desk.is_on("6A [not yet]") and desk.rows().size == 30
  (key, neighbor) = each((up, "5A(2)"), (down, "7"))
  desk.press(key)
  expect desk.shows("Section {neighbor} ") and desk.rows().size == 29
}

test "h does nothing in a dialog or a list" {
  var desk = hiding_at("1")
  (keys, text) = each(
    ("g4(h)\r", "There's no section 4(h) on this day."),
    ("?h", "Keys and signs"),
    ("ah", "Amendments, in the order they apply"),
    ("rh", "References that go wrong"),
  )
  desk.press(keys)
  expect desk.shows(text) and desk.shows("repealed hidden")
  desk.press(escape)
  expect desk.is_on("1 Short title") and desk.rows().size == 29
}

test "if all is repealed, just the selected provision has a row" {
  var desk = amended_by("repeal 1\nrepeal 2")
  desk.press("h" + each("", down, up))
  expect desk.rows() == ["1"] and desk.is_on("1 [repealed] Dues")
}

test "the top lines and the help fit a small terminal while provisions are hidden" {
  var desk = hiding_at("1", (80, 24))
  expect desk.shows("Gullhaven Harbor Act") and desk.shows("1 reference flagged")
  expect desk.shows("repealed hidden  on Friday 1 January 2010")
  expect desk.shows("from 2009-10-01 to 2012-12-31")
  desk.press("?")
  expect desk.shows("h               hide or show repealed provisions")
  expect desk.shows("the effective date before or after") and desk.shows("amended, renumbered")
}

test "the top lines keep their dates and counts when they're at their fullest" {
  act = Statute { ..statute("section 1\n See [8] and [9]"), title: "Very Long ".repeat(9) }
  amendments = List.filled_by(20, i => enacted(i + 1, "{2001 + i}-01-01", "repeal 7"))
  var desk = Desk.new(Timeline.new(act, amendments), "2009-09-30", (80, 24))
  desk.press("hc")
  top = desk.frame.text().lines()[..3].join("\n")
  expect top.contains(
    each(
      "Very Long",
      "repealed hidden  on Wednesday 30 September 2009",
      "version 10 of 21, from 2009-01-01 to 2009-12-31",
      "! 9 amendments set aside  ! 2 references flagged",
      "changes since 2008-12-31",
    )
  )
}

fn mayor_act() -> Amendment {
  enacted(11, "2010-01-01", "replace 3\nsection 3(1)\n The mayor is the harbormaster.")
}

test "a hidden provision is left off the page above it, but not out of the history" {
  var desk = hiding_at("3", adding: [mayor_act()])
  expect desk.page()
    == "3 The harbormaster ↳ replaced by No. 11 "
      + "(1) The mayor is the harbormaster. ↳ inserted by No. 11 "
      + "History of 3 1998-04-01 Gullhaven Harbor Act, as enacted "
      + "2010-01-01 No. 11, Act 11: replaced 3, repealed 3(1), repealed 3(2), inserted 3(1). "
      + "Passed 2010-01-01."
  expect desk.shows("2 references flagged")
  desk.press("h")
  expect desk.page().count("[Repealed]") == 2 and desk.shows("2 references flagged")
}

test "a page still warns of a set-aside amendment that concerns a hidden subdivision" {
  var desk = hiding_at("3", adding: [
    enacted(11, "2007-01-01", `in 3(2) replace "swim" with "dive"`),
    enacted(12, "2008-01-01", "repeal 3(2)"),
  ])
  expect desk.page().starts_with("! Set aside: No. 11,") and not desk.shows("[Repealed]")
  desk.press(down)
  expect desk.shows("Section 3(1) ") and not desk.page().contains("Set aside")
}

test "a set-aside amendment that concerns only a repealed section is counted, and can be reached" {
  var desk = hiding_at("1", adding: [enacted(11, "2010-01-01", "repeal 6")])
  expect desk.shows("1 amendment set aside") and desk.ferry_rows() == "6"
  desk.press("a\r")
  expect desk.shows("!6 [repealed] Ferries") and desk.page().starts_with("! Set aside: No. 11,")
}

test "a repealed section keeps its row from a set-aside amendment's date, but its subdivisions don't" {
  var desk =
    hiding_at("5A(2)", adding: [enacted(11, "2012-01-01", "replace 6\n No ferry shall run.")])
  desk.press("d2011-12-31\r")
  expect desk.rows().size == 29
  desk.press(right)
  expect desk.rows().size == 30 and desk.ferry_rows() == "6" and desk.shows("!6 [repealed] Ferries")
  desk.press(down)
  expect desk.is_on("6 [repealed] Ferries") and desk.page().starts_with("! Set aside: No. 11,")
}

test "a repealed section has its row and a ! if a set-aside amendment concerns just a subdivision" {
  var desk =
    hiding_at("5A(2)", adding: [enacted(11, "2007-01-01", `in 6(2) replace "air" with "sea"`)])
  expect desk.ferry_rows() == "6" and desk.shows("!6 [repealed] Ferries")
  desk.press(down)
  expect desk.page().starts_with("! Set aside: No. 11,")
  desk.press("h")
  expect desk.shows(" 6 [repealed] Ferries") and desk.shows("!  (2) [repealed]")
}

test "a warning that's on every page keeps no row, even for a late target that has been repealed" {
  late: List<Amendment> =
    each([], [enacted(12, "2012-02-01", "insert 99\n New"), enacted(13, "2012-03-01", "repeal 99")])
  var desk = hiding_at("1", adding: [enacted(11, "2012-01-01", "repeal 99")] + late)
  desk.press("d{each("2011-12-31", "2012-01-01", "2012-12-31")}\r")
  expect desk.rows().size == 29
}

test "a warning that's on every page can be read if the only row is for a provision still to come" {
  timeline = Timeline.new(statute("section 1"), [
    enacted(1, "2001-01-01", "repeal 1"),
    enacted(2, "2002-01-01", "repeal 99"),
    enacted(3, "2003-01-01", "insert 2\n New"),
  ])
  var desk = Desk.new(timeline, "2003-01-01")
  desk.press("hg2\r" + left)
  expect desk.rows() == ["not yet"] and desk.page().starts_with("! Set aside: No. 2,")
}

test "pressing h twice keeps how far the page is scrolled" {
  var desk = reading("2010-01-01", "3", (80, 14), [mayor_act()])
  desk.press("   ")
  before = desk.page()
  expect before.contains("more (PgUp)")
  desk.press("h")
  expect desk.page() != before
  desk.press("h")
  expect desk.page() == before
}

test "h keeps the selection in sight in a tree that's taller than the screen" {
  var desk = reading("2010-01-01", "11", (80, 24))
  desk.press(up.repeat(each(0..32)))
  caption = Text(ui.highlighted_text(desk.frame).trim_chars(ascii_set(" !")))
  expect not caption.is_empty()
  for _ in 0..2 {
    desk.press("h")
    expect desk.is_on(caption)
  }
}

test "a comparison keeps the rows of the repeals that it covers, and of no others" {
  var desk = hiding_at("1")
  desk.press("c")
  expect desk.ferry_rows() == "6 6(1) 6(2)" and desk.shows("- 6 [repealed] Ferries")
  desk.press(each("c", right))
  expect desk.rows().size == 29 and not desk.shows("[repealed]")
}

test "a comparison keeps the words that were repealed on the page above them" {
  var desk = hiding_at("3", adding: [mayor_act()])
  desk.press("c")
  compared = desk.page()
  expect compared.contains("(1) [Repealed] [-The town council shall appoint")
  expect compared.contains("(2) [Repealed] [-The harbormaster may direct")
  expect desk.ferry_rows() == ""
  desk.press("h")
  expect desk.page() == compared
}

test "a compared repeal is shown under its parent, though that came and went in between" {
  var desk = reading("2006-01-01", "1", adding: [
    enacted(11, "2007-01-01", "insert 12: Directions\n Obey\nrenumber 3(2) as 12(1)"),
    enacted(12, "2008-01-01", "repeal 12"),
  ])
  desk.press("hmd2010-01-01\r")
  expect desk.rows().last_items(3) == ["11", "12", "12(1)"]
}

// Returns a generated statute after some keys, back on the reading screen with nothing hidden.
fn wandered_desk(sketches: Sketches, year: Year, choices: [u8]) -> Desk {
  var desk = Desk.new(timeline_of(sketches.filled_in()), "{year}-01-01", (80, 24))
  _ = desk.choose(choices.last() else 0)
  for choice in choices.first_items(8) { desk.press(all_keys[Int(choice) % all_keys.size]) }
  for _ in 0..2 { desk.press(escape) }
  if desk.app.hides_repealed { desk.press("h") }
  desk
}

test "h keeps the day and the selection, and a second h undoes the first" (
  sketches: Sketches,
  year: Year,
  choices: List<u8>,
) {
  var desk = wandered_desk(sketches, year, choices)
  desk.press(each("", "h"))
  (date, selected) = (desk.app.edition.day, desk.app.selected)
  (rows, text) = (desk.rows(), desk.page())
  for _ in 0..2 {
    desk.press("h")
    expect desk.app.edition.day == date and desk.app.selected == selected
  }

  expect desk.rows() == rows and desk.page() == text
}

// A plain model of the rule for hiding. True if the provision at `at` should have a row.
fn should_stay(app: App, at: Size) -> Bool {
  law = app.edition.law
  law.provisions[at..law.end_of(at)].any(each => {
    is_compared = app.baseline is some(earlier)
      and earlier.law.provisions.any(was => was.id == each.id and was.is_in_force)
    is_warned = law.provisions[at].number.parent() is none
      and app.edition.flags.among([each.id]) != app.edition.flags.among([])
    each.is_in_force or each.id == app.selected or is_compared or is_warned
  })
}

test "h hides just what it should of a generated statute" (
  sketches: Sketches,
  year: Year,
  choices: List<u8>,
) {
  var desk = wandered_desk(sketches, year, choices)
  whole = page.lines_of(desk.app)
  desk.press("h")
  (app, law) = (desk.app, desk.app.edition.law)
  staying = List.filled_by(law.provisions.size, at => at).filter(at => should_stay(app, at))
  expect desk.rows().filter(row => row != "not yet")
    == staying.map(at => "{law.provisions[at].number}")

  at = app.edition.position(app.selected) else return
  shorter = page.lines_of(app)
  if not law.provisions[at].is_in_force {
    expect shorter == whole
    return
  }

  // Only a provision's label is strong in the margin.
  labeled = shorter.filter(line => line.margin.style == strong)
  expected = app.edition.page_positions(at).filter(each => staying.has(each))
  expect labeled.map(line => line.margin.text.trim())
    == expected.map(each => law.provisions[each].number.label())
}

// Returns the lines of each page that the Down key leads to. It doesn't draw them, which is slow.
fn pages_going_down(edit app: App) -> List<Line> {
  var found = List<Line>()
  loop {
    found.append(page.lines_of(app))
    tree = Tree.new(app)
    if tree.selected + 1 == tree.size() { return found }
    app.select(tree.id(app, tree.selected + 1))
  }
}

// Generated statutes seldom lose a whole section, so one more act repeals some.
test "with h on, the arrows reach a warning of every amendment that has been set aside" (
  sketches: Sketches,
  is_repealed: [Bool; 5],
) {
  var acts = sketches.filled_in()
  for index, goes in is_repealed {
    orders: List<Order> = [:repeal(Name { path: [index + 1] })]
    if goes {
      acts.push(Act { number: 20 + index, passed: 2005, effective: 2005, orders })
    }
  }

  var app = App.new(timeline_of(acts), day("2005-01-01"), day("2005-01-01"))
  app.toggle_repealed()
  top = Tree.new(app).id(app, 0)
  app.select(top)
  texts = pages_going_down(edit app).flat_map(line => line.runs.map(run => run.text))
  for turn in app.edition.set_aside {
    opening = "Set aside: No. {app.timeline.maker_of(turn).number},"
    expect texts.any(text => text.starts_with(opening))
  }
}
