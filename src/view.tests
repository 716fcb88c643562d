// Stepping between days, scrolling, the dialogs and the list of amendments.
import ./desk { Desk, all_keys, backspace, down, escape, left, page_up, reading, right, up }
import ./helpers { day, enacted, harbor_act, statute }
import ./orders { timeline_of }
import ./sketches { Sketches }
import ./timeline { Timeline }

test "the tree is beside the wording of the day" {
  desk = reading("2003-06-30", "4(1)")
  expect desk.shows("on Monday 30 June 2003") and desk.shows("from 2002-01-01 to 2004-06-30")
  expect desk.shows("11 Appeals") and desk.shows("Section 4(1)")
  expect desk.page().starts_with("4 Harbor dues (1) The owner of a vessel")
  expect desk.page().contains("dues of 6 crowns for each ton")
}

const readme: Str = embed "../README.md"

test "README.md's example shows the page that it says" {
  var desk = Desk.new(harbor_act(), "2003-06-30", (80, 24))
  desk.press("g4(1)\r")
  rows = desk.frame.text()
    .lines()
    .filter_map(line => Text((try line.cut_text("││ ").1).trim_suffix("│").trim_end()))
  expect readme.contains("```\n{rows.join("\n").trim_end()}\n```")
  desk.press("c")
  expect desk.page().contains("dues of [-4-]\{+6+} crowns")
}

test "Left and Right step between effective dates, and stop at the ends" {
  var desk = reading("2003-06-30", "4(1)")
  desk.press(left)
  expect desk.shows("1 January 2002") and desk.page().contains("6 crowns")
  desk.press(left)
  expect desk.shows("1 April 1998") and desk.page().contains("4 crowns")
  desk.press(left)
  expect desk.shows("1 April 1998") and desk.shows("Nothing took effect before this day.")
  desk.press(right.repeat(10))
  expect desk.shows("from 2023-11-01 onward") and desk.shows("Nothing takes effect after this day.")
}

test "the strip of dates has thirteen dots, around the version in force" {
  amendments = List.filled_by(19, i => enacted(i + 1, "{2001 + i}-01-01", "retitle 1: Dues {i}"))
  (date, strip, version) = each(
    ("2000-06-30", "●─○─○─○─○─○─○─○─○─○─○─○─○…", "1 of 20, from 2000-01-01 to 2000-12-31"),
    ("2010-06-30", "…○─○─○─○─○─○─●─○─○─○─○─○─○…", "11 of 20, from 2010-01-01 to 2010-12-31"),
    ("2020-06-30", "…○─○─○─○─○─○─○─○─○─○─○─○─●", "20 of 20, from 2019-01-01 onward"),
  )
  desk = Desk.new(Timeline.new(statute("section 1"), amendments), date)
  expect desk.frame.text().lines()[1].words().list().join(" ") == "{strip} version {version}"
}

test "the selection follows a provision through its renumbering and its repeal" {
  var desk = reading("2010-01-01", "7")
  desk.press(right)
  expect desk.page().starts_with("6 Pilots")

  desk = reading("2006-01-01", "6")
  desk.press(right)
  expect desk.page().starts_with("6 Ferries [Repealed]") and not desk.shows("mail")
}

test "a provision shows no wording before it's inserted" {
  var desk = reading("2006-01-01", "5A")
  desk.press(left)
  expect desk.page().starts_with("Section 5A didn't exist on this day. No. 2,")
    and desk.shows("5A [not yet]")
  desk.press(right)
  expect desk.page().starts_with("5A Oil and refuse")
  desk.press(left + down)
  expect desk.page().starts_with("6 Ferries") and not desk.shows("5A")
}

test "there's no law before the statute takes effect" {
  desk = Desk.new(harbor_act(), "1998-03-31")
  expect desk.page() == "The Gullhaven Harbor Act didn't take effect until 1998-04-01."
  expect not desk.shows("Appeals")
}

test "a long page scrolls, and says so" {
  var desk = reading("1999-01-01", "4", (80, 14))
  expect desk.shows("more (Space)") and not desk.page().contains("Unpaid dues")
  desk.press("  ")
  expect desk.shows("more (PgUp)") and desk.page().contains("Unpaid dues")
  desk.press(page_up.repeat(2))
  expect desk.page().starts_with("4 Harbor dues")
  desk.press(" " + up + down)
  expect desk.page().starts_with("4 Harbor dues")
}

test "a lists the amendments, and Enter goes to one" {
  var desk = reading("2016-01-01", "1")
  desk.press("a")
  expect desk.page()
    .contains("passed 2004-03-02 2006-01-01 No. 2, Clean Water Act 2003, passed 2003-05-20")
  expect desk.page().contains("2015-04-14 ! Set aside, because there was no section 6(2) in force.")
  expect desk.page().ends_with("passed 2024-03-19 (not yet in effect)")
  desk.press(down + "\r")
  expect desk.shows("1 January 2019") and desk.shows("Section 4(1) ")
  desk.press(backspace + "a")
  expect desk.shows("1 January 2016") and desk.shows("Section 1 ")
}

test "Enter on a set-aside amendment goes to its warning, and Backspace returns to the list" {
  var desk = Desk.new(harbor_act(), "2027-01-07")
  desk.press("a")
  desk.press(up.repeat(4) + "\r")
  expect desk.app.edition.day == day("2015-09-01") and desk.shows("Section 6 ")
  expect desk.page().starts_with("! Set aside: No. 6,")
  expect desk.page().contains("6 Ferries [Repealed]")
  desk.press(backspace)
  expect desk.shows("Amendments, in the order they apply") and desk.shows("Back on 2027-01-07.")
}

test "a statute needn't have any amendments" {
  var desk = Desk.new(Timeline.new(statute("section 1"), []), "2001-01-01")
  desk.press("a\r")
  expect desk.page() == "There are none."
}

test "d goes to any day, and t to today" {
  var desk = reading("2000-01-01", "4(1)")
  desk.press("d 2018-12-31\r")
  expect desk.shows("on Monday 31 December 2018") and desk.page().contains("6 crowns")
  desk.press("t")
  expect desk.shows("6 January 2027") and desk.page().contains("7 crowns")
  desk.press("cd{each("0000-01-01", "0001-01-01", "9999-12-31")}\rn")
  expect desk.app.dialog is none and desk.shows("changes since")
}

test "a day that doesn't exist is refused" {
  var desk = reading("2000-01-01", "1")
  desk.press("d{each("2001-02-29", "30/06/2010", "quit", "")}\r")
  expect desk.shows("Type a real date") and not desk.session.has_quit()
  desk.press(escape)
  expect desk.app.dialog is none and desk.shows("1 January 2000")
}

test "g goes to a section by that day's number" {
  var desk = reading("2013-01-01", "1")
  desk.press("g6\r")
  expect desk.page().starts_with("6 Pilots")
  desk.press("g6(1)\r")
  expect desk.page().starts_with("6 Ferries [Repealed]")
  desk.press("g11\r")
  expect desk.shows("There's no section 11 on this day.")
  desk.press("x(\r")
  expect desk.shows("Type a number")
}

test "the list of keys fits a small terminal" {
  var desk = reading("2000-01-01", "1", (80, 24))
  desk.press("?")
  expect desk.shows("the effective date before or after") and desk.shows("amended, renumbered")
  desk.press("q")
  expect desk.app.dialog is none and not desk.session.has_quit()
}

test "no keys break the screen, whatever its size" (choices: List<u8>, columns: u8, rows: u8) {
  var desk = Desk.new(harbor_act(), "2010-01-01", (Int(columns), Int(rows % 50)))
  for choice in choices.first_items(40) {
    desk.press(all_keys[Int(choice) % all_keys.size])
    if desk.app.cited is some(reference) {
      expect desk.app.edition.references_from(reference.from).has(reference)
    }

    expect desk.app.baseline is none
      or desk.app.baseline?.day is some(base) and base < desk.app.edition.day
  }
}

test "no keys break the screen on a generated statute" (sketches: Sketches, choices: List<u8>) {
  var desk = Desk.new(timeline_of(sketches.filled_in()), "2003-01-01", (80, 24))
  for choice in choices.first_items(20) {
    desk.press(all_keys[Int(choice) % all_keys.size])
    expect not desk.session.has_quit()
  }
}
