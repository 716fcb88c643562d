// Flagged references on the screen, and the keys that follow a reference and come back.
import ./desk { Desk, amended_by, backspace, down, left, reading, right, shift_tab }
import ./helpers { amendment, enacted, statute }
import ./restating { dues_act, restatement, with_half_fares, with_yachts }
import ./timeline { Timeline }

test "Enter follows a reference, and Backspace comes back, one step at a time" {
  var desk = reading("2000-01-01", "7")
  desk.press("\r")
  expect desk.shows("Section 4(3)")
  desk.press("\r")
  expect desk.page().starts_with("9 Detention of vessels")
  desk.press(right + backspace)
  expect desk.shows("Section 4(3)") and desk.shows("Back on 2000-01-01.")
  desk.press(backspace)
  expect desk.page().starts_with("7 Pilots")
  desk.press(backspace)
  expect desk.shows("There's nowhere to go back to.")
}

test "Tab and Shift-Tab choose among a page's references" {
  (keys, title) =
    each(("\t", "5"), ("\r", "5"), ("\t\t", "7"), (shift_tab, "3(2)"), ("\t\t\t\t", "5"))
  var desk = reading("2000-01-01", "10")
  desk.press(keys + "\r")
  expect desk.shows("Section {title} ")
}

test "the chosen reference is scrolled into sight" {
  var desk = reading("2000-01-01", "4", (80, 14))
  desk.press(shift_tab)
  expect desk.page().contains("under section 9")
}

test "a dangling reference is flagged, and can't be followed" {
  var desk = reading("2010-01-01", "4(2)(c)")
  expect desk.page().contains(
    "section 6[!]. ! Section 6 leads nowhere. This was written for “Ferries”, which No. 4 repealed from 2009-10-01."
  )
  expect desk.shows("!    (c) a ferry") and desk.shows("1 reference flagged")
  desk.press("\r")
  expect desk.shows("Section 4(2)(c)") and desk.shows("There's no section 6 on this day.")
  desk.press("o")
  expect desk.page().starts_with("6 Ferries [Repealed]")
}

test "a reference that renumbering has redirected is flagged, and both ends can be reached" {
  var desk = reading("2013-01-01", "4(3)")
  expect desk.page().contains(
    "! Section 9 is now a different provision, “Penalties”. This was written for “Detention of vessels”, which is now section 8."
  )
  desk.press("\r")
  expect desk.page().starts_with("9 Penalties")
    and desk.shows("it isn't the provision that was meant")
  desk.press(backspace + "o")
  expect desk.page().starts_with("8 Detention of vessels")
}

test "a stale reference that an amendment only quotes stays flagged" {
  fines_act = enacted(
    11,
    "2016-06-01",
    """
      in 9(1) replace "section [7] is liable" with "section [7] is guilty and liable"
      """,
  )
  var desk = reading("2016-05-31", "9(1)", adding: [fines_act])
  expect desk.shows("3 references flagged")
  desk.press(right)
  expect desk.shows("1 June 2016") and desk.shows("3 references flagged")
  expect desk.page().contains("section 7[!] is guilty and liable")
  expect desk.page().contains("This was written for “Pilots”, which is now section 6.")
  desk.press(shift_tab + "o")
  expect desk.shows("Section 6 ") and desk.page().contains("6 Pilots A vessel")
}

test "correcting a stale reference clears its flag, and so does replacing its provision" {
  instruction = each(
    `in 9(1) replace "[7]" with "[6]"`,
    "replace 9(1)\n A master who breaks section [7] is liable to a fine.",
  )
  var desk = reading("2016-06-01", "9(1)", adding: [enacted(11, "2016-06-01", instruction)])
  expect desk.shows("2 references flagged") and not desk.page().contains("[!]")
  desk.press("r")
  expect desk.shows("Section 4(2)(c): ") and desk.shows("Section 4(3): ")
}

test "an ambiguous reference isn't followed" {
  var desk = amended_by("insert 2: Buoys\n Float")
  desk.press("\r")
  expect desk.page().contains("! Section 2 could be any of 2 provisions.")
  expect desk.shows("More than one provision is numbered 2.")
}

test "a reference dangles until its number is used, and is in doubt if that's by renumbering" {
  act = statute("section 1\n See [3] and [4].\nsection 2\n The lamps shall be lit at every dusk.")
  later = amendment(1, "2001-01-01", "2001-01-01", "insert 3: Tugs\n Tow\nrenumber 2 as 4")
  var desk = Desk.new(Timeline.new(act, [later]), "2000-01-01")
  expect desk.page().contains("! Section 3 leads nowhere. ! Section 4 leads nowhere. History")
  desk.press(right)
  expect desk.page()
    .contains("See 3 and 4[!]. ! Section 4 is “The lamps shall be lit at…”, which may not")
  desk.press(shift_tab + "o")
  expect desk.shows("There's no telling which provision")
}

test "r gathers the references that go wrong on the day" {
  var desk = reading("2009-09-30", "1")
  desk.press("r\r")
  expect desk.page().starts_with("None.")
  desk.press(right)
  expect desk.page().starts_with(
    "Section 4(2)(c): a ferry that is licensed under section 6. ! Section 6 leads nowhere."
  )
  desk.press(right)
  expect desk.page().count("! Section") == 3
  desk.press(down.repeat(2) + "\r")
  expect desk.shows("Section 9(1) ") and desk.app.cited?.index == 2
  desk.press(backspace)
  expect desk.app.screen is :references and desk.app.row == 2
  desk.press(left + "\r")
  expect desk.shows("Section 4(2)(c) ")
}

test "o follows a reference to the subdivision that a restatement renumbered" {
  (subdivisions, number) = each((with_yachts(), "2(2)(c)"), (with_half_fares(), "2(3)"))
  var desk = Desk.new(dues_act([restatement(subdivisions)]), "2020-01-01")
  expect desk.page().contains("See 2(1), 2(2)(a) and 2(2)(b)[!].")
  desk.press(shift_tab + "o")
  expect desk.shows("Section {number}") and desk.page().contains("History of {number} ")
}
