// What the screen marks while changes are shown.
import ./desk { Desk, Year, generated_desk, heading_and_wording, left, reading, right }
import ./helpers { amendment, statute }
import ./restating { as_enacted, dues_act, restatement, saying, with_licenses }
import ./sketches { Sketches }
import ./timeline { Timeline }

test "c marks what changed since the version before" {
  var desk = reading("2003-06-30", "4")
  desk.press("c")
  expect desk.shows("changes since 2001-12-31")
  expect desk.page().contains("dues of [-4-]\{+6+} crowns")
    and desk.page().contains("(aa) \{+a fishing boat")
  expect desk.shows("~   (1) The owner") and desk.shows("+     (aa) a fishing")
  desk.press(right)
  expect desk.page().contains("dues of 6 crowns") and desk.shows("~ 5 Speed and wash")
  desk.press("n")
  expect desk.page()
    .starts_with("5 [-Speed-]\{+Speed and wash+} No vessel shall exceed [-eight-]\{+six+}")
  desk.press("c")
  expect desk.page().starts_with("5 Speed and wash No vessel shall exceed six")
    and not desk.shows("changes since")
}

test "a repeal shows the words that went, and a renumbering shows the old number" {
  var desk = reading("2009-10-01", "1")
  desk.press("p")
  expect desk.page()
    .contains("(2) [Repealed] [-A licensed ferry shall carry the mail free of charge.-]")
  desk.press(right + "n")
  expect desk.page().contains("# This was section 7.")
  expect desk.shows("# 6 Pilots") and desk.shows("  6 [repealed] Ferries")
  desk.press(right + "n")
  expect desk.shows("The text hasn't changed since 2015-08-31.")
}

test "m marks a day to compare later ones with" {
  var desk = reading("2000-05-05", "4(1)")
  desk.press("m" + right.repeat(7))
  expect desk.shows("changes since 2000-05-05") and desk.page().contains("[-4-]\{+7+} crowns")

  desk = reading("2019-01-01", "4(1)")
  desk.press("m" + left)
  expect desk.shows("changes since 2015-08-31")
  desk.press(right + "m" + right)
  expect desk.shows("changes since 2022-01-31")
}

test "a subdivision that moves away is noted where it was" {
  act = statute("section 1\nsection 1(a)\n Pay\nsection 2")
  moved = amendment(1, "2001-01-01", "2001-01-01", "renumber 1(a) as 2(a)")
  var desk = Desk.new(Timeline.new(act, [moved]), "2001-01-01")
  desk.press("c")
  expect desk.page().starts_with("1 # Section 1(a) has moved to 2(a).")
}

test "references can be followed while changes are shown" {
  var desk = reading("2006-01-01", "10(1)")
  desk.press("c\t\t")
  expect desk.page().contains("section 5\{+, section 5A(1)+} or")
  desk.press("\r")
  expect desk.shows("Section 5A(1) ")
}

// Returns a comparison's text without the changes of one kind, and without the marks on the rest.
fn read_back(page: Str, opening: Str, closing: Str) -> Text {
  var text = ""
  for piece in page.replace("[!]", "").split_text(opening) {
    (before, after) = piece.cut_text(closing)
    text.add(after else before)
  }

  for mark in ["[-", "-]", "\{+", "+}", "[Repealed]"] { text = text.replace(mark, "") }
  text.words().list().join(" ")
}

test "both days' words can be read back from the screen" (
  sketches: Sketches,
  years: (Year, Year),
  choice: u8,
) {
  (earlier, later) = (min(years.0, years.1), max(years.0, years.1) + 1)
  var desk = generated_desk(sketches, earlier)
  before = copy desk.app.edition.law
  desk.press("{each("", "h")}md{later}-01-01\r")
  provision = desk.choose(choice)
  if provision.is_in_force {
    expect read_back(desk.page(), "[-", "-]").contains(heading_and_wording(provision))
  }

  for was in before.provisions.filter(each => each.id == provision.id and each.is_in_force) {
    expect read_back(desk.page(), "\{+", "+}").contains(heading_and_wording(was))
  }
}

// Returns the page for a provision in 2010, compared with the day before No. 5 restated section 2.
fn restated_page(subdivisions: Str, number: Str) -> Text {
  var desk = Desk.new(dues_act([restatement(subdivisions)]), "2010-01-01")
  desk.press("c")
  desk.press("g{number}\r")
  desk.page()
}

test "a restatement's comparison marks just the words that changed" {
  expect restated_page(as_enacted().replace("ten", "twelve"), "2")
    == "2 Dues ↳ restated by No. 5 "
      + "(1) A vessel pays [-ten-]\{+twelve+} crowns under 3. ↳ reworded by No. 5 "
      + "(2) Nothing is due for: (a) lifeboats; or (b) ferries. "
      + "History of 2 2000-01-01 Quay Act, as enacted "
      + "2010-01-01 No. 5, Act 5: restated 2, reworded 2(1). Passed 2010-01-01."
  expect restated_page(saying(with_licenses(), "2(2)(c)", "2(2)(b)"), "2(2)(c)")
    .contains("(c) \{+licensed +}ferries. # This was section 2(2)(b).")
}
