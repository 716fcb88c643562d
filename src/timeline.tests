import ./helpers { amendment, day, outline, statute }

const sections = "section 1\n Pay one\nsection 1(a)\n now\nsection 2\n Shine\nsection 3\n Moor"

fn timeline_of(amendments: List<Amendment>) -> Timeline {
  Timeline.new(statute(sections), amendments)
}

fn Timeline.first_section_on(self, date: Str) -> Text {
  outline(@laws[@step_on(day(date))]).cut_text(" |").0
}

fn change(number: Int, passed: Str, effective: Str, from: Str, to: Str) -> Amendment {
  amendment(number, passed, effective, "in 1 replace \"{from}\" with \"{to}\"")
}

test "amendments apply as they take effect, and not as they were passed" {
  timeline = timeline_of([
    change(1, "2001-01-01", "2005-01-01", "two", "three"),
    change(2, "2002-01-01", "2003-01-01", "one", "two"),
  ])
  expect timeline.first_section_on("2002-12-31") == "1 Pay one"
  expect timeline.first_section_on("2003-01-01") == "1 Pay two"
  expect timeline.first_section_on("2004-12-31") == "1 Pay two"
  expect timeline.first_section_on(each("2005-01-01", "9999-12-31")) == "1 Pay three"
}

test "amendments that share a day go by the day passed, and then by number" {
  timeline = timeline_of([
    change(10, "2002-01-01", "2005-01-01", "three", "four"),
    change(9, "2002-01-01", "2005-01-01", "two", "three"),
    change(11, "2001-01-01", "2005-01-01", "one", "two"),
  ])
  expect timeline.first_section_on("2005-01-01") == "1 Pay four"
  expect timeline.effective_dates() == [day("2000-01-01"), day("2005-01-01")]
}

test "an amendment can take effect before it was passed, or before the statute does" {
  timeline = timeline_of([change(1, "2009-01-01", "1999-01-01", "one", "two")])
  expect timeline.first_section_on("2000-01-01") == "1 Pay two"
  expect timeline.effective_dates() == [day("2000-01-01")]
}

test "one bad instruction sets the whole amendment aside, and later amendments still apply" {
  timeline = timeline_of([
    amendment(1, "2001-01-01", "2001-01-01", "repeal 2\nrepeal 9"),
    amendment(2, "2002-01-01", "2002-01-01", "repeal 3"),
  ])
  expect timeline.set_asides[0]?.problem is some(:missing(_)) and timeline.set_asides[1] is none
  expect outline(timeline.laws[2]) == "1 Pay one | 1(a) now | 2 Shine"
}

test "an amendment that's set aside concerns whatever it might have been meant for" {
  (instructions, expected) = each(
    ("repeal 1\nrepeal 9", "1 1(a)"),
    ("repeal 1(z)", "1"),
    ("repeal 3(z)", "4"),
    ("repeal 2", "2"),  // Repealed.
    ("repeal 3", "4"),  // Renumbered.
    ("insert 1A after 1\n New\nrepeal 9", "1"),
    ("repeal 9", ""),
  )
  timeline = timeline_of([
    amendment(1, "2001-01-01", "2001-01-01", "repeal 2\nrenumber 3 as 4"),
    amendment(2, "2002-01-01", "2002-01-01", instructions),
  ])
  set_aside = timeline.set_asides[1] else panic("it should be set aside")
  flagged = timeline.laws[2].provisions.filter(provision => set_aside.concerns.has(provision.id))
  expect flagged.map(provision => "{provision.number}").join(" ") == expected
}
