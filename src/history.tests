import ./desk { reading }
import ./helpers { enacted }
import ./law { Law }
import ./orders { timeline_of }
import ./provisions { Id }
import ./sketches { Sketches }
import ./wording

// Returns the provision and its subdivisions, which are none before it's inserted.
fn family_of(law: Law, id: Id) -> List<Frozen<Provision>> {
  at = law.provisions.find_where(each => each.id == id) else return []
  law.provisions[at..law.end_of(at)]
}

fn text_of(family: [Frozen<Provision>]) -> List<Text> {
  family
    .filter(each => each.is_in_force)
    .map(each => "{each.number} {each.heading}: {wording.plain_text(each.wording)}")
}

test "a provision's history has each amendment that changed how it or its subdivisions read" (
  sketches: Sketches,
) {
  timeline = timeline_of(sketches.filled_in())
  for index, amendment in timeline.amendments {
    for provision in timeline.laws[index + 1].provisions {
      family = family_of(timeline.laws[index + 1], provision.id)
      if text_of(family) == text_of(family_of(timeline.laws[index], provision.id)) { continue }
      expect lines_of(timeline, family, amendment.effective)
        .any(each => each.runs[0].text.starts_with("{name(amendment)}: "))
    }
  }
}

test "a provision shows the amendments that have shaped it so far" {
  expect reading("2001-12-31", "4(1)")
    .page()
    .ends_with("arrival. History of 4(1) 1998-04-01 Gullhaven Harbor Act, as enacted")
  page = reading("2019-01-01", "4").page()
  expect page.contains("arrival. ↳ reworded by No. 1; reworded by No. 7; reworded by No. 8 (2)")
  expect page.contains(
    "2002-01-01 No. 1, Harbor Dues Act 2001: reworded 4(1), inserted 4(2)(aa). Passed 2001-09-12."
  )
  expect page.contains("No. 7, Harbor Finance Act 2018: reworded 4(1). Passed")
  expect reading("2013-01-01", "7")
    .page()
    .contains("2012: renumbered 8 as 7, reworded 7(2). Passed")
}

test "an amendment that moves a subdivision out has shaped the provision that it left" {
  page =
    reading("2016-01-01", "3", adding: [enacted(11, "2016-01-01", "renumber 3(2) as 1(2)")]).page()
  expect page.starts_with("3 The harbormaster ↳ 3(2) moved out by No. 11 (1) The town council")
  expect page.ends_with("No. 11, Act 11: renumbered 3(2) as 1(2). Passed 2016-01-01.")
}

test "each move within a section is listed once" {
  moves = "renumber 4(2)(a) as 4(4)\nrenumber 4(2)(b) as 4(5)\nrenumber 4(1) as 4(6) after 4(5)"
  desk = reading("2016-01-01", "4", (100, 70), [enacted(11, "2016-01-01", moves)])
  expect desk.page().contains(
    "Act 11: renumbered 4(2)(a) as 4(4), renumbered 4(2)(b) as 4(5), renumbered 4(1) as 4(6). Passed"
  )
  expect desk.page().count("moved out") == 2
}

test "the history points out an amendment that hadn't been passed yet" {
  expect reading("2024-03-18", "4(2)(b)").page().ends_with("Not passed until 2024-03-19.")
  expect reading("2024-03-19", "4(2)(b)").page().ends_with("Passed 2024-03-19.")
}
