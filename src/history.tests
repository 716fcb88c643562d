import ./law { Law }
import ./orders { timeline_of }
import ./provisions { Id }
import ./sketches { Sketches }
import ./wording

// Returns the provision and its subdivisions, which are none before it's inserted.
fn family_of(law: Law, id: Id) -> List<Frozen<Provision>> {
  at = law.provisions.find_where(each => each.id == id) else return []
  law.provisions[at..law.end_of(at)]
}

fn text_of(family: [Frozen<Provision>]) -> List<Text> {
  family
    .filter(each => each.is_in_force)
    .map(each => "{each.number} {each.heading}: {wording.plain_text(each.wording)}")
}

test "a provision's history has each amendment that changed how it or its subdivisions read" (
  sketches: Sketches,
) {
  timeline = timeline_of(sketches.filled_in())
  for index, amendment in timeline.amendments {
    for provision in timeline.laws[index + 1].provisions {
      family = family_of(timeline.laws[index + 1], provision.id)
      if text_of(family) == text_of(family_of(timeline.laws[index], provision.id)) { continue }
      expect lines_of(timeline, family, amendment.effective)
        .any(each => each.runs[0].text.starts_with("{name(amendment)}: "))
    }
  }
}
