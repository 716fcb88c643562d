import ./helpers { amendment, statute }

// Applies each group of instructions a year after the last, to a statute whose section 1 has
// `wording`, and describes the references that are left.
fn verdicts(wording: Str, groups: [Str]) -> Text {
  sections = "section 1\n {wording}\nsection 2: Dues\nsection 2(a): Rate\nsection 3: Lights"
  amendments = List.filled_by(groups.size, i => {
    amendment(i + 1, "{2001 + i}-01-01", "{2001 + i}-01-01", groups[i])
  })

  history = Timeline.new(statute(sections), amendments)
  if history.set_asides.any(each => each is not none) { panic("an amendment was set aside") }
  law = history.laws[groups.size]
  at_step(history, groups.size)
    .map(reference => match reference.verdict() {
      :sound(id) => heading(law, id)
      :dangling => "dangling"
      :ambiguous => "ambiguous"
      :shifted(now, meant) => "{heading(law, now)} instead of {heading(law, meant)}"
      :doubtful(now) => "maybe {heading(law, now)}"
    })
    .join(", ")
}

fn heading(law: Law, id: Id) -> Text {
  (law.provisions.first_where(each => each.id == id) else panic("an unknown id")).heading
}

test "a reference dangles once its provision is repealed or renumbered" {
  expect verdicts("[2] [2(a)] [3] [9]", []) == "Dues, Rate, Lights, dangling"
  expect verdicts("[2] [2(a)] [3]", [each("repeal 2", "renumber 2 as 5")])
    == "dangling, dangling, Lights"
}

test "a reference is flagged when its number passes to another provision" {
  expect verdicts("[2] [3]", ["repeal 2\nrenumber 3 as 2"]) == "Lights instead of Dues, dangling"
  expect verdicts("[2]", ["repeal 2", "insert 2: Tolls\n New"]) == "Tolls instead of Dues"
  expect verdicts("[2(a)]", ["insert 3(a): Oil\n New", "renumber 2 as 3, 3 as 2"])
    == "Oil instead of Rate"
}

test "it's sound again if the number comes back, or the citation is corrected" {
  swap = "renumber 2 as 3, 3 as 2"
  expect verdicts("[2]", [swap, swap]) == "Dues"
  expect verdicts("[2]", [swap, `in 1 replace "[2]" with "[3]"`]) == "Dues"
}

test "changing the words around a stale citation doesn't hide it" {
  expect verdicts("see [2]", ["renumber 2 as 3, 3 as 2", `in 1 replace "see" with "[2] and"`])
    == "Lights, Lights instead of Dues"
}

test "a citation in an amendment uses the numbers as that amendment leaves them" {
  expect verdicts("x", ["replace 1\n [2]\nrenumber 2 as 3, 3 as 2"]) == "Lights"
}

test "replacing a provision keeps references to it, but not to its subdivisions" {
  expect verdicts("[2] [2(a)]", ["replace 2\nsection 2(a): Tolls\n New"])
    == "Dues, Tolls instead of Rate"
}

test "a shared number is ambiguous" {
  twin = "insert 2: Tolls\n New"
  expect verdicts("[2]", [twin]) == "ambiguous"
  expect verdicts("[2]", [twin, `renumber 2 "Tolls" as 4`]) == "Dues"
  expect verdicts("x", [twin, "replace 1\n [2]", `renumber 2 "Tolls" as 4`]) == "maybe Dues"
}

test "a reference can look ahead to an insertion, but not to a renumbering or a reuse" {
  expect verdicts("[4]", ["insert 4: Tugs\n New"]) == "Tugs"
  expect verdicts("[4]", ["insert 4: Tugs\n New", "renumber 4 as 5, 3 as 4"])
    == "Lights instead of Tugs"
  expect verdicts("[4]", ["renumber 3 as 4"]) == "maybe Lights"
  expect verdicts("x", ["repeal 3", "replace 1\n [3]", "insert 3: Tugs\n New"]) == "maybe Tugs"
  expect verdicts("[2(b)]", ["insert 2(b): Oil\n New"]) == "Oil"
  expect verdicts("[2(b)]", ["renumber 2 as 3, 3 as 2", "insert 2(b): Oil\n New"]) == "maybe Oil"
}

test "a repealed provision's references are gone" { expect verdicts("[9]", ["repeal 1"]) == "" }
