import ./helpers { amendment, statute }
import ./provisions { Id }

// Applies each group of instructions a year after the last, to a statute whose section 1 has
// `wording`, and describes the references that are left.
fn verdicts(wording: Str, groups: [Str]) -> Text {
  sections = "section 1\n {wording}\nsection 2: Dues\nsection 2(a): Rate\nsection 3: Lights"
  amendments = List.filled_by(groups.size, i => {
    amendment(i + 1, "{2001 + i}-01-01", "{2001 + i}-01-01", groups[i])
  })

  timeline = Timeline.new(statute(sections), amendments)
  if timeline.set_asides.any(each => each is not none) { panic("an amendment was set aside") }
  law = timeline.laws[groups.size]
  at_step(timeline, groups.size)
    .map(reference => match reference.verdict() {
      :sound(id) => heading(law, id)
      :dangling => "dangling"
      :ambiguous => "ambiguous"
      :shifted(now, meant) => "{heading(law, now)} instead of {heading(law, meant)}"
      :doubtful(now) => "maybe {heading(law, now)}"
    })
    .join(", ")
}

fn heading(law: Law, id: Id) -> Text {
  (law.provisions.first_where(each => each.id == id) else panic("an unknown id")).heading
}

test "a reference dangles once its provision is repealed or renumbered" {
  expect verdicts("[2] [2(a)] [3] [9]", []) == "Dues, Rate, Lights, dangling"
  expect verdicts("[2] [2(a)] [3]", [each("repeal 2", "renumber 2 as 5")])
    == "dangling, dangling, Lights"
}

test "a reference is flagged when its number passes to another provision" {
  expect verdicts("[2] [3]", ["repeal 2\nrenumber 3 as 2"]) == "Lights instead of Dues, dangling"
  expect verdicts("[2]", ["repeal 2", "insert 2: Tolls\n New"]) == "Tolls instead of Dues"
  expect verdicts("[2(a)]", ["insert 3(a): Oil\n New", "renumber 2 as 3, 3 as 2"])
    == "Oil instead of Rate"
}

test "a reference is sound again if its number comes back, or the citation is corrected" {
  swap = "renumber 2 as 3, 3 as 2"
  expect verdicts("[2]", [swap, swap]) == "Dues"
  expect verdicts("[2]", [swap, `in 1 replace "[2]" with "[3]"`]) == "Dues"
}

test "changing the words around a stale citation doesn't hide it" {
  expect verdicts("see [2]", ["renumber 2 as 3, 3 as 2", `in 1 replace "see" with "[2] and"`])
    == "Lights, Lights instead of Dues"
}

const swapping = "renumber 2 as 3, 3 as 2"
const shifting = "renumber 2 as 3, 3 as 4"

fn rewording(before: Str, after: Str) -> Text { "in 1 replace \"{before}\" with \"{after}\"" }

test "quoting a citation doesn't keep a renumbering from flagging it" {
  expect verdicts("See [2] and [3].", ["{rewording("See [2]", "Read [2]")}\n{swapping}"])
    == "Lights instead of Dues, Dues instead of Lights"
}

test "a correction may use a number that the old words cite too" {
  correcting = rewording("[2] and [3]", "[3] and [4]")
  expect verdicts("See [2] and [3].", [
    each("{shifting}\n{correcting}", "{correcting}\n{shifting}"),
  ]) == "Dues, Lights"
  expect verdicts("[2] [3]", [swapping, rewording("[2] [3]", "[3] [2]")]) == "Dues, Lights"
  expect verdicts("[2] [3]", ["repeal 2\nrenumber 3 as 2", rewording("[2] [3]", "[2]")]) == "Lights"
}

test "a citation that's left as it was doesn't pass for a correction of the one beside it" {
  (before, after, expected) = each(
    ("[2] [3]", "see [2] [3]", "dangling, Dues instead of Lights"),
    ("[2] [3]", "[9] [2] [3]", "dangling, dangling, Dues instead of Lights"),
    ("[2] [3] [9]", "[2] [3]", "dangling, Dues instead of Lights"),
    ("[2] [3]", "[3] [3]", "Dues, Dues instead of Lights"),
  )
  expect verdicts(before, [shifting, rewording(before, after)]) == expected
  expect verdicts("[2] [3]", ["{rewording("[2] [3]", "see [2] [3]")}\n{swapping}"])
    == "Lights instead of Dues, Dues instead of Lights"
}

test "a run of citations can all be corrected, in either direction" {
  earlier: List<Text> = ["insert 4: Tugs\n New", "renumber 2 as 3, 3 as 4, 4 as 5"]
  expect verdicts("[2] [3] [4]", earlier + [rewording("[2] [3] [4]", "[3] [4] [5]")])
    == "Dues, Lights, Tugs"
  expect verdicts("[4] [3] [2]", earlier + [rewording("[4] [3] [2]", "[5] [4] [3]")])
    == "Tugs, Lights, Dues"
}

test "repeats of a number pair off in order, and a spare one is tied afresh" {
  earlier = [swapping, rewording("or", "or [2]")]
  expect verdicts("[2] or", earlier + [rewording("[2] or [2]", "[2], [2], [2]")])
    == "Lights instead of Dues, Lights, Lights"
  expect verdicts("[2] or", earlier + [rewording("[2] or [2]", "[2]")]) == "Lights instead of Dues"
}

test "a quoted citation keeps a correction, a doubt, or its wait for an insertion" {
  quoting = rewording("[3]", "see [3]")
  expect verdicts("[2]", [swapping, rewording("[2]", "[3]"), swapping, quoting])
    == "Lights instead of Dues"
  expect verdicts("x", ["repeal 3", "replace 1\n [3]", "insert 3: Tugs\n New", quoting])
    == "maybe Tugs"
  expect verdicts("[2(b)]", [swapping, rewording("[2(b)]", "see [2(b)]"), "insert 2(b): Oil\n New"])
    == "maybe Oil"
}

test "a citation in an amendment uses the numbers as that amendment leaves them" {
  expect verdicts("x", ["replace 1\n [2]\nrenumber 2 as 3, 3 as 2"]) == "Lights"
}

test "replacing a provision keeps references to it, but not to its subdivisions" {
  expect verdicts("[2] [2(a)]", ["replace 2\nsection 2(a): Tolls\n New"])
    == "Dues, Tolls instead of Rate"
}

test "a shared number is ambiguous" {
  twin = "insert 2: Tolls\n New"
  expect verdicts("[2]", [twin]) == "ambiguous"
  expect verdicts("[2]", [twin, `renumber 2 "Tolls" as 4`]) == "Dues"
  expect verdicts("x", [twin, "replace 1\n [2]", `renumber 2 "Tolls" as 4`]) == "maybe Dues"
}

test "a reference can look ahead to an insertion, but not to a renumbering or a reuse" {
  expect verdicts("[4]", ["insert 4: Tugs\n New"]) == "Tugs"
  expect verdicts("[4]", ["insert 4: Tugs\n New", "renumber 4 as 5, 3 as 4"])
    == "Lights instead of Tugs"
  expect verdicts("[4]", ["renumber 3 as 4"]) == "maybe Lights"
  expect verdicts("x", ["repeal 3", "replace 1\n [3]", "insert 3: Tugs\n New"]) == "maybe Tugs"
  expect verdicts("[2(b)]", ["insert 2(b): Oil\n New"]) == "Oil"
  expect verdicts("[2(b)]", ["renumber 2 as 3, 3 as 2", "insert 2(b): Oil\n New"]) == "maybe Oil"
}

test "a reference can't look ahead to a renumbering that displaces an insertion in the same amendment" {
  place = each("before 3", "after 3")
  rest = each("renumber 4 as 3, 3 as 4", "repeal 4\nrenumber 3 as 4")
  expect verdicts("[4]", ["insert 4 {place}: Tugs\n New\n{rest}"]) == "maybe Lights"
}

test "a repealed provision's references are gone" { expect verdicts("[9]", ["repeal 1"]) == "" }
