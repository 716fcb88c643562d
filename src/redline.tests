import ./wording { plain_text }

fn marked(before: Str, after: Str) -> Text {
  compare(wording.parse(before), wording.parse(after))
    .map(hunk => {
      removed = if hunk.removed.is_empty() { "" } else { "<{plain_text(hunk.removed)}>" }
      added = if hunk.added.is_empty() { "" } else { "({plain_text(hunk.added)})" }
      removed + added + plain_text(hunk.kept)
    })
    .join("")
}

test "only the words that differ are marked" {
  expect marked("pay 4 crowns", "pay 6 crowns") == "pay <4>(6) crowns"
  expect marked("pay now", "pay now") == "pay now"
  expect marked("", "pay") == "(pay)" and marked("pay", "") == "<pay>"
  expect marked("see [8(1)].", "see [7(1)].") == "see <8(1)>(7(1))."
}

test "a space beside an insertion isn't marked" {
  expect marked("5 or 200", "5, section 6 or 500") == "5(, section 6) or <200>(500)"
}

test "a rewritten phrase is one change" {
  expect marked("a big red boat", "a small blue boat") == "a <big red>(small blue) boat"
}

test "a change in the shape of an apostrophe is marked" {
  expect marked("the master’s log", "the master's log") == "the <master’s>(master's) log"
}

type Piece = ship | quay | space

test "any two wordings can be compared, and equal ones have no changes" (
  a: List<Piece>,
  b: List<Piece>,
) {
  tokens: List<Wording> = [a, b].map(pieces => pieces.map(each => if each is :space {
    Token.space
  } else {
    Token.word(each.name)
  }))

  hunks = compare(tokens[0], tokens[1])
  expect hunks.flat_map(hunk => hunk.removed + hunk.kept) == tokens[0]
  expect hunks.flat_map(hunk => hunk.added + hunk.kept) == tokens[1]
  expect compare(tokens[0], tokens[0])
    .all(hunk => hunk.removed.is_empty() and hunk.added.is_empty())
}
