import ./helpers { enacted, statute }
import ./law { Law }

// `rest` is all that follows "section 1".
fn words_of(rest: Str) -> Words {
  Outline.of_drafts(statute("section 1{rest}").drafts).nodes[0].words
}

test "the same words may have other shapes, and another closing run" {
  (a, b) = each(
    ("\n ferries.", "\n ferries; or"),
    ("\n ferries", "\n ferries, and:\n\n or ."),
    ("\n the master’s “log”", "\n the master's \"log\""),
    (": Look\u{2011}outs [old].\n See [2]", ": Look-outs [old]\n See [2]; and"),
  )
  expect words_of(a) == words_of(b)
}

test "words that differ in more than their shapes and closing run aren't the same" {
  (a, b) = each(
    ("\n ferries", "\n Ferries"),
    ("\n tugs and ferries", "\n tugs or ferries"),
    ("\n a sail", "\n a sailor"),
    (": Sail", ": Sailor"),
    ("\n ferries", "\n ferries?"),
    ("\n See [2].", "\n See [3]."),
    (": Dues\n ferries", "\n ferries"),
    (": ferries", "\n ferries"),
  )
  expect words_of(a) != words_of(b)
}

test "a provision with no words of its own goes by its first subdivision in force" {
  below = "\nsection 1(a)\nsection 1(a)(i)\n tugs;\nsection 1(b)\n ferries."
  expect words_of(below) == words_of("\n tugs")
  expect words_of(": Dues{below}") == words_of(": Dues")

  var law = Law.enacted(statute("section 1{below}"))
  law.apply(enacted(1, "2001-01-01", "repeal 1(a)").instructions[0], 1)
  expect Outline.of_provisions(law.provisions).nodes[0].words == words_of("\n ferries")
}
