fn number(text: Str) -> Number { Number.parse(text) else panic("{text} isn't a number") }

test "a number prints as it was written" {
  text = each("4", "4A", "12.5", "3-101", "4(2)", "4(2A)(b)(iv)")
  expect "{number(text)}" == text
}

test "a text that isn't a well-formed number is refused" {
  text = each("", "(2)", "sic", "4()", "4(2", "4)", "4(2)a", "4 (2)", "4((2))", "§4")
  expect Number.parse(text) is none
}

test "a number knows its place in the tree" {
  expect number("4").depth() == 0 and number("4(2)(a)").depth() == 2
  expect number("4").parent() is none and number("4(2)(a)").parent() == number("4(2)")
  expect number("4").label() == "4" and number("4(2)(a)").label() == "(a)"
}

test "4(2) is within 4, but 40 and 4A aren't" {
  expect number(each("4", "4(2)", "4(2)(a)")).is_within(number("4"))
  expect not number(each("40", "4A", "5(4)")).is_within(number("4"))
}

test "renumbering carries subdivisions along" {
  expect number("4(2)(a)").carried(number("4(2)"), number("12")) == number("12(a)")
  expect number("5(1)").relabeled(number("4(2)")) == number("5(2)")
  expect number("5").relabeled(number("6")) == number("6")
}
