import ./helpers { act, set_aside, warned }
import ./statutes { quay_act, the_swap }

test "an amendment that missed its words is flagged on a later holder that has them" {
  (words, later) = each(("moors", "2 3 3(a) 3(b)"), ("boats", "2 3 3(a) 3(b)"), ("sails", "2"))
  timeline =
    quay_act([act(1, 2005, "in 2 replace \"{words}\" with \"anchors\""), act(2, 2008, the_swap)])
  expect set_aside(timeline) == [1] and warned(timeline, 1, "2007-12-31") == "2"
  expect warned(timeline, 1, each("2008-01-01", "2020-01-01")) == later
}

test "a later holder is flagged for missed words just if it has them when it gets the number" {
  (words, first, second, is_flagged) = each(
    ("moors", the_swap, `in 2 replace "moors" with "sails"`, true),
    ("sails", the_swap, `in 2 replace "moors" with "sails"`, false),
    ("moors", `in 3 replace "moors" with "sails"`, the_swap, false),
    ("sails", `in 3 replace "moors" with "sails"`, the_swap, true),
  )
  timeline = quay_act([
    act(1, 2005, "{each("", "repeal 9\n")}in 2 replace \"{words}\" with \"anchors\""),
    act(2, 2008, first),
    act(3, 2009, second),
  ])
  expect set_aside(timeline) == [1]
  expect warned(timeline, 1) == if is_flagged { "2 3 3(a) 3(b)" } else { "2" }
}
