import ./helpers {
  act, amendment, enacted, flagged_references, harbor_act, outline, reason, statute, warned,
}
import ./statutes { dues }
import ./timeline { Timeline }

// The sample's 6 is vacant from 2009, until No. 5, which is passed in 2012, gives it to "Pilots".
test "a number that was vacant on the day of passing needs a quote if it's since been given out" {
  timeline = harbor_act([act(11, 2014, "repeal 6", passed: 2011)])
  expect reason(timeline, 11)
    == "it names section 6, and No. 5 changed what that number means between the day this one was "
      + "passed and the day it took effect"
  expect warned(timeline, 11) == "6 6(1) 6(2) 7"

  quoted = harbor_act([act(11, 2014, `repeal 6 "Pilots"`, passed: 2011)])
  expect reason(quoted, 11) is none and not outline(quoted.last_law()).contains("take a pilot")
}

test "a fresh citation is flagged if its number was vacant at passing, and has since been given out" {
  citing = act(11, 2014, "insert 4(2)(d)\n a ferry under section [6].", passed: 2011)
  expect flagged_references(harbor_act([citing]), "2014-01-01") == [
    "4(2)(c) cites 6, repealed",
    "4(2)(d) cites 6, untied",
    "4(3) cites 9, now 8",
    "9(1) cites 7, now 6",
  ]
}

test "an insertion makes a vacant number change hands, unless it's the first ever to use the number" {
  dogs = enacted(12, "2011-06-01", "insert 6 after 5A: Dogs\n No dog shall swim.")
  expect reason(harbor_act([act(11, 2012, "repeal 6", passed: 2011), dogs]), 11) is not none

  spills = act(11, 2007, `in 5A(2) replace "one hour" with "two hours"`, passed: 2003)
  expect outline(harbor_act([spills]).last_law()).contains("within two hours")
}

// No. 1 frees 1(b) and 2 before No. 3 is passed. No. 2 comes between No. 3's dates.
test "just a first insertion leaves a vacant number safe to name, in a restatement too" {
  tugs = "\n Tugs pay ten crowns."
  (meanwhile, number, applies) = each(
    ("renumber 1 as 7", "7", false),
    ("renumber 1 as 7", "7(a)", false),
    ("insert 7\nsection 7(a)\n New", "7(a)", true),
    ("insert 2\nsection 2(a)\n New", "2(a)", false),
    ("insert 7\n New\nrenumber 7 as 8", "8", false),
    ("restate 1\nsection 1(a){tugs}\nsection 1(c)\n New", "1(c)", true),
    ("restate 1\nsection 1(a){tugs}\nsection 1(b)\n New", "1(b)", false),
    ("restate 1\nsection 1(c){tugs}", "1(c)", false),
    ("restate 1\nsection 1(c){tugs}\nrestate 1(c)\n New", "1(c)", false),
    ("insert 2\n New\nrestate 2\n New", "2", false),
    ("insert 1(b)\n New\nrestate 1\nsection 1(a){tugs}\nsection 1(b)\n New", "1(b)", false),
  )
  timeline = Timeline.new(statute(dues), [
    act(1, 2001, "repeal 1(b)\nrepeal 2"),
    act(2, 2003, meanwhile),
    act(3, 2005, "repeal {number}", passed: 2002),
  ])
  expect reason(timeline, 2) is none and (reason(timeline, 3) is none) == applies
}

test "a retroactive renumbering gives a vacant number out, even under a parent that then moves" {
  (retroactive, number) = each(("renumber 2 as 3", "3"), ("renumber 2 as 1(c)", "7(c)"))
  timeline = Timeline.new(statute(dues), [
    act(1, 2002, "renumber 1 as 7"),
    act(2, 2003, "repeal {number}"),
    act(3, 2001, retroactive, passed: 2004),
  ])
  expect reason(timeline, 2)?.starts_with("it names section {number}, and No. 3 changed") == true
}

test "an amendment can be passed before its target exists" {
  timeline = Timeline.new(statute("section 1\n Pay\nsection 2\n Shine\nsection 3\n Moor"), [
    amendment(1, "2004-01-01", "2005-01-01", "insert 4\n New"),
    amendment(2, "2003-01-01", "2006-01-01", "replace 4\n Newer"),
  ])
  expect outline(timeline.last_law()) == "1 Pay | 2 Shine | 3 Moor | 4 Newer"
}
