import ./helpers { day, flagged_references, harbor_act, outline, sample }

fn refusal(sources: [Source]) -> Text {
  _ = read(sources) catch e { return e.message }
  "none"
}

fn text_on(date: Str) -> Text {
  timeline = harbor_act()
  outline(timeline.laws[timeline.step_on(day(date))])
}

test "the order of the files makes no difference" {
  expect read(sample().reversed()).amendments == read(sample()).amendments
}

test "there has to be just one statute, and no amendment twice" {
  [act, amendments] = sample() else panic("expected two files")
  expect refusal([amendments]) == "none of the files has a statute"
  expect refusal([act, act])
    == "harbor-act.txt: Gullhaven Harbor Act is a second statute, after Gullhaven Harbor Act"
  expect refusal([act, amendments, Source { ..amendments, name: "copy.txt" }])
    == "copy.txt: there's already an amendment 1, in amendments.txt"
  expect refusal([Source { name: "a.txt", text: "\nstatute" }])
    == "a.txt:2: expected “:”, but found the end of the line"
}

test "the sample's amendments apply in the order they take effect, and two are set aside" {
  timeline = harbor_act()
  expect timeline.amendments.map(each => each.number) == [1, 3, 2, 4, 5, 6, 7, 8, 9, 10]
  expect timeline.set_asides.map(each => each is not none)
    == [false, false, false, false, false, true, false, false, true, false]
  expect text_on("2004-06-30").contains("section 5 or section 7 is liable to a fine of 200 crowns")
  expect text_on("2004-07-01").contains("section 5 or section 7 is liable to a fine of 500 crowns")
  expect text_on("2006-01-01").contains("5A(1) or section 7 is liable to a fine of 2,000 crowns")
  expect text_on("2019-01-01").contains("7 crowns for each ton of cargo, within fourteen days")
  expect text_on("2023-01-01").contains("ninety days")
}

test "the sample's references go wrong on the days that it says" {
  expect flagged_references(harbor_act(), "2009-09-30") == []
  expect flagged_references(harbor_act(), "2009-10-01") == ["4(2)(c) cites 6, repealed"]
  expect flagged_references(harbor_act(), "2013-01-01")
    == ["4(2)(c) cites 6, repealed", "4(3) cites 9, now 8", "9(1) cites 7, now 6"]
}
