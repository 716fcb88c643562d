// What the key h leaves in the tree and on the page.
import extra/term_ui as ui
import ./acts { Amendment, Statute }
import ./desk {
  Desk, Year, all_keys, amended_by, backspace, down, escape, left, reading, right, up,
}
import ./helpers { day, enacted, statute }
import ./lines { Line, strong }
import ./orders { Act, Name, Order, timeline_of }
import ./page
import ./sketches { Sketches }
import ./timeline { Timeline }
import ./tree { Tree }

// Returns the number in each of the tree's rows, including those that are scrolled out of sight.
fn Desk.rows(self) -> List<Text> {
  tree = Tree.new(@app)
  List.filled_by(tree.size(), row => {
    provision = @app.edition.provision(tree.id(@app, row)) else return Text("not yet")
    "{provision.number}"
  })
}

// Until 2013, the sample's section 6 is "Ferries".
fn Desk.ferry_rows(self) -> Text { @rows().filter(row => row.starts_with("6")).join(" ") }

// True if the tree's highlighted row starts with this text.
fn Desk.is_on(self, caption: Str) -> Bool {
  ui.highlighted_text(@frame).trim_chars(ascii_set(" !")).starts_with(caption)
}

// Returns the sample on 2010-01-01, after one press of h.
fn hiding_at(number: Str, size: (Int, Int) = (100, 50), adding: [Amendment] = []) -> Desk {
  var desk = reading("2010-01-01", number, size, adding)
  desk.press("h")
  desk
}

test "h takes repealed provisions out of the tree, and brings them back" {
  var desk = reading("2010-01-01", "5A(2)")
  before = desk.frame.text()
  expect desk.rows().size == 32 and not desk.shows("repealed hidden")
  desk.press("h")
  expect desk.rows().size == 29 and desk.ferry_rows() == ""
  expect desk.shows("repealed hidden") and not desk.shows("[repealed]")
  desk.press(down)
  expect desk.is_on("7 Pilots") and desk.shows("Section 7 ")
  desk.press(up)
  expect desk.is_on("(2) The master") and desk.shows("Section 5A(2) ")
  desk.press("h")
  expect desk.ferry_rows() == "6 6(1) 6(2)" and desk.frame.text() == before
}

test "o reaches a hidden provision, which has a row until Backspace leaves it" {
  var desk = hiding_at("4(2)(c)"), unhidden = reading("2010-01-01", "4(2)(c)")
  expect desk.page() == unhidden.page()
  desk.press("o")
  unhidden.press("o")
  expect desk.is_on("6 [repealed] Ferries") and desk.ferry_rows() == "6"
  expect desk.page() == unhidden.page() and desk.page().count("[Repealed]") == 3
  desk.press(backspace)
  expect desk.shows("Section 4(2)(c) ") and desk.ferry_rows() == ""
}

test "g gives rows to a hidden provision and to those above it" {
  var desk = hiding_at("1")
  desk.press("g6(2)\r")
  expect desk.is_on("(2) [repealed]") and desk.ferry_rows() == "6 6(2)"
  desk.press(up)
  expect desk.is_on("6 [repealed] Ferries") and desk.ferry_rows() == "6"
  desk.press(down)
  expect desk.is_on("7 Pilots") and desk.rows().size == 29
}

test "hiding goes by the day that's shown" {
  var desk = reading("2006-01-01", "6(1)")
  desk.press("h")
  expect desk.ferry_rows() == "6 6(1) 6(2)" and desk.shows("repealed hidden")
  desk.press(right)
  expect desk.shows("1 October 2009") and desk.is_on("(1) [repealed]")
  expect desk.ferry_rows() == "6 6(1)" and desk.shows("repealed hidden")
  desk.press(left)
  expect desk.ferry_rows() == "6 6(1) 6(2)" and desk.shows("repealed hidden")
}

test "a provision that's still to come keeps its place among hidden ones" {
  var desk = hiding_at("1", adding: [enacted(11, "2011-01-01", "insert 6A before 7: Tugs\n Tow")])
  desk.press(right + "g6A\r" + left)
  expect desk.is_on("6A [not yet]") and desk.rows().size == 30
  (key, neighbor) = each((up, "5A(2)"), (down, "7"))
  desk.press(key)
  expect desk.shows("Section {neighbor} ") and desk.rows().size == 29
}

test "h does nothing in a dialog or a list" {
  var desk = hiding_at("1")
  (keys, text) = each(
    ("g4(h)\r", "There's no section 4(h) on this day."),
    ("?h", "Keys and signs"),
    ("ah", "Amendments, in the order they apply"),
    ("rh", "References that go wrong"),
  )
  desk.press(keys)
  expect desk.shows(text) and desk.shows("repealed hidden")
  desk.press(escape)
  expect desk.is_on("1 Short title") and desk.rows().size == 29
}

test "if all is repealed, just the selected provision has a row" {
  var desk = amended_by("repeal 1\nrepeal 2")
  desk.press("h" + each("", down, up))
  expect desk.rows() == ["1"] and desk.is_on("1 [repealed] Dues")
}

test "the top lines and the help fit a small terminal while provisions are hidden" {
  var desk = hiding_at("1", (80, 24))
  expect desk.shows("Gullhaven Harbor Act") and desk.shows("1 reference flagged")
  expect desk.shows("repealed hidden  on Friday 1 January 2010")
  expect desk.shows("from 2009-10-01 to 2012-12-31")
  desk.press("?")
  expect desk.shows("h               hide or show repealed provisions")
  expect desk.shows("the effective date before or after") and desk.shows("amended, renumbered")
}

test "the top lines keep their dates and counts when they're at their fullest" {
  act = Statute { ..statute("section 1\n See [8] and [9]"), title: "Very Long ".repeat(9) }
  amendments = List.filled_by(20, i => enacted(i + 1, "{2001 + i}-01-01", "repeal 7"))
  var desk = Desk.new(Timeline.new(act, amendments), "2009-09-30", (80, 24))
  desk.press("hc")
  top = desk.frame.text().lines()[..3].join("\n")
  expect top.contains(
    each(
      "Very Long",
      "repealed hidden  on Wednesday 30 September 2009",
      "version 10 of 21, from 2009-01-01 to 2009-12-31",
      "! 9 amendments set aside  ! 2 references flagged",
      "changes since 2008-12-31",
    )
  )
}

fn mayor_act() -> Amendment {
  enacted(11, "2010-01-01", "replace 3\nsection 3(1)\n The mayor is the harbormaster.")
}

test "a hidden provision is left off the page above it, but not out of the history" {
  var desk = hiding_at("3", adding: [mayor_act()])
  expect desk.page()
    == "3 The harbormaster ↳ replaced by No. 11 "
      + "(1) The mayor is the harbormaster. ↳ inserted by No. 11 "
      + "History of 3 1998-04-01 Gullhaven Harbor Act, as enacted "
      + "2010-01-01 No. 11, Act 11: replaced 3, repealed 3(1), repealed 3(2), inserted 3(1). "
      + "Passed 2010-01-01."
  expect desk.shows("2 references flagged")
  desk.press("h")
  expect desk.page().count("[Repealed]") == 2 and desk.shows("2 references flagged")
}

test "a page still warns of a set-aside amendment that concerns a hidden subdivision" {
  var desk = hiding_at("3", adding: [
    enacted(11, "2007-01-01", `in 3(2) replace "swim" with "dive"`),
    enacted(12, "2008-01-01", "repeal 3(2)"),
  ])
  expect desk.page().starts_with("! Set aside: No. 11,") and not desk.shows("[Repealed]")
  desk.press(down)
  expect desk.shows("Section 3(1) ") and not desk.page().contains("Set aside")
}

test "a set-aside amendment that concerns only a repealed section is counted, and can be reached" {
  var desk = hiding_at("1", adding: [enacted(11, "2010-01-01", "repeal 6")])
  expect desk.shows("1 amendment set aside") and desk.ferry_rows() == "6"
  desk.press("a\r")
  expect desk.shows("!6 [repealed] Ferries") and desk.page().starts_with("! Set aside: No. 11,")
}

test "a repealed section keeps its row from a set-aside amendment's date, but its subdivisions don't" {
  var desk =
    hiding_at("5A(2)", adding: [enacted(11, "2012-01-01", "replace 6\n No ferry shall run.")])
  desk.press("d2011-12-31\r")
  expect desk.rows().size == 29
  desk.press(right)
  expect desk.rows().size == 30 and desk.ferry_rows() == "6" and desk.shows("!6 [repealed] Ferries")
  desk.press(down)
  expect desk.is_on("6 [repealed] Ferries") and desk.page().starts_with("! Set aside: No. 11,")
}

test "a repealed section has its row and a ! if a set-aside amendment concerns just a subdivision" {
  var desk =
    hiding_at("5A(2)", adding: [enacted(11, "2007-01-01", `in 6(2) replace "air" with "sea"`)])
  expect desk.ferry_rows() == "6" and desk.shows("!6 [repealed] Ferries")
  desk.press(down)
  expect desk.page().starts_with("! Set aside: No. 11,")
  desk.press("h")
  expect desk.shows(" 6 [repealed] Ferries") and desk.shows("!  (2) [repealed]")
}

test "a warning that's on every page keeps no row, even for a late target that has been repealed" {
  late: List<Amendment> =
    each([], [enacted(12, "2012-02-01", "insert 99\n New"), enacted(13, "2012-03-01", "repeal 99")])
  var desk = hiding_at("1", adding: [enacted(11, "2012-01-01", "repeal 99")] + late)
  desk.press("d{each("2011-12-31", "2012-01-01", "2012-12-31")}\r")
  expect desk.rows().size == 29
}

test "a warning that's on every page can be read if the only row is for a provision still to come" {
  timeline = Timeline.new(statute("section 1"), [
    enacted(1, "2001-01-01", "repeal 1"),
    enacted(2, "2002-01-01", "repeal 99"),
    enacted(3, "2003-01-01", "insert 2\n New"),
  ])
  var desk = Desk.new(timeline, "2003-01-01")
  desk.press("hg2\r" + left)
  expect desk.rows() == ["not yet"] and desk.page().starts_with("! Set aside: No. 2,")
}

test "pressing h twice keeps how far the page is scrolled" {
  var desk = reading("2010-01-01", "3", (80, 14), [mayor_act()])
  desk.press("   ")
  before = desk.page()
  expect before.contains("more (PgUp)")
  desk.press("h")
  expect desk.page() != before
  desk.press("h")
  expect desk.page() == before
}

test "h keeps the selection in sight in a tree that's taller than the screen" {
  var desk = reading("2010-01-01", "11", (80, 24))
  desk.press(up.repeat(each(0..32)))
  caption = Text(ui.highlighted_text(desk.frame).trim_chars(ascii_set(" !")))
  expect not caption.is_empty()
  for _ in 0..2 {
    desk.press("h")
    expect desk.is_on(caption)
  }
}

test "a comparison keeps the rows of the repeals that it covers, and of no others" {
  var desk = hiding_at("1")
  desk.press("c")
  expect desk.ferry_rows() == "6 6(1) 6(2)" and desk.shows("- 6 [repealed] Ferries")
  desk.press(each("c", right))
  expect desk.rows().size == 29 and not desk.shows("[repealed]")
}

test "a comparison keeps the words that were repealed on the page above them" {
  var desk = hiding_at("3", adding: [mayor_act()])
  desk.press("c")
  compared = desk.page()
  expect compared.contains("(1) [Repealed] [-The town council shall appoint")
  expect compared.contains("(2) [Repealed] [-The harbormaster may direct")
  expect desk.ferry_rows() == ""
  desk.press("h")
  expect desk.page() == compared
}

test "a compared repeal is shown under its parent, though that came and went in between" {
  var desk = reading("2006-01-01", "1", adding: [
    enacted(11, "2007-01-01", "insert 12: Directions\n Obey\nrenumber 3(2) as 12(1)"),
    enacted(12, "2008-01-01", "repeal 12"),
  ])
  desk.press("hmd2010-01-01\r")
  expect desk.rows().last_items(3) == ["11", "12", "12(1)"]
}

// Returns a generated statute after some keys, back on the reading screen with nothing hidden.
fn wandered_desk(sketches: Sketches, year: Year, choices: [u8]) -> Desk {
  var desk = Desk.new(timeline_of(sketches.filled_in()), "{year}-01-01", (80, 24))
  _ = desk.choose(choices.last() else 0)
  for choice in choices.first_items(8) { desk.press(all_keys[Int(choice) % all_keys.size]) }
  for _ in 0..2 { desk.press(escape) }
  if desk.app.hides_repealed { desk.press("h") }
  desk
}

test "h keeps the day and the selection, and a second h undoes the first" (
  sketches: Sketches,
  year: Year,
  choices: List<u8>,
) {
  var desk = wandered_desk(sketches, year, choices)
  desk.press(each("", "h"))
  (date, selected) = (desk.app.edition.day, desk.app.selected)
  (rows, text) = (desk.rows(), desk.page())
  for _ in 0..2 {
    desk.press("h")
    expect desk.app.edition.day == date and desk.app.selected == selected
  }

  expect desk.rows() == rows and desk.page() == text
}

// A plain model of the rule for hiding. True if the provision at `at` should have a row.
fn should_stay(app: App, at: Size) -> Bool {
  law = app.edition.law
  law.provisions[at..law.end_of(at)].any(each => {
    is_compared = app.baseline is some(earlier)
      and earlier.law.provisions.any(was => was.id == each.id and was.is_in_force)
    is_warned = law.provisions[at].number.parent() is none
      and app.edition.flags.among([each.id]) != app.edition.flags.among([])
    each.is_in_force or each.id == app.selected or is_compared or is_warned
  })
}

test "h hides just what it should of a generated statute" (
  sketches: Sketches,
  year: Year,
  choices: List<u8>,
) {
  var desk = wandered_desk(sketches, year, choices)
  whole = page.lines_of(desk.app)
  desk.press("h")
  (app, law) = (desk.app, desk.app.edition.law)
  staying = List.filled_by(law.provisions.size, at => at).filter(at => should_stay(app, at))
  expect desk.rows().filter(row => row != "not yet")
    == staying.map(at => "{law.provisions[at].number}")

  at = app.edition.position(app.selected) else return
  shorter = page.lines_of(app)
  if not law.provisions[at].is_in_force {
    expect shorter == whole
    return
  }

  // Only a provision's label is strong in the margin.
  labeled = shorter.filter(line => line.margin.style == strong)
  expected = app.edition.page_positions(at).filter(each => staying.has(each))
  expect labeled.map(line => line.margin.text.trim())
    == expected.map(each => law.provisions[each].number.label())
}

// Returns the lines of each page that the Down key leads to. It doesn't draw them, which is slow.
fn pages_going_down(edit app: App) -> List<Line> {
  var found = List<Line>()
  loop {
    found.append(page.lines_of(app))
    tree = Tree.new(app)
    if tree.selected + 1 == tree.size() { return found }
    app.select(tree.id(app, tree.selected + 1))
  }
}

// Generated statutes seldom lose a whole section, so one more act repeals some.
test "with h on, the arrows reach a warning of every amendment that has been set aside" (
  sketches: Sketches,
  is_repealed: [Bool; 5],
) {
  var acts = sketches.filled_in()
  for index, goes in is_repealed {
    orders: List<Order> = [:repeal(Name { path: [index + 1] })]
    if goes {
      acts.push(Act { number: 20 + index, passed: 2005, effective: 2005, orders })
    }
  }

  var app = App.new(timeline_of(acts), day("2005-01-01"), day("2005-01-01"))
  app.toggle_repealed()
  top = Tree.new(app).id(app, 0)
  app.select(top)
  texts = pages_going_down(edit app).flat_map(line => line.runs.map(run => run.text))
  for turn in app.edition.set_aside {
    opening = "Set aside: No. {app.timeline.maker_of(turn).number},"
    expect texts.any(text => text.starts_with(opening))
  }
}
