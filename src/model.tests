// Compares the program with a plain model of README.md's rules, on generated amendments. The model
// keeps a list of what's in force, with a path of labels for each provision, and ties each citation
// to its provision when it's written. It shares no code with the program.
import ./edition { Edition }
import ./helpers { day }
import ./law { Id }
import ./references { Verdict }
import ./sources { Source }
import ./timeline { Timeline }
import ./wording

// With so few labels, instructions often meet.
type Label = Int where 1 <= it <= 4
type Year = Int where 2001 <= it <= 2004

data Address { section: Label, subsection: Label? }

type Order =
  | insert(Address, cites: Address)
  | replace(Address, cites: Address)
  | reword(Address)
  | repeal(Address)
  | renumber(Address, to: Label)
  | swap(Label, Label)
  | move(Address, to: Address)

data Act { effective: Year, first: Order, second: Order? }

fn Address.path(self) -> List<Int> {
  if @subsection is some(label) { [@section, label] } else { [@section] }
}

fn written(path: [Int]) -> Text { "{path[0]}" + path[1..].map(label => "({label})").join("") }

fn Act.orders(self) -> List<Order> {
  if @second is some(second) { [@first, second] } else { [@first] }
}

// Every provision reads "NAME old [CITATION]", and has a name of its own.
fn instruction(order: Order, name: Str) -> Text {
  match order {
    :insert(at, cites) => "insert {written(at.path())}\n {name} old [{written(cites.path())}]"
    :replace(at, cites) => "replace {written(at.path())}\n {name} old [{written(cites.path())}]"
    :reword(at) => "in {written(at.path())} replace \"old\" with \"new\""
    :repeal(at) => "repeal {written(at.path())}"
    :renumber(at, to) => "renumber {written(at.path())} as {written(relabeled(at.path(), to))}"
    :swap(a, b) => "renumber {a} as {b}, {b} as {a}"
    :move(at, to) => "renumber {written(at.path())} as {written(to.path())}"
  }
}

// Returns the provisions that the order changes, or that it puts another under.
fn Order.targets(self) -> List<List<Int>> {
  match self {
    :insert(at, _) => if at.subsection is none { [] } else { [[at.section]] }
    :replace(at, _) | :reword(at) | :repeal(at) | :renumber(at, _) => [at.path()]
    :swap(a, b) => [[a], [b]]
    :move(at, to) => {
      has_new_parent =
        to.subsection is not none and (at.subsection is none or at.section != to.section)
      if has_new_parent { [at.path(), [to.section]] } else { [at.path()] }
    }
  }
}

fn relabeled(path: [Int], label: Int) -> List<Int> { path[..path.size - 1] + [label] }

const statute_text = """
  statute: Quay Act
  effective: 2000-01-01
  section 1
    a old [2]
  section 1(1)
    b old [3(1)]
  section 1(2)
    c old [1(1)]
  section 2
    d old [3]
  section 3
    e old [4]
  section 3(1)
    f old [1(2)]
  """

// Each act is passed `lead` years before it takes effect, and starts with the line `opening`.
fn timeline_of(acts: [Act], leads: [Int], more_sections: Str = "", opening: Str = "") -> Timeline {
  var files: List<Source> = [Source { name: "statute", text: "{statute_text}\n{more_sections}" }]
  for index, act in acts {
    var text = "amendment {index}: Act\npassed: {act.effective - leads[index]}-01-01\neffective: {act.effective}-01-01"
    text.add("\n{opening}")
    for place, order in act.orders() { text.add("\n" + instruction(order, "n{index}x{place}")) }
    files.insert(0, Source { name: "act", text })
  }

  sources.read(files)
}

data Item {
  identity: Text,
  path: List<Int>,
  name: Text,
  is_old: Bool = true,
  cites: List<Int>,
  // It's none until the end of the act that writes the citation.
  tie: Tie? = none,
  // The set-aside acts that were waiting for a number that it has been given.
  answers: Set<Int> = Set(),
  // Those acts, and the ones that a provision above it has answered.
  late_flags: Set<Int> = Set(),
}

// `waiting` is for a number that nothing had.
type Tie = to(identity: Text) | waiting | lost

// `awaited` has each set-aside act's targets that nothing had at its turn.
type Model { items: List<Item>, awaited: List<(Int, List<Int>)> = [] }

data Refused {}

fn Model.new() -> Model {
  var model = Model { items: [] }
  for (name, path, cites) in first_items() {
    model.items.push(Item { identity: name, path, name, cites })
  }

  model.tie_citations()
  model
}

fn first_items() -> List<(Text, List<Int>, List<Int>)> {
  [
    ("a", [1], [2]),
    ("b", [1, 1], [3, 1]),
    ("c", [1, 2], [1, 1]),
    ("d", [2], [3]),
    ("e", [3], [4]),
    ("f", [3, 1], [1, 2]),
  ]
}

fn Model.holders(self, path: [Int]) -> List<Text> {
  @items.filter(item => item.path == path).map(item => item.identity)
}

fn Model.tie_citations(edit self) {
  for at in 0..@items.size {
    if @items[at].tie is not none { continue }
    @items[at].tie = match @holders(@items[at].cites) {
      [] => :waiting
      [identity] => :to(identity)
      else => :lost
    }
  }
}

// Returns the range of the one provision with this path and its subdivisions.
fn Model.span(self, path: [Int]) -> (Int, Int) {
  if @holders(path).size != 1 { fail Refused {} }
  start = @items.find_where(item => item.path == path) else panic("it has a holder")
  size = @items[start + 1..].find_where(item => item.path.size <= path.size)
  (start, if size is some(n) { start + 1 + n } else { @items.size })
}

fn Model.end_of_parent(self, path: [Int]) -> Int {
  if path.size == 1 { @items.size } else { @span(path[..1]).1 }
}

fn Model.repath(edit self, span: (Int, Int), to: [Int]) {
  depth = @items[span.0].path.size
  for edit item in @items[span.0..span.1] { item.path = to + item.path[depth..] }
}

fn Model.obey(edit self, order: Order, name: Str) {
  match order {
    :insert(at, cites) => @items.insert(@end_of_parent(at.path()), Item {
      identity: name,
      path: at.path(),
      name,
      cites: cites.path(),
    })
    :replace(at, cites) => {
      (start, end) = @span(at.path())
      @items.remove_range(start + 1, end)
      @items[start] = Item { ..@items[start], name, is_old: true, cites: cites.path(), tie: none }
    }
    :reword(at) => {
      (start, end) = @span(at.path())
      if @items[start..end].count(item => item.is_old) != 1 { fail Refused {} }
      for edit item in @items[start..end] { item.is_old = false }
    }
    :repeal(at) => {
      (start, end) = @span(at.path())
      @items.remove_range(start, end)
    }
    :renumber(at, to) => @repath(@span(at.path()), relabeled(at.path(), to))
    :swap(a, b) => {
      (first, second) = (@span([a]), @span([b]))
      if a == b { fail Refused {} }
      @repath(first, [b])
      @repath(second, [a])
    }
    :move(at, to) => @move(at.path(), to.path())
  }
}

fn Model.move(edit self, from: [Int], to: [Int]) {
  (start, end) = @span(from)
  if from[..from.size - 1] == to[..to.size - 1] { return @repath((start, end), to) }
  if to.size > 1 and start <= @span(to[..1]).0 < end { fail Refused {} }

  // The parent is found before the move, which may give its number a second holder.
  var destination = @end_of_parent(to)
  @repath((start, end), to)
  if destination >= end { destination -= end - start }
  moved = copy @items[start..end]
  @items.remove_range(start, end)
  @items = @items[..destination] + moved + @items[destination..]
}

// Returns false if the act is set aside.
fn Model.enact(edit self, act: Act, index: Int) -> Bool {
  var draft = copy self
  for place, order in act.orders() {
    draft.obey(order, "n{index}x{place}") catch _ {
      for target in act.orders().flat_map(each => each.targets()) {
        if @holders(target).is_empty() { @awaited.push((index, target)) }
      }

      return false
    }

    draft.note_arrivals()
  }

  draft.tie_citations()
  draft.spread_late_flags()
  self = draft
  true
}

fn Model.note_arrivals(edit self) {
  for (act, path) in @awaited {
    for edit item in @items {
      if item.path == path { item.answers.add(act) }
    }
  }
}

fn Model.spread_late_flags(edit self) {
  for at in 0..@items.size {
    (answers, depth) = (copy @items[at].answers, @items[at].path.size)
    @items[at].late_flags.add_all(answers)
    for edit item in @items[at + 1..] {
      if item.path.size <= depth { break }
      item.late_flags.add_all(answers)
    }
  }
}

fn Item.text(self) -> Text {
  "{written(@path)} {@name} {if @is_old { "old" } else { "new" }} {written(@cites)}"
}

fn expect_agreement(model: Model, edition: Edition) {
  in_force = edition.law.provisions.filter(each => each.is_in_force)
  expect in_force.map(each => "{each.number} {wording.plain_text(each.wording)}")
    == model.items.map(item => item.text())

  for at, item in model.items {
    [reference] = edition.references_from(in_force[at].id) else panic("each has one citation")
    holders = model.holders(item.cites)
    expect reference.holders.size == holders.size
    expect edition.is_twin(in_force[at].id) == (model.holders(item.path).size > 1)
    match item.tie else panic("it was tied") {
      :to(identity) => expect reference.is_flagged() == (holders != [identity])
      :lost => expect reference.is_flagged()
      // It may only pass for a provision that was inserted with that number.
      :waiting => if reference.verdict() is :sound(id) {
        first = (edition.provision(id) else panic("it's in force")).history[0]
        expect first.change is :inserted and first.number == reference.citation.number
      }
    }
  }
}

test "the text, the set-aside amendments and the flagged references match the model" (
  acts: List<Act>,
) {
  history = timeline_of(acts, acts.map(_ => 0))
  var model = Model.new(), set_aside = List<Int>()
  for year in 2001..=2004 {
    expect_agreement(model, Edition.new(history, day("{year - 1}-12-31")))
    for index, act in acts {
      if act.effective == year and not model.enact(act, index) { set_aside.push(index) }
    }

    edition = Edition.new(history, day("{year}-01-01"))
    expect_agreement(model, edition)
    expect edition.set_aside.map(step => history.maker_of(step).number) == set_aside
  }
}

// The flags that an act gets at its own turn are taken from the program, and have their own test
// below.
test "later on, a set-aside amendment is flagged on just what has come by a number that it missed" (
  acts: List<Act>,
) {
  history = timeline_of(acts, acts.map(_ => 0))
  var model = Model.new()
  for year in 2001..=2004 {
    for index, act in acts {
      if act.effective == year { _ = model.enact(act, index) }
    }

    edition = Edition.new(history, day("{year}-01-01"))
    for order, provision in edition.law.provisions.filter(each => each.is_in_force) {
      at = edition.position(provision.id) else panic("it's in force")
      for step in edition.set_aside {
        at_turn = history.set_aside_at(step)?.concerns else panic("it was set aside")
        is_concerned = at_turn.has(provision.id)
          or model.items[order].late_flags.has(history.maker_of(step).number)
        expect edition.set_aside_among([at]).has(step) == (is_concerned or at_turn.is_empty())
        expect not is_concerned or edition.is_flagged(provision.id)
      }
    }
  }
}

test "a set-aside amendment's flag never leaves a provision" (acts: List<Act>) {
  history = timeline_of(acts, acts.map(_ => 0))
  last = Edition.new(history, day("2004-01-01"))
  for year in 2001..2004 {
    edition = Edition.new(history, day("{year}-01-01"))
    for at, provision in edition.law.provisions {
      flags = last.set_aside_among([last.position(provision.id) else panic("none is removed")])
      expect edition.set_aside_among([at]).all(step => flags.has(step))
    }
  }
}

type Lead = Int where 0 <= it <= 3

test "no amendment lands on another provision than its number named when it was passed" (
  acts: List<(Act, Lead)>,
) {
  history = timeline_of(acts.map(each => each.0), acts.map(each => Int(each.1)))
  for index, amendment in history.amendments {
    if history.set_asides[index] is not none { continue }
    at_passing = history.laws[min(history.step_on(amendment.passed), index)]
    for target in amendment.instructions[0].targets() {
      then = at_passing.provisions.filter(each => each.answers_to(target)).map(each => each.id)
      now = history.laws[index].provisions
        .filter(each => each.answers_to(target))
        .map(each => each.id)
      expect then.is_empty() or then == now
    }
  }
}

test "a set-aside amendment is flagged on the page of each provision that it names" (
  acts: List<Act>,
) {
  history = timeline_of(acts, acts.map(_ => 0))
  edition = Edition.new(history, day("2005-01-01"))
  for step in edition.set_aside {
    targets = history.maker_of(step).instructions.flat_map(each => each.targets())
    for provision in history.laws[step].provisions {
      if not targets.any(target => provision.answers_to(target)) { continue }
      at = edition.position(provision.id) else panic("no provision is removed")
      expect edition.set_aside_among(edition.page_positions(at)).has(step)
    }

    expect any at in 0..edition.law.provisions.size { edition.set_aside_among([at]).has(step) }
  }
}

// No act names section 9, so its number is safe to cite beside the others.
test "quoting citations and leaving them as they were makes no difference to them" (
  timed: List<(Act, Lead)>,
  cited: List<Address>,
) {
  (acts, leads) = (timed.map(each => each.0), timed.map(each => Int(each.1)))
  quoted = "see " + cited.map(each => "[{written(each.path())}] ").join("") + "here"
  section = "section 9\n {quoted} only"
  unquoted = timeline_of(acts, leads, section, `in 9 replace "only" with "only"`)
  for words in [quoted, "[9] {quoted}", "{quoted} [9]"] {
    history = timeline_of(acts, leads, section, "in 9 replace \"{quoted}\" with \"{words}\"")
    for year in 2001..=2004 { expect findings(history, year) == findings(unquoted, year) }
  }
}

// Returns all that's said of each reference, apart from those to section 9.
fn findings(history: Timeline, year: Int) -> List<(Verdict, Id?)> {
  references.at_step(history, history.step_on(day("{year}-01-01")))
    .filter(each => "{each.citation.number}" != "9")
    .map(each => (each.verdict(), each.meant))
}
