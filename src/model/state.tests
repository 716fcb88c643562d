// This folder is a plain model of README.md's rules, and shares no code with the program. Here is
// its list of what's in force, with a path of labels for each provision, and what each order does
// to that. turns.tests decides whether an act applies.
import ../orders {
  Act, Address, Body, Line, Name, Order, Place, Restatement, first_provisions, is_under, written,
}
import ../pairs { Row, pairs_of }
import ./ties { ties_for }

pub data Item {
  identity: Text,
  path: List<Int>,
  heading: Text,
  name: Text,
  is_old: Bool = true,
  cites: List<Int>,
  // One for the section of the number cited, and for each level down to that number itself. There
  // are none until the end of the act that writes the citation.
  ties: List<Tie> = [],
  // The act that wrote the citation, by its place among those applied, unless the statute did.
  writer: Int? = none,
  // The citation that was there, if this act has restated it with another number.
  replaced: Replaced? = none,
  // True if this act has restated it with the same number.
  is_repeated: Bool = false,
  // The set-aside acts that were waiting for a number that it has been given.
  answers: Set<Int> = Set(),
  // Those acts, and the ones that a provision above it has answered.
  late_flags: Set<Int> = Set(),
  // The set-aside acts that would have given its number to another.
  doubts: Set<Int> = Set(),
  // How it came by its number, since it was inserted or was last given a label of its own.
  arrivals: List<Arrival> = [],
}

pub data Replaced { tie: Tie, cites: Address, writer: Int? }

// An applied act, by its place among them, gave a provision a number. An insertion has no `from`.
pub data Handout { turn: Int, passed: Int, identity: Text, from: Address?, to: Address }

// `is_first` is true of an insertion with a number that no other provision had had.
pub data Arrival { act: Int, path: Address, is_insertion: Bool, is_first: Bool }

// `waiting` is for a number that has never been used. It may be for one act in particular to
// insert.
pub type Tie = to(identity: Text) | waiting(for_act: Int?) | lost

pub data Model {
  items: List<Item>,
  // Each set-aside act's targets that may be still to come, and what had their numbers at its turn.
  awaited: List<(Int, Address, List<Text>)> = [],
  // Each set-aside act's targets that lacked the word to replace.
  wordless: List<(Int, Address)> = [],
  applied: List<Act> = [],
  handouts: List<Handout> = [],
  // The numbers that provisions have lost to the restatements in this act, or are left sharing.
  lost: Set<Address> = Set(),
  // The numbers that were in use under those restatements' targets.
  held: Set<Address> = Set(),
  // Both of those, for each applied act.
  outcomes: Map<Int, (Set<Address>, Set<Address>)> = Map(),
  // The year that each set-aside act was passed, and the provisions that it wrote out.
  failed: Map<Int, (Int, List<Item>)> = Map(),
  // Every number that a provision has had.
  used: Set<Address> = Set(),
  // Those that a provision has come by through a renumbering.
  renumbered_to: Set<Address> = Set(),
}

pub data Refused {}

pub fn items_of(path: Address, body: Body) -> List<Item> {
  head = Item {
    identity: body.name,
    path,
    heading: "Of {body.name}",
    name: body.name,
    cites: body.cites,
  }

  if not body.has_part { return [head] }
  [head] + items_of(path + [1], Body { name: "{body.name}p", cites: body.cites })
}

pub fn Model.new() -> Model {
  var model = Model { items: first_provisions().flat_map(((path, body)) => items_of(path, body)) }
  model.note_arrivals([])
  for at in 0..model.items.size {
    model.items[at].ties = ties_for(model, model.items[at], 0, none)
  }

  model
}

pub fn Model.holders(self, path: [Int]) -> List<Text> {
  @items.filter(item => item.path == path).map(item => item.identity)
}

pub fn Item.words(self) -> Text {
  "The {@name} {if @is_old { "old" } else { "new" }} {written(@cites)}"
}

pub fn Item.fits(self, quote: Str) -> Bool {
  quote == @heading or "{@words()} ".starts_with("{quote} ")
}

pub fn Item.is_named(self, name: Name) -> Bool {
  if @path != name.path { return false }
  @fits(name.quote else return true)
}

// Returns the range of the one provision with this name and its subdivisions.
pub fn Model.span(self, name: Name) -> (Int, Int) {
  if @items.count(item => item.is_named(name)) != 1 { fail Refused {} }
  start = @items.find_where(item => item.is_named(name)) else panic("there's one")
  size = @items[start + 1..].find_where(item => item.path.size <= name.path.size)
  (start, if size is some(n) { start + 1 + n } else { @items.size })
}

// Returns where a provision numbered `path` is to go.
fn Model.position(self, place: Place, path: [Int]) -> Int {
  (start, end) = @span(place.anchor(path) else return @items.size)
  if place is :before(_) { start } else { end }
}

fn Model.repath(edit self, span: (Int, Int), to: [Int]) {
  depth = @items[span.0].path.size
  for edit item in @items[span.0..span.1] { item.path = to + item.path[depth..] }
}

fn Model.put(edit self, at: Int, items: [Item]) { @items = @items[..at] + items + @items[at..] }

// For a provision that's given a new number itself.
fn Item.start_afresh(edit self) {
  @doubts.clear()
  @arrivals.clear()
}

pub fn Model.obey(edit self, order: Order) {
  match order {
    :insert(at, place, body) => @put(@position(place, at), items_of(at, body))
    :replace(name, body) => {
      (start, end) = @span(name)
      var items = items_of(name.path, body)
      Item { identity, answers, late_flags, doubts, arrivals, .. } = @items[start]
      items[0] = Item { ..items[0], identity, answers, late_flags, doubts, arrivals }
      @items.remove_range(start, end)
      @put(start, items)
    }
    :restate(name, restatement) => @restate(name, restatement)
    :reword(name) => {
      (start, end) = @span(name)
      if @items[start..end].count(item => item.is_old) != 1 { fail Refused {} }
      for edit item in @items[start..end] { item.is_old = false }
    }
    :retitle(name, heading) => {
      at = @span(name).0
      @items[at].heading = heading
    }
    :repeal(name) => {
      (start, end) = @span(name)
      @items.remove_range(start, end)
    }
    :renumber(pairs) => {
      spans = pairs.map(pair => @span(pair.0))
      if Set.of(spans).size < spans.size { fail Refused {} }
      for index, (name, label) in pairs {
        (start, end) = spans[index]
        if name.path.last() != label { @items[start].start_afresh() }
        for edit item in @items[start..end] { item.path[name.path.size - 1] = label }
      }
    }
    :move(name, to, place) => @move(name, to, place)
  }
}

pub fn item_of(line: Line) -> Item {
  Line { identity, path, heading, name, is_old, cites, .. } = line
  Item { identity, path, heading, name, is_old, cites }
}

pub fn Item.row(self) -> Row { Row { path: @path, words: "{@heading}: {@words()}" } }

fn parent_among(items: [Item], at: Int) -> Text? {
  items[..at].last_where(item => item.path.size < items[at].path.size)?.identity
}

fn Model.restate(edit self, name: Name, restatement: Restatement) {
  (start, end) = @span(name)
  olds = copy @items[start..end]
  var news = restatement.lines.map(line => item_of(line)), pairs: List<(Int, Int)> = [(0, 0)]
  if not restatement.is_to_come {
    var stated = List<(Int, Int)>()
    for index, line in restatement.lines {
      at = @span(line.was else continue).0 - start
      if not 0 < at < olds.size or stated.any(pair => pair.0 == at) { fail Refused {} }
      stated.push((at, index))
    }

    pairs = pairs_of(
      olds.map(item => item.row()),
      news.map(item => item.row()),
      stated,
      restatement.ambiguous,
    )
  }

  for (a, b) in pairs.sorted_by(pair => pair.1) {
    Item { identity, answers, late_flags, doubts, arrivals, ties, writer, replaced, .. } = olds[a]
    news[b] = Item {
      ..news[b],
      identity,
      answers,
      late_flags,
      doubts,
      arrivals,
      ties,
      writer,
      replaced,
      is_repeated: true,
    }

    if news[b].cites != olds[a].cites {
      was = ties.last().map(tie => Replaced { tie, cites: olds[a].cites, writer })
      news[b] = Item { ..news[b], ties: [], writer: none, replaced: was, is_repeated: false }
    }

    goes_along =
      parent_among(olds, a) == parent_among(news, b) and olds[a].path.last() == news[b].path.last()
    if olds[a].path != news[b].path and not goes_along { news[b].start_afresh() }
  }

  @lost.extend(olds.filter(was => not news.any(item => item.stands_as(was))).map(was => was.path))
  @held.extend(@paths_under(name.path))
  @items.remove_range(start, end)
  @put(start, news)
  @lost.extend(@paths_under(name.path).filter(path => @holders(path).size > 1))
}

fn Model.paths_under(self, outer: [Int]) -> List<Address> {
  @items.map(item => item.path).filter(path => is_under(path, outer))
}

fn Model.move(edit self, name: Name, to: [Int], place: Place) {
  (start, end) = @span(name)
  if place.anchor(to) is some(anchor) and start <= @span(anchor).0 < end { fail Refused {} }

  // The place is found before the move, which may give its number a second holder.
  var destination = @position(place, to)
  if to != name.path { @items[start].start_afresh() }
  @repath((start, end), to)
  if destination >= end { destination -= end - start }
  moved = copy @items[start..end]
  @items.remove_range(start, end)
  @put(destination, moved)
}

// Notes how an order of the act has changed the numbers in `before`.
pub fn Model.note_numbers(edit self, before: [Item], act: Act) {
  for edit item in @items {
    if before.any(was => was.stands_as(item)) { continue }
    from = before.first_where(was => was.identity == item.identity)?.path
    @handouts.push(Handout {
      turn: @applied.size,
      passed: act.passed,
      identity: item.identity,
      from,
      to: item.path,
    })

    is_insertion = from is none
    is_first = is_insertion and not @used.has(item.path)
    item.arrivals.push(Arrival { act: act.number, path: item.path, is_insertion, is_first })
  }
}

pub fn Model.named(self, name: Name) -> List<Text> {
  @items.filter(item => item.is_named(name)).map(item => item.identity)
}

pub fn new_items(order: Order) -> List<Item> {
  match order {
    :insert(at, _, body) => items_of(at, body)
    :replace(name, body) => items_of(name.path, body)[1..]
    :restate(_, restatement) => restatement.lines[1..].map(line => item_of(line))
    else => []
  }
}

pub fn Item.stands_as(self, other: Item) -> Bool {
  @identity == other.identity and @path == other.path
}

pub fn Model.note_arrivals(edit self, before: [Item]) {
  for item in @items {
    @used.add(item.path)
    if before.any(was => was.identity == item.identity and was.path != item.path) {
      @renumbered_to.add(item.path)
    }
  }

  for (act, path, holders) in @awaited {
    for edit item in @items {
      if item.path == path and not holders.has(item.identity) { item.answers.add(act) }
    }
  }
}
