// A plain model of README.md's rules, which shares no code with the program. It keeps a list of
// what's in force, with a path of labels for each provision, and ties each citation to its
// provision when it's written.
import ../orders {
  Act, Address, Body, Line, Name, Order, Place, Restatement, first_provisions, is_under, parent,
  written,
}
import ../pairs { Row, pairs_of }

pub data Item {
  identity: Text,
  path: List<Int>,
  heading: Text,
  name: Text,
  is_old: Bool = true,
  cites: List<Int>,
  // One for the section of the number cited, and for each level down to that number itself. There
  // are none until the end of the act that writes the citation.
  ties: List<Tie> = [],
  // The act that wrote the citation, by its place among those applied, unless the statute did.
  writer: Int? = none,
  // The citation that was there, if this act has restated it with another number.
  replaced: Replaced? = none,
  // True if this act has restated it with the same number.
  is_repeated: Bool = false,
  // The set-aside acts that were waiting for a number that it has been given.
  answers: Set<Int> = Set(),
  // Those acts, and the ones that a provision above it has answered.
  late_flags: Set<Int> = Set(),
  // The set-aside acts that would have given its number to another.
  doubts: Set<Int> = Set(),
  // How it came by its number, since it was inserted or was last given a label of its own.
  arrivals: List<Arrival> = [],
}

pub data Replaced { tie: Tie, cites: Address, writer: Int? }

// An applied act, by its place among them, gave a provision a number. An insertion has no `from`.
pub data Handout { turn: Int, passed: Int, identity: Text, from: Address?, to: Address }

// `is_first` is true of an insertion with a number that no other provision had had.
pub data Arrival { act: Int, path: Address, is_insertion: Bool, is_first: Bool }

// `waiting` is for a number that has never been used. It may be for one act in particular to
// insert.
pub type Tie = to(identity: Text) | waiting(for_act: Int?) | lost

pub data Model {
  items: List<Item>,
  // Each set-aside act's targets that may be still to come, and what had their numbers at its turn.
  awaited: List<(Int, Address, List<Text>)> = [],
  // Each set-aside act's targets that lacked the word to replace.
  wordless: List<(Int, Address)> = [],
  applied: List<Act> = [],
  handouts: List<Handout> = [],
  // The numbers that provisions have lost to the restatements in this act, or are left sharing.
  lost: Set<Address> = Set(),
  // The numbers that were in use under those restatements' targets.
  held: Set<Address> = Set(),
  // Both of those, for each applied act.
  outcomes: Map<Int, (Set<Address>, Set<Address>)> = Map(),
  // The year that each set-aside act was passed, and the provisions that it wrote out.
  failed: Map<Int, (Int, List<Item>)> = Map(),
  // Every number that a provision has had.
  used: Set<Address> = Set(),
  // Those that a provision has come by through a renumbering.
  renumbered_to: Set<Address> = Set(),
}

pub data Refused {}

pub fn items_of(path: Address, body: Body) -> List<Item> {
  head = Item {
    identity: body.name,
    path,
    heading: "Of {body.name}",
    name: body.name,
    cites: body.cites,
  }

  if not body.has_part { return [head] }
  [head] + items_of(path + [1], Body { name: "{body.name}p", cites: body.cites })
}

pub fn Model.new() -> Model {
  var model = Model { items: first_provisions().flat_map(((path, body)) => items_of(path, body)) }
  model.note_arrivals([])
  for at in 0..model.items.size {
    model.items[at].ties = model.ties_for(model.items[at], 0, none)
  }

  model
}

pub fn Model.holders(self, path: [Int]) -> List<Text> {
  @items.filter(item => item.path == path).map(item => item.identity)
}

fn Model.tie_to_holder(self, path: [Int]) -> Tie {
  if @holders(path) is [identity] { :to(identity) } else { :lost }
}

// `doubt` is what a new citation gets if its number has changed hands, and has never been used.
fn Model.ties_for(self, item: Item, act: Int, doubt: Tie?) -> List<Tie> {
  var ties = List<Tie>()
  for level in 0..item.cites.size {
    path = copy item.cites[..level + 1]
    ties.push(match item.ties.get(level) {
      none if path == item.cites and doubt is some(tie) => if @used.has(path) { :lost } else { tie }
      none => if @used.has(path) { @tie_to_holder(path) } else { :waiting(none) }
      // The wait ends with the first act to use the number, which has to insert it under the parent
      // that was meant.
      some(:waiting(for_act)) if @used.has(path) => {
        has_its_parent = level == 0
          or ties[level - 1] is :to(_) and ties[level - 1] == @tie_to_holder(parent(path))
        is_awaited = (for_act else act) == act and not @renumbered_to.has(path)
        if has_its_parent and is_awaited { @tie_to_holder(path) } else { :lost }
      }
      some(tie) => tie
    })
  }

  ties
}

fn Model.was_passed_after(self, writer: Int?, act: Act) -> Bool {
  writer is some(turn) and @applied[turn].passed > act.passed
}

// True if `path` is where the renumberings that were passed by the time of the act have taken the
// provision that the replaced citation was written for.
fn Model.is_correction(self, path: Address, replaced: Replaced, act: Act) -> Bool {
  :to(identity) = replaced.tie else return false
  if @holders(path) != [identity] { return false }
  var known = Set.of([replaced.cites])
  for each in @handouts.filter(handout => handout.identity == identity) {
    is_later = each.passed > act.passed
    if each.turn <= (replaced.writer else -1) {
      if is_later and @was_passed_after(replaced.writer, act) { return false }
    } else if not is_later and each.from is some(from) and known.has(from) {
      known.add(each.to)
    }
  }

  known.has(path)
}

// `crossed` has the numbers cited that changed hands between the act's dates.
fn Model.tie_citations(edit self, act: Act, crossed: Set<Address>, doubt: fn(Address) -> Tie?) {
  for at in 0..@items.size {
    var item = copy @items[at]
    if item.is_repeated and crossed.has(item.cites) and @was_passed_after(item.writer, act) {
      (item.ties, item.writer) = (item.cites.map(_ => Tie.lost), @applied.size)
    }

    if item.ties.is_empty() { item.writer = @applied.size }
    is_correction = item.replaced is some(replaced) and @is_correction(item.cites, replaced, act)
    ties = @ties_for(item, act.number, if is_correction { none } else { doubt(item.cites) })
    @items[at] = Item { ..item, ties, replaced: none, is_repeated: false }
  }
}

pub fn Item.words(self) -> Text {
  "The {@name} {if @is_old { "old" } else { "new" }} {written(@cites)}"
}

fn Item.fits(self, quote: Str) -> Bool {
  quote == @heading or "{@words()} ".starts_with("{quote} ")
}

fn Item.is_named(self, name: Name) -> Bool {
  if @path != name.path { return false }
  @fits(name.quote else return true)
}

// Returns the range of the one provision with this name and its subdivisions.
pub fn Model.span(self, name: Name) -> (Int, Int) {
  if @items.count(item => item.is_named(name)) != 1 { fail Refused {} }
  start = @items.find_where(item => item.is_named(name)) else panic("there's one")
  size = @items[start + 1..].find_where(item => item.path.size <= name.path.size)
  (start, if size is some(n) { start + 1 + n } else { @items.size })
}

// Returns where a provision numbered `path` is to go.
fn Model.position(self, place: Place, path: [Int]) -> Int {
  (start, end) = @span(place.anchor(path) else return @items.size)
  if place is :before(_) { start } else { end }
}

fn Model.repath(edit self, span: (Int, Int), to: [Int]) {
  depth = @items[span.0].path.size
  for edit item in @items[span.0..span.1] { item.path = to + item.path[depth..] }
}

fn Model.put(edit self, at: Int, items: [Item]) { @items = @items[..at] + items + @items[at..] }

// For a provision that's given a new number itself.
fn Item.start_afresh(edit self) {
  @doubts.clear()
  @arrivals.clear()
}

pub fn Model.obey(edit self, order: Order) {
  match order {
    :insert(at, place, body) => @put(@position(place, at), items_of(at, body))
    :replace(name, body) => {
      (start, end) = @span(name)
      var items = items_of(name.path, body)
      Item { identity, answers, late_flags, doubts, arrivals, .. } = @items[start]
      items[0] = Item { ..items[0], identity, answers, late_flags, doubts, arrivals }
      @items.remove_range(start, end)
      @put(start, items)
    }
    :restate(name, restatement) => @restate(name, restatement)
    :reword(name) => {
      (start, end) = @span(name)
      if @items[start..end].count(item => item.is_old) != 1 { fail Refused {} }
      for edit item in @items[start..end] { item.is_old = false }
    }
    :retitle(name, heading) => {
      at = @span(name).0
      @items[at].heading = heading
    }
    :repeal(name) => {
      (start, end) = @span(name)
      @items.remove_range(start, end)
    }
    :renumber(pairs) => {
      spans = pairs.map(pair => @span(pair.0))
      if Set.of(spans).size < spans.size { fail Refused {} }
      for index, (name, label) in pairs {
        (start, end) = spans[index]
        if name.path.last() != label { @items[start].start_afresh() }
        for edit item in @items[start..end] { item.path[name.path.size - 1] = label }
      }
    }
    :move(name, to, place) => @move(name, to, place)
  }
}

fn Line.item(self) -> Item {
  Line { identity, path, heading, name, is_old, cites, .. } = self
  Item { identity, path, heading, name, is_old, cites }
}

fn Item.row(self) -> Row { Row { path: @path, words: "{@heading}: {@words()}" } }

fn parent_among(items: [Item], at: Int) -> Text? {
  items[..at].last_where(item => item.path.size < items[at].path.size)?.identity
}

fn Model.restate(edit self, name: Name, restatement: Restatement) {
  (start, end) = @span(name)
  olds = copy @items[start..end]
  var news = restatement.lines.map(line => line.item()), pairs: List<(Int, Int)> = [(0, 0)]
  if not restatement.is_to_come {
    var stated = List<(Int, Int)>()
    for index, line in restatement.lines {
      at = @span(line.was else continue).0 - start
      if not 0 < at < olds.size or stated.any(pair => pair.0 == at) { fail Refused {} }
      stated.push((at, index))
    }

    pairs = pairs_of(
      olds.map(item => item.row()),
      news.map(item => item.row()),
      stated,
      restatement.ambiguous,
    )
  }

  for (a, b) in pairs.sorted_by(pair => pair.1) {
    Item { identity, answers, late_flags, doubts, arrivals, ties, writer, replaced, .. } = olds[a]
    news[b] = Item {
      ..news[b],
      identity,
      answers,
      late_flags,
      doubts,
      arrivals,
      ties,
      writer,
      replaced,
      is_repeated: true,
    }

    if news[b].cites != olds[a].cites {
      was = ties.last().map(tie => Replaced { tie, cites: olds[a].cites, writer })
      news[b] = Item { ..news[b], ties: [], writer: none, replaced: was, is_repeated: false }
    }

    goes_along =
      parent_among(olds, a) == parent_among(news, b) and olds[a].path.last() == news[b].path.last()
    if olds[a].path != news[b].path and not goes_along { news[b].start_afresh() }
  }

  @lost.extend(olds.filter(was => not news.any(item => item.stands_as(was))).map(was => was.path))
  @held.extend(@paths_under(name.path))
  @items.remove_range(start, end)
  @put(start, news)
  @lost.extend(@paths_under(name.path).filter(path => @holders(path).size > 1))
}

fn Model.paths_under(self, outer: [Int]) -> List<Address> {
  @items.map(item => item.path).filter(path => is_under(path, outer))
}

fn Model.move(edit self, name: Name, to: [Int], place: Place) {
  (start, end) = @span(name)
  if place.anchor(to) is some(anchor) and start <= @span(anchor).0 < end { fail Refused {} }

  // The place is found before the move, which may give its number a second holder.
  var destination = @position(place, to)
  if to != name.path { @items[start].start_afresh() }
  @repath((start, end), to)
  if destination >= end { destination -= end - start }
  moved = copy @items[start..end]
  @items.remove_range(start, end)
  @put(destination, moved)
}

// For an act that has been applied.
fn Model.took_away(self, act: Act, path: Address) -> Bool {
  (lost, held) = @outcomes[act.number]
  var nearest = copy path
  while not nearest.is_empty() and not lost.has(nearest) and not held.has(nearest) {
    nearest = parent(nearest)
  }

  act.orders.any(
    order => order.takes_away(path) and (order is not :restate(_, _) or lost.has(nearest))
  )
}

fn known_acts_to_come(act: Act, all: [Act]) -> List<Act> {
  all.filter(other => other.effective > act.effective and other.is_known_to(act))
}

// Rule 9, at the act's turn. Either its drafter didn't know that the number would be taken away,
// or filled, or knew it as given out by an act that's still to come.
fn Model.changes_hands(self, path: [Int], act: Act, all: [Act]) -> Bool {
  unknown = @applied.filter(other => not other.is_known_to(act))
  unknown.any(other => @took_away(other, path))
    or known_acts_to_come(act, all).any(other => other.orders.any(order => order.gives_out(path)))
    or @was_taken_away_earlier(path, act)
    or @was_filled(path, act)
}

fn Model.unseen_arrival(self, item: Item, act: Act) -> Arrival? {
  item.arrivals.last_where(
    each => @applied.any(other => other.number == each.act and not other.is_known_to(act))
  )
}

// True if the number was vacant for the drafter, and it or one above it has since been given out,
// other than by its first insertion.
fn Model.was_filled(self, path: [Int], act: Act) -> Bool {
  arrivals = @items.filter(item => item.path == path).map(item => @unseen_arrival(item, act))
  if path.is_empty() or arrivals.has(none) { return false }
  arrivals.any(each => each?.is_first == false) or @was_filled(parent(path), act)
}

// True if the number's one holder was renumbered to it by an act that the drafter hadn't seen.
fn Model.was_renumbered_to(self, path: [Int], act: Act) -> Bool {
  [holder] = @items.filter(item => item.path == path) else return false
  @unseen_arrival(holder, act) is some(arrival)
    and not arrival.is_insertion
    and arrival.path == path
}

// Notes how an order of the act has changed the numbers in `before`.
fn Model.note_numbers(edit self, before: [Item], act: Act) {
  for edit item in @items {
    if before.any(was => was.stands_as(item)) { continue }
    from = before.first_where(was => was.identity == item.identity)?.path
    @handouts.push(Handout {
      turn: @applied.size,
      passed: act.passed,
      identity: item.identity,
      from,
      to: item.path,
    })

    is_insertion = from is none
    is_first = is_insertion and not @used.has(item.path)
    item.arrivals.push(Arrival { act: act.number, path: item.path, is_insertion, is_first })
  }
}

// The same for a number that it had before the acts that the drafter did know of.
fn Model.was_taken_away_earlier(self, path: Address, act: Act) -> Bool {
  var paths = Set.of([path])
  for other in reverse @applied {
    if other.is_known_to(act) {
      paths = Set.of(paths.keys().flat_map(each => traced(each, other.orders)))
    } else if paths.any(each => @took_away(other, each)) {
      return true
    }
  }

  false
}

// Returns what could become `path` when these pairs, which are all at one level, get their numbers.
fn sources(path: Address, pairs: [(Name, Address)]) -> List<Address> {
  carried =
    pairs.filter(pair => is_under(path, pair.1)).map(((name, to)) => name.path + path[to.size..])
  is_emptied = pairs.any(((name, _)) => name.quote is none and is_under(path, name.path))
  if is_emptied { carried } else { carried + [path] }
}

fn Order.sources(self, path: Address) -> List<Address> {
  var paths: List<Address> = [path]
  match self {
    :move(name, to, _) => paths = sources(path, [(name, to)])
    :renumber(pairs) => for depth in 1..=path.size {
      level = pairs
        .filter(pair => pair.0.path.size == depth)
        .map(((name, label)) => (name, parent(name.path) + [label]))
      paths = paths.flat_map(each => sources(each, level))
    }
    else => if @takes_away(path) and @targets()[0].quote is none { paths.clear() }
  }

  paths
}

// A number that an act's orders in `done` have given out is traced back through them, unless
// the last to touch it spelled it out.
fn traced(path: Address, done: [Order]) -> List<Address> {
  if not done.any(order => order.gives_out(path)) { return [path] }
  for order in reverse done {
    if order.spells_out(path) { return [] }
    if order.takes_away(path) { break }
  }

  traced_fully(path, done)
}

fn traced_fully(path: Address, done: [Order]) -> List<Address> {
  var paths: List<Address> = [path]
  for order in reverse done { paths = paths.flat_map(each => order.sources(each)) }
  paths
}

fn Model.is_crossed(self, path: Address, done: [Order], act: Act, all: [Act]) -> Bool {
  traced(path, done).any(each => @changes_hands(each, act, all))
}

fn statute_with(acts: [Act]) -> Model {
  var seen = Model.new()
  for other in acts {
    var draft = copy seen
    {
      for order in other.orders { draft.obey(order) }
    } catch _ {
      continue
    }

    seen = draft
  }

  seen
}

// Returns the statute as the act's drafter knew it, from the act's turn to the day it was passed.
fn Model.as_seen_by(self, act: Act, all: [Act]) -> List<Model> {
  known = @applied.filter(each => each.is_known_to(act))
  later = known_acts_to_come(act, all)
    .map(other => Act { ..other, orders: other.orders.map(order => order.to_come()) })
  List.filled_by(later.size + 1, count => statute_with(known + later[..count]))
}

// Returns each earlier version of the statute that has been in force since the act was passed.
fn Model.since_passing(self, act: Act) -> List<Model> {
  first = @applied.count(each => each.effective <= act.passed)
  List.filled_by(@applied.size - first, count => statute_with(@applied[..first + count]))
}

fn Model.named(self, name: Name) -> List<Text> {
  @items.filter(item => item.is_named(name)).map(item => item.identity)
}

fn Item.may_be_under(self, name: Name) -> Bool {
  is_under(@path, name.path) and (@path != name.path or @is_named(name))
}

fn Item.may_escape(self, name: Name) -> Bool { name.quote is not none and @path != name.path }

// Returns what an order could make of one provision, whatever else is in the statute.
fn Item.fates(self, order: Order) -> List<Item> {
  if order is :insert(_, _, _) { return [self] }
  if order is :renumber(pairs) {
    var paths: List<Address> = [[]]
    for level, label in @path {
      here = pairs.filter(((name, _)) => name.path.size == level + 1 and @may_be_under(name))
      var labels = here.map(pair => pair.1)
      if here.all(pair => @may_escape(pair.0)) { labels.push(label) }
      paths = paths.flat_map(path => labels.map(each => path + [each]))
    }

    return paths.map(path => Item { ..self, path })
  }

  name = order.targets()[0]
  if not @may_be_under(name) { return [self] }
  fates: List<Item> = match order {
    :replace(_, body) if @path == name.path => [
      Item { ..items_of(@path, body)[0], identity: @identity },
    ]
    :restate(_, restatement) if @path == name.path => [
      Item { ..restatement.lines[0].item(), identity: @identity },
    ]
    :replace(_, _) | :restate(_, _) | :repeal(_) => []
    :retitle(_, heading) if @path == name.path => [Item { ..self, heading }]
    :reword(_) => [Item { ..self, is_old: false }]
    :move(_, to, _) => [Item { ..self, path: to + @path[name.path.size..] }]
    else => [self]
  }

  if @may_escape(name) { fates + [self] } else { fates }
}

fn Order.new_items(self) -> List<Item> {
  match self {
    :insert(at, _, body) => items_of(at, body)
    :replace(name, body) => items_of(name.path, body)[1..]
    :restate(_, restatement) => restatement.lines[1..].map(line => line.item())
    else => []
  }
}

fn Order.new_head(self) -> Item {
  match self {
    :replace(name, body) => items_of(name.path, body)[0]
    :restate(_, restatement) => restatement.lines[0].item()
    else => panic("it doesn't write its target out")
  }
}

fn without_repeats(items: [Item]) -> List<Item> {
  Map
    .of(items, item => ("{item.identity} {item.path} {item.heading} {item.words()}", item))
    .values()
}

fn fates_of(items: [Item], order: Order) -> List<Item> {
  without_repeats(items.flat_map(item => item.fates(order)))
}

// Returns every form that a provision could take, if each of the acts may be set aside.
fn Model.possibilities(self, acts: [Act]) -> List<Item> {
  if acts.is_empty() { return [] }
  var possible = copy @items
  for act in acts {
    var items = copy possible
    for order in act.orders { items = fates_of(items, order) + order.new_items() }
    possible = without_repeats(possible + items)
  }

  possible
}

// `selves` is what the provision at `path` could have become by the time of this order.
fn Order.gives_away(self, path: [Int], selves: [Item]) -> Bool {
  takers: List<Name> = match self {
    :insert(at, _, _) => return at == path
    :replace(name, body) => return body.has_part and name.path + [1] == path
    :restate(_, _) => return @spells_out(path)
    :move(name, to, _) => if to == path { [name] } else { [] }
    :renumber(pairs) => {
      changes = pairs.filter(((name, label)) => name.path.last() != label)
      if changes.any(((name, _)) => name.quote is none and is_under(parent(path), name.path)) {
        return false
      }

      changes.filter(((name, label)) => parent(name.path) + [label] == path).map(pair => pair.0)
    }
    :repeal(_) | :reword(_) | :retitle(_, _) => []
  }

  takers.any(name => name.path != path and not selves.any(item => item.is_named(name)))
}

// Returns a set-aside order without the lines that repeat a subdivision, and those subdivisions.
// `selves` is what every provision could have become by the time of this order.
fn Model.split_repeats(self, order: Order, selves: [Item]) -> (Order, List<Item>) {
  :restate(name, Restatement { lines, .. }) = order else return (order, [])
  meant = if @named(name).is_empty() { Name { path: name.path } } else { name }
  var standing = List<Item>(), is_inside = false
  for item in @items {
    if item.path.size <= name.path.size { is_inside = item.is_named(meant) }
    if is_inside
        and selves.any(each => each.stands_as(item))
        and lines.all(line => line.was?.path != item.path) {
      standing.push(item)
    }
  }

  var others: List<Line> = [lines[0]], repeats = List<Item>()
  for line in lines[1..] {
    if line.was is none
        and standing.find_where(item => item.row() == line.item().row()) is some(at) {
      repeats.push(standing.remove(at))
    } else {
      others.push(line)
    }
  }

  (:restate(name, Restatement { lines: others }), repeats)
}

fn Model.raise_doubts(edit self, act: Act) {
  var items = copy @items, written_out = List<Item>()
  var added = List<Item>(), taken = Set<Address>()
  for whole in act.orders {
    (order, repeats) = @split_repeats(whole, items)
    for edit item in @items {
      selves = items.filter(each => each.identity == item.identity)
      if order.gives_away(item.path, selves) { item.doubts.add(act.number) }
    }

    written_out.append(order.new_items() + repeats)
    if order is :replace(name, _) | :restate(name, _) {
      var head = order.new_head()
      replaced = Set.of(items.filter(item => item.is_named(name)).map(item => item.identity))
      if replaced.keys() is [identity] { head.identity = identity }
      written_out.push(head)
    }

    items = fates_of(
      items.filter(item => repeats.all(each => each.identity != item.identity)),
      order,
    ) + repeats
    added = fates_of(added, order) + order.new_items()
    taken.extend(
      items.filter(item => not @items.any(was => was.stands_as(item))).map(item => item.path)
    )
  }

  // A number can also be taken by a provision that's carried to it.
  taken.extend(added.map(item => item.path))
  for at, item in copy @items {
    is_covered = @items.any(each => each.doubts.has(act.number) and is_under(item.path, each.path))
    if taken.has(item.path) and not is_covered { @items[at].doubts.add(act.number) }
  }

  @failed[act.number] = (act.passed, written_out)
}

// Returns the set-aside acts that put the provision at `at` in doubt for this one.
fn Model.doubts_over(self, at: Int, act: Act) -> List<Int> {
  own = @items[at].doubts.keys().filter(other => @failed[other].0 <= act.passed)
  above =
    @items[..at].find_last_where(item => item.path.size < @items[at].path.size) else return own
  own + @doubts_over(above, act)
}

fn Model.is_in_doubt(self, name: Name, act: Act) -> Bool {
  at = @span(name).0
  @doubts_over(at, act).any(other => {
    quote = name.quote else return true
    (@items + @failed[other].1).any(
      item => item.identity != @items[at].identity and item.fits(quote)
    )
  })
}

// A number that nothing has goes by the nearest one above it that something does.
fn Model.leaves_in_doubt(self, path: [Int], act: Act) -> Bool {
  if @holders(path).is_empty() { return path.size > 1 and @leaves_in_doubt(parent(path), act) }
  any at, item in @items { item.path == path and not @doubts_over(at, act).is_empty() }
}

// Returns the act's order at `place`, with the numbers that it couldn't use as targets. `draft` is
// the statute as the earlier orders have left it.
fn Model.with_ambiguous(self, draft: Model, place: Int, act: Act, all: [Act]) -> Order {
  :restate(name, restatement) = act.orders[place] else return act.orders[place]
  ambiguous = draft.items.map(item => item.path).filter(path => {
    draft.holders(path).size > 1
      or @is_crossed(path, act.orders[..place], act, all)
      or draft.is_in_doubt(Name { path }, act)
  })

  :restate(name, Restatement { ..restatement, ambiguous })
}

// True if it would change a section that the other act names, or give out a number there.
fn Act.changes_a_section_of(self, other: Act) -> Bool {
  sections = other.orders.flat_map(order => order.targets()).map(name => name.path[0])
  @orders.any(order => match order {
    :insert(at, _, _) => sections.has(at[0])
    :move(name, to, _) => sections.has(name.path[0]) or sections.has(to[0])
    :renumber(pairs) => pairs.any(((name, label)) => {
      sections.has(name.path[0]) or name.path.size == 1 and sections.has(label)
    })
    else => sections.has(order.targets()[0].path[0])
  })
}

// Returns those that have the word to replace, of one provision and its subdivisions.
fn Model.with_old_word(self, identity: Str) -> List<Text> {
  start = @items.find_where(item => item.identity == identity) else return []
  following = @items[start + 1..]
  size = following.find_where(item => item.path.size <= @items[start].path.size) else following.size
  @items[start..start + 1 + size].filter(item => item.is_old).map(item => item.identity)
}

// True if the target had the word in `seen`, and now has it in a provision that didn't.
fn Model.has_moved_its_word(self, name: Name, seen: Model) -> Bool {
  identity = @items[@span(name).0].identity
  earlier = seen.with_old_word(identity)
  not earlier.is_empty() and @with_old_word(identity).any(each => not earlier.has(each))
}

// The other versions of the statute that an act's targets are tried on. Each is kept as the act's
// orders so far would leave it.
type Views {
  // The first is the one that its drafter saw.
  versions: List<Model>,
  // Every form that a provision could take in the acts that a retroactive one undoes.
  possible: List<Item>,
  // The statute at its turn. What the act itself restates is known by its line, whatever that pairs
  // with in each version.
  by_lines: Model,
}

fn Views.new(model: Model, act: Act, all: [Act]) -> Views {
  versions = model.as_seen_by(act, all) + model.since_passing(act)
  to_come = known_acts_to_come(act, all)
  possible = if to_come.any(other => other.changes_a_section_of(act)) {
    versions[0].possibilities(to_come)
  } else {
    []
  }

  Views { versions, possible, by_lines: model }
}

fn Views.obey(edit self, order: Order) {
  for edit version in @versions {
    version.obey(order.to_come()) catch _ {}
  }

  @by_lines.obey(order.to_come())
  @possible = fates_of(@possible, order)
}

// True if the target has a quote, and it fits no other provision in any of them.
fn Views.settle(self, target: Name) -> Bool {
  fitted = @versions.flat_map(version => version.named(target))
    + @possible.filter(item => item.is_named(target)).map(item => item.identity)
  target.quote is not none and fitted.all(meant => @by_lines.named(target) == [meant])
}

// An act that's partway through its turn. The orders in `done` have made `draft` out of `model`.
type Attempt {
  model: read Model,
  act: read Act,
  all: [Act],
  views: Views,
  draft: Model,
  done: List<Order> = [],
  // The provisions that those orders have given numbers, with those numbers.
  arrived: List<Item> = [],
}

fn Attempt.has_changed_hands(self, target: Name) -> Bool {
  not @views.settle(target)
    and @model.is_crossed(target.path, @act.orders[..@done.size], @act, @all)
}

// This holds even if the act has spelled the number out.
fn Attempt.has_fitted_a_twin(self, target: Name) -> Bool {
  has_twin = @draft.holders(target.path).size > 1 or @model.holders(target.path).size > 1
  target.quote is not none and has_twin and not @views.settle(target)
}

fn Attempt.is_in_doubt(self, target: Name) -> Bool { @draft.is_in_doubt(target, @act) }

// A number alone never reaches a provision that was renumbered to it unseen.
fn Attempt.reaches_a_newcomer(self, target: Name) -> Bool {
  target.quote is none and @views.by_lines.was_renumbered_to(target.path, @act)
}

fn Attempt.has_lost_its_word(self, order: Order) -> Bool {
  @act.passed < @act.effective
    and order is :reword(name)
    and @views.by_lines.has_moved_its_word(name, @views.versions[0])
}

// These are the reasons besides those that `Model.obey` finds, such as a missing target.
fn Attempt.refuses(self, order: Order) -> Bool {
  @has_lost_its_word(order) or order.targets().any(target => {
    @has_changed_hands(target)
      or @has_fitted_a_twin(target)
      or @is_in_doubt(target)
      or @reaches_a_newcomer(target)
  })
}

fn Attempt.obey(edit self, order: Order) {
  @views.obey(order)
  (place, before) = (@done.size, copy @draft.items)
  @done.push(@model.with_ambiguous(@draft, place, @act, @all))
  @draft.obey(@done[place])
  @draft.note_numbers(before, @act)
  @draft.note_arrivals(before)
  newly = @draft.items.filter(item => not before.any(was => was.stands_as(item)))
  @draft.note_words(newly)
  @arrived.append(newly)
}

fn Attempt.tie_citations(edit self) {
  (act, all) = (@act, @all)
  cited = Set.of(@draft.items.map(item => item.cites))
  doubted = cited.filter(path => @draft.leaves_in_doubt(path, act))
  crossed = cited.filter(
    path => @model.is_crossed(path, act.orders, act, all)
      or @views.by_lines.was_renumbered_to(path, act)
  )
  @draft.tie_citations(act, crossed, path => {
    if doubted.has(path) { return Tie.lost }
    if not crossed.has(path) { return none }
    seen = known_acts_to_come(act, all)
      .filter(other => other.orders.any(order => order.gives_out(path) or order.takes_away(path)))
    if seen.last() is some(last) { Tie.waiting(last.number) } else { Tie.lost }
  })
}

fn Model.after(self, act: Act, all: [Act]) -> Model {
  var attempt = Attempt { model: self, act, all, views: Views.new(self, act, all), draft: self }
  for order in act.orders {
    if attempt.refuses(order) { fail Refused {} }
    attempt.obey(order)
  }

  attempt.draft.note_words(attempt.arrived)
  attempt.tie_citations()
  var draft = take attempt.draft
  draft.spread_late_flags()
  draft.applied.push(Act { ..act, orders: attempt.done })
  draft.outcomes[act.number] = (replace(edit draft.lost, Set()), replace(edit draft.held, Set()))
  draft
}

// Returns false if the act is set aside.
pub fn Model.enact(edit self, act: Act, all: [Act]) -> Bool {
  self = @after(act, all) catch _ {
    to_come = known_acts_to_come(act, all).flat_map(other => other.orders)
    for place, order in act.orders {
      for target in order.targets() {
        var paths = traced(target.path, act.orders[..place])
          .filter(path => to_come.any(each => each.gives_out(path)))
        if @named(target).is_empty() { paths.push(target.path) }
        for path in paths { @awaited.push((act.number, path, @holders(path))) }
      }
    }

    @await_words(act)
    @raise_doubts(act)
    return false
  }

  true
}

fn Model.await_words(edit self, act: Act) {
  var draft = copy self
  for order in act.orders {
    {
      if order is :reword(name) {
        (start, end) = draft.span(name)
        if not draft.items[start..end].any(item => item.is_old) {
          @wordless.push((act.number, name.path))
        }
      }

      draft.obey(order)
    } catch _ {}
  }
}

fn Item.stands_as(self, other: Item) -> Bool { @identity == other.identity and @path == other.path }

// `arrived` has provisions with the numbers that they've just been given.
fn Model.note_words(edit self, arrived: [Item]) {
  for at, item in copy @items {
    if not arrived.any(each => each.stands_as(item)) { continue }
    following = copy @items[at + 1..]
    size = following.find_where(each => each.path.size <= item.path.size) else following.size
    if not item.is_old and not following[..size].any(each => each.is_old) { continue }
    for (act, path) in @wordless {
      if path == item.path { @items[at].answers.add(act) }
    }
  }
}

fn Model.note_arrivals(edit self, before: [Item]) {
  for item in @items {
    @used.add(item.path)
    if before.any(was => was.identity == item.identity and was.path != item.path) {
      @renumbered_to.add(item.path)
    }
  }

  for (act, path, holders) in @awaited {
    for edit item in @items {
      if item.path == path and not holders.has(item.identity) { item.answers.add(act) }
    }
  }
}

fn Model.spread_late_flags(edit self) {
  for at in 0..@items.size {
    (answers, depth) = (copy @items[at].answers, @items[at].path.size)
    @items[at].late_flags.add_all(answers)
    for edit item in @items[at + 1..] {
      if item.path.size <= depth { break }
      item.late_flags.add_all(answers)
    }
  }
}
