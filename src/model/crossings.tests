// Which numbers the model counts as changing hands between an act's dates.
import ../orders { Act, Address, Name, Order, is_under, parent }
import ./state { Arrival, Item, Model }

// For an act that has been applied.
fn Model.took_away(self, act: Act, path: Address) -> Bool {
  (lost, held) = @outcomes[act.number]
  var nearest = copy path
  while not nearest.is_empty() and not lost.has(nearest) and not held.has(nearest) {
    nearest = parent(nearest)
  }

  act.orders.any(
    order => order.takes_away(path) and (order is not :restate(_, _) or lost.has(nearest))
  )
}

pub fn known_acts_to_come(act: Act, all: [Act]) -> List<Act> {
  all.filter(other => other.effective > act.effective and other.is_known_to(act))
}

// Rule 9, at the act's turn. Either its drafter didn't know that the number would be taken away,
// or filled, or knew it as given out by an act that's still to come.
fn Model.changes_hands(self, path: [Int], act: Act, all: [Act]) -> Bool {
  unknown = @applied.filter(other => not other.is_known_to(act))
  unknown.any(other => @took_away(other, path))
    or known_acts_to_come(act, all).any(other => other.orders.any(order => order.gives_out(path)))
    or @was_taken_away_earlier(path, act)
    or @was_filled(path, act)
}

fn Model.unseen_arrival(self, item: Item, act: Act) -> Arrival? {
  item.arrivals.last_where(
    each => @applied.any(other => other.number == each.act and not other.is_known_to(act))
  )
}

// True if the number was vacant for the drafter, and it or one above it has since been given out,
// other than by its first insertion.
fn Model.was_filled(self, path: [Int], act: Act) -> Bool {
  arrivals = @items.filter(item => item.path == path).map(item => @unseen_arrival(item, act))
  if path.is_empty() or arrivals.has(none) { return false }
  arrivals.any(each => each?.is_first == false) or @was_filled(parent(path), act)
}

// True if the number's one holder was renumbered to it by an act that the drafter hadn't seen.
pub fn was_renumbered_to(model: Model, path: [Int], act: Act) -> Bool {
  [holder] = model.items.filter(item => item.path == path) else return false
  model.unseen_arrival(holder, act) is some(arrival)
    and not arrival.is_insertion
    and arrival.path == path
}

// The same for a number that it had before the acts that the drafter did know of.
fn Model.was_taken_away_earlier(self, path: Address, act: Act) -> Bool {
  var paths = Set.of([path])
  for other in reverse @applied {
    if other.is_known_to(act) {
      paths = Set.of(paths.keys().flat_map(each => traced(each, other.orders)))
    } else if paths.any(each => @took_away(other, each)) {
      return true
    }
  }

  false
}

// Returns what could become `path` when these pairs, which are all at one level, get their numbers.
fn sources(path: Address, pairs: [(Name, Address)]) -> List<Address> {
  carried =
    pairs.filter(pair => is_under(path, pair.1)).map(((name, to)) => name.path + path[to.size..])
  is_emptied = pairs.any(((name, _)) => name.quote is none and is_under(path, name.path))
  if is_emptied { carried } else { carried + [path] }
}

fn Order.sources(self, path: Address) -> List<Address> {
  var paths: List<Address> = [path]
  match self {
    :move(name, to, _) => paths = sources(path, [(name, to)])
    :renumber(pairs) => for depth in 1..=path.size {
      level = pairs
        .filter(pair => pair.0.path.size == depth)
        .map(((name, label)) => (name, parent(name.path) + [label]))
      paths = paths.flat_map(each => sources(each, level))
    }
    else => if @takes_away(path) and @targets()[0].quote is none { paths.clear() }
  }

  paths
}

// A number that an act's orders in `done` have given out is traced back through them, unless
// the last to touch it spelled it out.
pub fn traced(path: Address, done: [Order]) -> List<Address> {
  if not done.any(order => order.gives_out(path)) { return [path] }
  for order in reverse done {
    if order.spells_out(path) { return [] }
    if order.takes_away(path) { break }
  }

  traced_fully(path, done)
}

fn traced_fully(path: Address, done: [Order]) -> List<Address> {
  var paths: List<Address> = [path]
  for order in reverse done { paths = paths.flat_map(each => order.sources(each)) }
  paths
}

pub fn is_crossed(model: Model, path: Address, done: [Order], act: Act, all: [Act]) -> Bool {
  traced(path, done).any(each => model.changes_hands(each, act, all))
}
