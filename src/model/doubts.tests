// The doubts that a set-aside act raises in the model.
import ../orders { Act, Address, Line, Name, Order, Restatement, is_under, parent }
import ./fates { fates_of }
import ./state { Item, Model, item_of, items_of, new_items }

fn Order.new_head(self) -> Item {
  match self {
    :replace(name, body) => items_of(name.path, body)[0]
    :restate(_, restatement) => item_of(restatement.lines[0])
    else => panic("it doesn't write its target out")
  }
}

// `selves` is what the provision at `path` could have become by the time of this order.
fn Order.gives_away(self, path: [Int], selves: [Item]) -> Bool {
  takers: List<Name> = match self {
    :insert(at, _, _) => return at == path
    :replace(name, body) => return body.has_part and name.path + [1] == path
    :restate(_, _) => return @spells_out(path)
    :move(name, to, _) => if to == path { [name] } else { [] }
    :renumber(pairs) => {
      changes = pairs.filter(((name, label)) => name.path.last() != label)
      if changes.any(((name, _)) => name.quote is none and is_under(parent(path), name.path)) {
        return false
      }

      changes.filter(((name, label)) => parent(name.path) + [label] == path).map(pair => pair.0)
    }
    :repeal(_) | :reword(_) | :retitle(_, _) => []
  }

  takers.any(name => name.path != path and not selves.any(item => item.is_named(name)))
}

// Returns a set-aside order without the lines that repeat a subdivision, and those subdivisions.
// `selves` is what every provision could have become by the time of this order.
fn Model.split_repeats(self, order: Order, selves: [Item]) -> (Order, List<Item>) {
  :restate(name, Restatement { lines, .. }) = order else return (order, [])
  meant = if @named(name).is_empty() { Name { path: name.path } } else { name }
  var standing = List<Item>(), is_inside = false
  for item in @items {
    if item.path.size <= name.path.size { is_inside = item.is_named(meant) }
    if is_inside
        and selves.any(each => each.stands_as(item))
        and lines.all(line => line.was?.path != item.path) {
      standing.push(item)
    }
  }

  var others: List<Line> = [lines[0]], repeats = List<Item>()
  for line in lines[1..] {
    if line.was is none
        and standing.find_where(item => item.row() == item_of(line).row()) is some(at) {
      repeats.push(standing.remove(at))
    } else {
      others.push(line)
    }
  }

  (:restate(name, Restatement { lines: others }), repeats)
}

pub fn raise_doubts(edit model: Model, act: Act) {
  var items = copy model.items, written_out = List<Item>()
  var added = List<Item>(), taken = Set<Address>()
  for whole in act.orders {
    (order, repeats) = model.split_repeats(whole, items)
    for edit item in model.items {
      selves = items.filter(each => each.identity == item.identity)
      if order.gives_away(item.path, selves) { item.doubts.add(act.number) }
    }

    written_out.append(new_items(order) + repeats)
    if order is :replace(name, _) | :restate(name, _) {
      var head = order.new_head()
      replaced = Set.of(items.filter(item => item.is_named(name)).map(item => item.identity))
      if replaced.keys() is [identity] { head.identity = identity }
      written_out.push(head)
    }

    items = fates_of(
      items.filter(item => repeats.all(each => each.identity != item.identity)),
      order,
    ) + repeats
    added = fates_of(added, order) + new_items(order)
    taken.extend(
      items.filter(item => not model.items.any(was => was.stands_as(item))).map(item => item.path)
    )
  }

  // A number can also be taken by a provision that's carried to it.
  taken.extend(added.map(item => item.path))
  for at, item in copy model.items {
    is_covered =
      model.items.any(each => each.doubts.has(act.number) and is_under(item.path, each.path))
    if taken.has(item.path) and not is_covered { model.items[at].doubts.add(act.number) }
  }

  model.failed[act.number] = (act.passed, written_out)
}

// Returns the set-aside acts that put the provision at `at` in doubt for this one.
fn Model.doubts_over(self, at: Int, act: Act) -> List<Int> {
  own = @items[at].doubts.keys().filter(other => @failed[other].0 <= act.passed)
  above =
    @items[..at].find_last_where(item => item.path.size < @items[at].path.size) else return own
  own + @doubts_over(above, act)
}

pub fn is_in_doubt(model: Model, name: Name, act: Act) -> Bool {
  at = model.span(name).0
  model.doubts_over(at, act).any(other => {
    quote = name.quote else return true
    (model.items + model.failed[other].1).any(
      item => item.identity != model.items[at].identity and item.fits(quote)
    )
  })
}

// A number that nothing has goes by the nearest one above it that something does.
pub fn leaves_in_doubt(model: Model, path: [Int], act: Act) -> Bool {
  if model.holders(path).is_empty() {
    return path.size > 1 and leaves_in_doubt(model, parent(path), act)
  }

  any at, item in model.items {
    item.path == path and not model.doubts_over(at, act).is_empty()
  }
}
