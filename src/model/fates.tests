// What orders that may never be carried out could make of each provision in the model.
import ../orders { Act, Address, Name, Order, is_under }
import ./state { Item, Model, item_of, items_of, new_items }

fn Item.may_be_under(self, name: Name) -> Bool {
  is_under(@path, name.path) and (@path != name.path or @is_named(name))
}

fn Item.may_escape(self, name: Name) -> Bool { name.quote is not none and @path != name.path }

// Returns what an order could make of one provision, whatever else is in the statute.
fn Item.fates(self, order: Order) -> List<Item> {
  if order is :insert(_, _, _) { return [self] }
  if order is :renumber(pairs) {
    var paths: List<Address> = [[]]
    for level, label in @path {
      here = pairs.filter(((name, _)) => name.path.size == level + 1 and @may_be_under(name))
      var labels = here.map(pair => pair.1)
      if here.all(pair => @may_escape(pair.0)) { labels.push(label) }
      paths = paths.flat_map(path => labels.map(each => path + [each]))
    }

    return paths.map(path => Item { ..self, path })
  }

  name = order.targets()[0]
  if not @may_be_under(name) { return [self] }
  fates: List<Item> = match order {
    :replace(_, body) if @path == name.path => [
      Item { ..items_of(@path, body)[0], identity: @identity },
    ]
    :restate(_, restatement) if @path == name.path => [
      Item { ..item_of(restatement.lines[0]), identity: @identity },
    ]
    :replace(_, _) | :restate(_, _) | :repeal(_) => []
    :retitle(_, heading) if @path == name.path => [Item { ..self, heading }]
    :reword(_) => [Item { ..self, is_old: false }]
    :move(_, to, _) => [Item { ..self, path: to + @path[name.path.size..] }]
    else => [self]
  }

  if @may_escape(name) { fates + [self] } else { fates }
}

fn without_repeats(items: [Item]) -> List<Item> {
  Map
    .of(items, item => ("{item.identity} {item.path} {item.heading} {item.words()}", item))
    .values()
}

pub fn fates_of(items: [Item], order: Order) -> List<Item> {
  without_repeats(items.flat_map(item => item.fates(order)))
}

// Returns every form that a provision could take, if each of the acts may be set aside.
pub fn possibilities(model: Model, acts: [Act]) -> List<Item> {
  if acts.is_empty() { return [] }
  var possible = copy model.items
  for act in acts {
    var items = copy possible
    for order in act.orders { items = fates_of(items, order) + new_items(order) }
    possible = without_repeats(possible + items)
  }

  possible
}
