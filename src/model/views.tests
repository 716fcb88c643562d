// The versions of the statute that a drafter may have had in mind, as the model finds them.
import ../orders { Act, Name, Order }
import ./crossings { known_acts_to_come }
import ./fates { fates_of, possibilities }
import ./state { Item, Model }

// The other versions of the statute that an act's targets are tried on. Each is kept as the act's
// orders so far would leave it.
pub data Views {
  // The first is the one that its drafter saw.
  versions: List<Model>,
  // Every form that a provision could take in the acts that a retroactive one undoes.
  possible: List<Item>,
  // The statute at its turn. What the act itself restates is known by its line, whatever that pairs
  // with in each version.
  by_lines: Model,
}

pub fn Views.new(model: Model, act: Act, all: [Act]) -> Views {
  versions = model.as_seen_by(act, all) + model.since_passing(act)
  to_come = known_acts_to_come(act, all)
  possible = if to_come.any(other => other.changes_a_section_of(act)) {
    possibilities(versions[0], to_come)
  } else {
    []
  }

  Views { versions, possible, by_lines: model }
}

pub fn Views.obey(edit self, order: Order) {
  for edit version in @versions {
    version.obey(order.to_come()) catch _ {}
  }

  @by_lines.obey(order.to_come())
  @possible = fates_of(@possible, order)
}

// True if the target has a quote, and it fits no other provision in any of them.
pub fn Views.settle(self, target: Name) -> Bool {
  fitted = @versions.flat_map(version => version.named(target))
    + @possible.filter(item => item.is_named(target)).map(item => item.identity)
  target.quote is not none and fitted.all(meant => @by_lines.named(target) == [meant])
}

fn statute_with(acts: [Act]) -> Model {
  var seen = Model.new()
  for other in acts {
    var draft = copy seen
    {
      for order in other.orders { draft.obey(order) }
    } catch _ {
      continue
    }

    seen = draft
  }

  seen
}

// Returns the statute as the act's drafter knew it, from the act's turn to the day it was passed.
fn Model.as_seen_by(self, act: Act, all: [Act]) -> List<Model> {
  known = @applied.filter(each => each.is_known_to(act))
  later = known_acts_to_come(act, all)
    .map(other => Act { ..other, orders: other.orders.map(order => order.to_come()) })
  List.filled_by(later.size + 1, count => statute_with(known + later[..count]))
}

// Returns each earlier version of the statute that has been in force since the act was passed.
fn Model.since_passing(self, act: Act) -> List<Model> {
  first = @applied.count(each => each.effective <= act.passed)
  List.filled_by(@applied.size - first, count => statute_with(@applied[..first + count]))
}

// True if it would change a section that the other act names, or give out a number there.
fn Act.changes_a_section_of(self, other: Act) -> Bool {
  sections = other.orders.flat_map(order => order.targets()).map(name => name.path[0])
  @orders.any(order => match order {
    :insert(at, _, _) => sections.has(at[0])
    :move(name, to, _) => sections.has(name.path[0]) or sections.has(to[0])
    :renumber(pairs) => pairs.any(((name, label)) => {
      sections.has(name.path[0]) or name.path.size == 1 and sections.has(label)
    })
    else => sections.has(order.targets()[0].path[0])
  })
}

// Returns those that have the word to replace, of one provision and its subdivisions.
fn Model.with_old_word(self, identity: Str) -> List<Text> {
  start = @items.find_where(item => item.identity == identity) else return []
  following = @items[start + 1..]
  size = following.find_where(item => item.path.size <= @items[start].path.size) else following.size
  @items[start..start + 1 + size].filter(item => item.is_old).map(item => item.identity)
}

// True if the target had the word in `seen`, and now has it in a provision that didn't.
pub fn has_moved_its_word(model: Model, name: Name, seen: Model) -> Bool {
  identity = model.items[model.span(name).0].identity
  earlier = seen.with_old_word(identity)
  not earlier.is_empty() and model.with_old_word(identity).any(each => not earlier.has(each))
}
