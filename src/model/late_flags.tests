// Where the model flags a set-aside act after its turn.
import ../orders { Act }
import ./crossings { known_acts_to_come, traced }
import ./state { Item, Model }

pub fn await_targets(edit model: Model, act: Act, all: [Act]) {
  to_come = known_acts_to_come(act, all).flat_map(other => other.orders)
  for place, order in act.orders {
    for target in order.targets() {
      var paths = traced(target.path, act.orders[..place])
        .filter(path => to_come.any(each => each.gives_out(path)))
      if model.named(target).is_empty() { paths.push(target.path) }
      for path in paths { model.awaited.push((act.number, path, model.holders(path))) }
    }
  }
}

pub fn await_words(edit model: Model, act: Act) {
  var draft = copy model
  for order in act.orders {
    {
      if order is :reword(name) {
        (start, end) = draft.span(name)
        if not draft.items[start..end].any(item => item.is_old) {
          model.wordless.push((act.number, name.path))
        }
      }

      draft.obey(order)
    } catch _ {}
  }
}

// `arrived` has provisions with the numbers that they've just been given.
pub fn note_words(edit model: Model, arrived: [Item]) {
  for at, item in copy model.items {
    if not arrived.any(each => each.stands_as(item)) { continue }
    following = copy model.items[at + 1..]
    size = following.find_where(each => each.path.size <= item.path.size) else following.size
    if not item.is_old and not following[..size].any(each => each.is_old) { continue }
    for (act, path) in model.wordless {
      if path == item.path { model.items[at].answers.add(act) }
    }
  }
}

pub fn spread_late_flags(edit model: Model) {
  for at in 0..model.items.size {
    (answers, depth) = (copy model.items[at].answers, model.items[at].path.size)
    model.items[at].late_flags.add_all(answers)
    for edit item in model.items[at + 1..] {
      if item.path.size <= depth { break }
      item.late_flags.add_all(answers)
    }
  }
}
