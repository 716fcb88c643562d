// Ties each of the model's citations to its provision.
import ../orders { Act, Address, parent }
import ./state { Item, Model, Replaced, Tie }

fn Model.tie_to_holder(self, path: [Int]) -> Tie {
  if @holders(path) is [identity] { :to(identity) } else { :lost }
}

// `doubt` is what a new citation gets if its number has changed hands, and has never been used.
pub fn ties_for(model: Model, item: Item, act: Int, doubt: Tie?) -> List<Tie> {
  var ties = List<Tie>()
  for level in 0..item.cites.size {
    path = copy item.cites[..level + 1]
    ties.push(match item.ties.get(level) {
      none if path == item.cites and doubt is some(tie) => if model.used.has(path) {
        :lost
      } else {
        tie
      }
      none => if model.used.has(path) { model.tie_to_holder(path) } else { :waiting(none) }
      // The wait ends with the first act to use the number, which has to insert it under the parent
      // that was meant.
      some(:waiting(for_act)) if model.used.has(path) => {
        has_its_parent = level == 0
          or ties[level - 1] is :to(_) and ties[level - 1] == model.tie_to_holder(parent(path))
        is_awaited = (for_act else act) == act and not model.renumbered_to.has(path)
        if has_its_parent and is_awaited { model.tie_to_holder(path) } else { :lost }
      }
      some(tie) => tie
    })
  }

  ties
}

fn Model.was_passed_after(self, writer: Int?, act: Act) -> Bool {
  writer is some(turn) and @applied[turn].passed > act.passed
}

// True if `path` is where the renumberings that were passed by the time of the act have taken the
// provision that the replaced citation was written for.
fn Model.is_correction(self, path: Address, replaced: Replaced, act: Act) -> Bool {
  :to(identity) = replaced.tie else return false
  if @holders(path) != [identity] { return false }
  var known = Set.of([replaced.cites])
  for each in @handouts.filter(handout => handout.identity == identity) {
    is_later = each.passed > act.passed
    if each.turn <= (replaced.writer else -1) {
      if is_later and @was_passed_after(replaced.writer, act) { return false }
    } else if not is_later and each.from is some(from) and known.has(from) {
      known.add(each.to)
    }
  }

  known.has(path)
}

// `crossed` has the numbers cited that changed hands between the act's dates.
pub fn tie_citations(
  edit model: Model,
  act: Act,
  crossed: Set<Address>,
  doubt: fn(Address) -> Tie?,
) {
  for at in 0..model.items.size {
    var item = copy model.items[at]
    if item.is_repeated and crossed.has(item.cites) and model.was_passed_after(item.writer, act) {
      (item.ties, item.writer) = (item.cites.map(_ => Tie.lost), model.applied.size)
    }

    if item.ties.is_empty() { item.writer = model.applied.size }
    is_correction =
      item.replaced is some(replaced) and model.is_correction(item.cites, replaced, act)
    ties = ties_for(model, item, act.number, if is_correction { none } else { doubt(item.cites) })
    model.items[at] = Item { ..item, ties, replaced: none, is_repeated: false }
  }
}
