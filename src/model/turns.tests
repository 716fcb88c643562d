// An act's turn in the model, with each reason for setting it aside.
import ../orders { Act, Name, Order, Restatement }
import ./crossings { is_crossed, known_acts_to_come, was_renumbered_to }
import ./doubts { is_in_doubt, leaves_in_doubt, raise_doubts }
import ./late_flags { await_targets, await_words, note_words, spread_late_flags }
import ./state { Item, Model, Refused, Tie }
import ./ties { tie_citations }
import ./views { Views, has_moved_its_word }

// Returns false if the act is set aside.
pub fn enact(edit model: Model, act: Act, all: [Act]) -> Bool {
  model = model.after(act, all) catch _ {
    await_targets(edit model, act, all)
    await_words(edit model, act)
    raise_doubts(edit model, act)
    return false
  }

  true
}

fn Model.after(self, act: Act, all: [Act]) -> Model {
  var attempt = Attempt { model: self, act, all, views: Views.new(self, act, all), draft: self }
  for order in act.orders {
    if attempt.refuses(order) { fail Refused {} }
    attempt.obey(order)
  }

  note_words(edit attempt.draft, attempt.arrived)
  attempt.tie_cited_numbers()
  var draft = take attempt.draft
  spread_late_flags(edit draft)
  draft.applied.push(Act { ..act, orders: attempt.done })
  draft.outcomes[act.number] = (replace(edit draft.lost, Set()), replace(edit draft.held, Set()))
  draft
}

// An act that's partway through its turn. The orders in `done` have made `draft` out of `model`.
type Attempt {
  model: read Model,
  act: read Act,
  all: [Act],
  views: Views,
  draft: Model,
  done: List<Order> = [],
  // The provisions that those orders have given numbers, with those numbers.
  arrived: List<Item> = [],
}

// These are the reasons besides those that `Model.obey` finds, such as a missing target.
fn Attempt.refuses(self, order: Order) -> Bool {
  @has_lost_its_word(order) or order.targets().any(target => {
    @has_changed_hands(target)
      or @has_fitted_a_twin(target)
      or @is_left_in_doubt(target)
      or @reaches_a_newcomer(target)
  })
}

fn Attempt.has_changed_hands(self, target: Name) -> Bool {
  not @views.settle(target)
    and is_crossed(@model, target.path, @act.orders[..@done.size], @act, @all)
}

// This holds even if the act has spelled the number out.
fn Attempt.has_fitted_a_twin(self, target: Name) -> Bool {
  has_twin = @draft.holders(target.path).size > 1 or @model.holders(target.path).size > 1
  target.quote is not none and has_twin and not @views.settle(target)
}

fn Attempt.is_left_in_doubt(self, target: Name) -> Bool { is_in_doubt(@draft, target, @act) }

// A number alone never reaches a provision that was renumbered to it unseen.
fn Attempt.reaches_a_newcomer(self, target: Name) -> Bool {
  target.quote is none and was_renumbered_to(@views.by_lines, target.path, @act)
}

fn Attempt.has_lost_its_word(self, order: Order) -> Bool {
  @act.passed < @act.effective
    and order is :reword(name)
    and has_moved_its_word(@views.by_lines, name, @views.versions[0])
}

fn Attempt.obey(edit self, order: Order) {
  @views.obey(order)
  (place, before) = (@done.size, copy @draft.items)
  @done.push(@model.with_ambiguous(@draft, place, @act, @all))
  @draft.obey(@done[place])
  @draft.note_numbers(before, @act)
  @draft.note_arrivals(before)
  newly = @draft.items.filter(item => not before.any(was => was.stands_as(item)))
  note_words(edit @draft, newly)
  @arrived.append(newly)
}

// Returns the act's order at `place`, with the numbers that it couldn't use as targets. `draft` is
// the statute as the earlier orders have left it.
fn Model.with_ambiguous(self, draft: Model, place: Int, act: Act, all: [Act]) -> Order {
  :restate(name, restatement) = act.orders[place] else return act.orders[place]
  ambiguous = draft.items.map(item => item.path).filter(path => {
    draft.holders(path).size > 1
      or is_crossed(self, path, act.orders[..place], act, all)
      or is_in_doubt(draft, Name { path }, act)
  })

  :restate(name, Restatement { ..restatement, ambiguous })
}

fn Attempt.tie_cited_numbers(edit self) {
  (act, all) = (@act, @all)
  cited = Set.of(@draft.items.map(item => item.cites))
  doubted = cited.filter(path => leaves_in_doubt(@draft, path, act))
  crossed = cited.filter(
    path => is_crossed(@model, path, act.orders, act, all)
      or was_renumbered_to(@views.by_lines, path, act)
  )
  tie_citations(edit @draft, act, crossed, path => {
    if doubted.has(path) { return Tie.lost }
    if not crossed.has(path) { return none }
    seen = known_acts_to_come(act, all)
      .filter(other => other.orders.any(order => order.gives_out(path) or order.takes_away(path)))
    if seen.last() is some(last) { Tie.waiting(last.number) } else { Tie.lost }
  })
}
