// Compares the program with the plain model in model/, on generated amendments.
import ./app { App }
import ./edition { Edition }
import ./helpers { day }
import ./model/state { Model }
import ./model/turns { enact }
import ./orders { Act, Body, Name, Order, timeline_of, written }
import ./provisions { Id }
import ./sketches { Restatings, Sketches }
import ./tree { Tree }
import ./wording

fn expect_agreement(model: Model, edition: Edition) {
  in_force = edition.law.provisions.filter(each => each.is_in_force)
  expect in_force.map(each => "{each.number} {each.heading}: {wording.plain_text(each.wording)}")
    == model.items.map(item => "{written(item.path)} {item.heading}: {item.words()}")

  var identity_of = Map<Id, Text>()
  for at, item in model.items { identity_of[in_force[at].id] = item.identity }
  for at, item in model.items {
    [reference] = edition.references_from(in_force[at].id) else panic("each has one citation")
    holders = model.holders(item.cites)
    expect "{reference.citation.number}" == written(item.cites)
    expect reference.holders.map(id => identity_of[id]) == holders
    expect edition.is_twin(in_force[at].id) == (model.holders(item.path).size > 1)
    if item.ties.last() is some(:to(identity)) {
      expect reference.is_flagged() == (holders != [identity])
      meant = model.items.find_where(each => each.identity == identity)
      expect reference.meant is some(id) and in_force.find_where(each => each.id == id) == meant
    } else {
      expect reference.is_flagged() and reference.meant is none
    }
  }
}

fn expect_same_as_model(acts: [Act]) {
  timeline = timeline_of(acts)
  var model = Model.new(), set_aside = List<Int>()
  for year in 2001..=2004 {
    expect_agreement(model, Edition.new(timeline, day("{year - 1}-12-31")))
    for act in acts {
      if act.effective == year and not enact(edit model, act, acts) { set_aside.push(act.number) }
    }

    edition = Edition.new(timeline, day("{year}-01-01"))
    expect_agreement(model, edition)
    expect edition.set_aside.map(step => timeline.maker_of(step).number) == set_aside
  }
}

test "the text, the set-aside amendments and the flagged references match the model" (
  sketches: Sketches,
) {
  expect_same_as_model(sketches.filled_in())
}

test "the law and the late flags match the model when the amendments keep restating one section" (
  restatings: Restatings,
) {
  acts = restatings.filled_in()
  expect_same_as_model(acts)
  expect_same_late_flags(acts)
}

// The statute cites 4 and 2(1), which nothing has yet.
fn each_contest_for_a_number(name: Str) -> Order {
  (two, three, four) = (Name { path: [2] }, Name { path: [3] }, Name { path: [4] })
  body = Body { name, cites: [4, 1] }
  each(
    Order.insert([4], :before(three), body),
    Order.insert([4], :unsaid, Body { ..body, has_part: true }),
    Order.insert([2, 1], :unsaid, body),
    Order.repeal(four),
    Order.renumber([(three, 4)]),
    Order.renumber([(three, 4), (four, 3)]),
    Order.renumber([(two, 3), (three, 2)]),
  )
}

// Generated acts seldom do several things to one number that's being waited for.
test "any three instructions that contend for a number match the model, in one amendment or two" {
  all: List<Order> = ["x", "y", "z"].map(name => each_contest_for_a_number(name))
  split = each(1..=3)
  var acts: List<Act> = [Act { number: 1, passed: 2001, effective: 2001, orders: all[..split] }]
  if split < 3 {
    acts.push(Act { number: 2, passed: 2002, effective: 2002, orders: all[split..] })
  }

  expect_same_as_model(acts)
}

// The flags that an act gets at its own turn are taken from the program, and have their own tests
// in flags.tests.
fn expect_same_late_flags(acts: [Act]) {
  timeline = timeline_of(acts)
  var model = Model.new()
  for year in 2001..=2004 {
    for act in acts {
      if act.effective == year { _ = enact(edit model, act, acts) }
    }

    app = App.new(timeline, day("{year}-01-01"), day("{year}-01-01"))
    (edition, tree) = (app.edition, Tree.new(app))
    for order, provision in edition.law.provisions.filter(each => each.is_in_force) {
      at = edition.position(provision.id) else panic("it's in force")
      for step in edition.set_aside {
        at_turn = timeline.set_aside_at(step)?.concerns else panic("it was set aside")
        is_concerned = at_turn.has(provision.id)
          or model.items[order].late_flags.has(timeline.maker_of(step).number)
        expect edition.set_aside_among([at]).has(step) == (is_concerned or at_turn.is_empty())
        expect not is_concerned or tree.is_flagged(app, at)
      }
    }
  }
}

test "after its turn, a set-aside amendment is flagged on just the targets that have come since" (
  sketches: Sketches,
) {
  expect_same_late_flags(sketches.filled_in())
}

fn each_contest_for_words(name: Str) -> Order {
  (two, three) = (Name { path: [2] }, Name { path: [3] })
  each(
    Order.renumber([(two, 3), (three, 2)]),
    Order.renumber([(two, 4)]),
    Order.move(Name { path: [1, 2] }, [2], :unsaid),
    Order.insert([2], :unsaid, Body { name, cites: [1] }),
    Order.replace(two, Body { name, cites: [1], has_part: true }),
    Order.reword(Name { path: [1, 2] }),
    Order.reword(two),
  )
}

// No. 2 is set aside because No. 1 has already replaced the word.
test "the late flags for missed words match the model, whatever happens to the words and the number" {
  reword = Order.reword(Name { path: [2] })
  first = each(Order.reword(Name { path: [1, 2] }), Order.retitle(Name { path: [1] }, "Other"))
  all: List<Order> = ["x", "y", "z"].map(name => each_contest_for_words(name))
  split = each(0..=2)
  expect_same_late_flags([
    Act { number: 1, passed: 2001, effective: 2001, orders: [reword] },
    Act { number: 2, passed: 2002, effective: 2002, orders: [reword] },
    Act { number: 3, passed: 2003, effective: 2003, orders: [first] + all[..split] },
    Act { number: 4, passed: 2004, effective: 2004, orders: all[split..] },
  ])
}
