// Generates amendments to the statute in orders.tests.
import ./model/state { Model, items_of }
import ./model/turns { enact }
import ./orders { Act, Address, Body, Line, Name, Order, Place, Restatement, parent }

// A random number seldom names anything in a deep statute. So what's generated is a sketch, whose
// numbers are mostly picked from the provisions that the earlier acts have left.
pub data Sketches { acts: ActSketches, has_leads: Bool }
type ActSketches = List<Sketch> where it.size <= 12

// It's passed `lead` years before it takes effect, so one with a negative lead is retroactive.
data Sketch { effective: Year, lead: Lead, strokes: Strokes }

// With so few labels, instructions often meet.
type Label = Int where 1 <= it <= 5
type Year = Int where 2001 <= it <= 2004
type Lead = Int where -3 <= it <= 3
type Strokes = List<Stroke> where 1 <= it.size <= 4
type Stray = List<Label> where 1 <= it.size <= 3

type Kind =
  | insert
  | replace
  | restate
  | reword
  | retitle
  | repeal
  | renumber
  | renumber_two
  | swap
  | move

type Side = last | under | inside | after | before

type Quoting =
  | nothing
  | number_alone
  | heading
  | shared_word
  | two_words
  | all_words
  | half_a_word
  | wrong

// `other` is the second provision to renumber, or the one that a place is given by.
data Stroke {
  kind: Kind,
  subject: Aim,
  other: Aim,
  side: Side,
  label: Label,
  cites: Aim,
  has_part: Bool,
  edits: Edits,
}

// A restatement starts from the provision as it stands, and makes these changes to its lines.
type Edits = List<(Edit, Pick)> where it.size <= 3
type Edit = rename | recite | drop | relabel | repeat | add | say_was | hoist

pub data Aim { pick: Pick, stray: Stray, quoting: Quoting }
type Pick = Int where 0 <= it <= 23

// Some picks go to a number that one of the act's own orders, in `done`, has given out.
fn Model.aim(self, aim: Aim, done: [Order] = []) -> Name {
  if aim.pick > 20 or @items.is_empty() { return Name { path: aim.stray.map(label => Int(label)) } }
  own = @items.filter(item => done.any(order => order.gives_out(item.path)))
  choices = if aim.pick > 12 and not own.is_empty() { own } else { @items }
  item = choices[aim.pick % choices.size]
  quote: Text? = match aim.quoting {
    :nothing | :number_alone => none
    :heading => item.heading
    :shared_word => "The"
    :two_words => "The {item.name}"
    :all_words => item.words()
    :half_a_word => "The {item.name} {if item.is_old { "ol" } else { "ne" }}"
    :wrong => ["old", "Of", "The a"][aim.pick % 3]
  }

  Name { path: item.path, quote }
}

// Returns the number that it picks from the statute as enacted.
pub fn Aim.first_path(self) -> Address { Model.new().aim(self).path }

fn Model.restatement_for(self, stroke: Stroke, subject: Name, body: Body) -> Order {
  // Most provisions have no subdivisions, so it often takes the whole section.
  is_whole = stroke.has_part and subject.path.size > 1
  name = if is_whole { Name { path: [subject.path[0]] } } else { subject }
  (start, end) = @span(name) catch _ { (0, 0) }
  items = if start == end { items_of(name.path, body) } else { copy @items[start..end] }
  var lines = items.map(item => Line {
    identity: "",
    path: item.path,
    heading: item.heading,
    name: item.name,
    is_old: item.is_old,
    cites: item.cites,
  })

  for (change, pick) in stroke.edits {
    source = items[max(stroke.other.pick % items.size, min(1, items.size - 1))]
    quote: Text? = if stroke.other.quoting is :heading | :two_words { source.heading } else { none }
    was: Name? = if source.path == name.path { none } else { Name { path: source.path, quote } }
    edit_lines(edit lines, change, (pick + 1) % lines.size, stroke.label, body, was)
  }

  for at in 0..lines.size { lines[at].identity = "{body.name}r{at}" }
  :restate(name, Restatement { lines })
}

fn edit_lines(edit lines: List<Line>, change: Edit, at: Int, label: Int, body: Body, was: Name?) {
  line = copy lines[at]
  end = at
    + 1
    + (lines[at + 1..].find_where(each => each.path.size <= line.path.size)
      else lines.size - at - 1)
  match change {
    :rename => lines[at].name = body.name
    :recite => lines[at].cites = body.cites
    :add =>
      lines.insert(end, Line { ..line, path: line.path + [label], name: body.name, was: none })
    _ if at == 0 => {}
    :drop => lines.remove_range(at, end)
    :relabel => for edit each in lines[at..end] { each.path[line.path.size - 1] = label }
    :repeat => lines.insert(end, Line { ..line, path: parent(line.path) + [label] })
    :say_was => lines[at].was = was
    :hoist => {
      lines[at].was = Name { path: line.path }
      to = lines[0].path + [label]
      moved = lines[at..end].map(each => Line { ..each, path: to + each.path[line.path.size..] })
      lines.remove_range(at, end)
      lines.append(moved)
    }
  }
}

fn Model.order_for(self, stroke: Stroke, name: Str, done: [Order]) -> Order {
  (subject, other) = (@aim(stroke.subject, done), @aim(stroke.other, done))
  body = Body { name, cites: @aim(stroke.cites, done).path, has_part: stroke.has_part }
  label = Int(stroke.label)
  (to, place): (Address, Place) = match stroke.side {
    :last => ([label], :unsaid)
    :under => (other.path + [label], :unsaid)
    :inside => (other.path + [label], :inside(other))
    :after => (parent(other.path) + [label], :after(other))
    :before => (parent(other.path) + [label], :before(other))
  }

  own_label = subject.path[subject.path.size - 1]
  match stroke.kind {
    :insert => :insert(to, place, body)
    :replace => :replace(subject, body)
    :restate => @restatement_for(stroke, subject, body)
    :reword => :reword(subject)
    :retitle => :retitle(subject, "On {name}")
    :repeal => :repeal(subject)
    :renumber => :renumber([(subject, label)])
    :renumber_two => :renumber([(subject, label), (other, own_label)])
    :swap => {
      sibling = own_label % 2 + 1
      :renumber([(subject, sibling), (Name { path: parent(subject.path) + [sibling] }, own_label)])
    }
    :move => if place is :unsaid and parent(to) == parent(subject.path) {
      :renumber([(subject, label)])
    } else {
      :move(subject, to, place)
    }
  }
}

// Returns the acts in the order that they apply.
pub fn Sketches.filled_in(self) -> List<Act> {
  var acts = List.filled_by(@acts.size, number => {
    Sketch { effective, lead, .. } = @acts[number]
    Act {
      number,
      passed: if @has_leads { effective - lead } else { effective },
      effective,
      orders: [],
    }
  })

  acts.sort_by(act => (act.effective, act.passed, act.number))
  var model = Model.new()
  for edit act in acts {
    var draft = copy model
    for place, stroke in @acts[act.number].strokes {
      order = draft.order_for(stroke, "n{act.number}x{place}", act.orders)
      draft.obey(order) catch _ {}
      act.orders.push(order)
    }

    _ = enact(edit model, act, [])
  }

  acts
}

// Most sketched acts are set aside, and few meet a restatement. These acts are short, about half
// of their orders are restatements, and they aim at section 1 and its subdivisions.
pub data Restatings { acts: [Sketch; 4] }

pub fn Restatings.filled_in(self) -> List<Act> {
  var acts: List<Sketch> = copy @acts[..]
  for edit act in acts {
    var strokes: List<Stroke> =
      copy act.strokes.first_items(if act.strokes.size == 2 { 2 } else { 1 })
    for edit stroke in strokes {
      if stroke.has_part { stroke.kind = :restate }
      stroke.subject = stroke.subject.narrowed()
      stroke.other = stroke.other.narrowed()
      stroke.cites = stroke.cites.narrowed()
    }

    act.strokes = strokes
  }

  Sketches { acts, has_leads: true }.filled_in()
}

fn Aim.narrowed(self) -> Aim {
  quoting = if @quoting is :half_a_word | :all_words { Quoting.nothing } else { @quoting }
  Aim { ..self, pick: @pick % 5, quoting }
}
