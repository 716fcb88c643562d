// The statute that generated tests start from, and their amendments, written out as files.
import ./sources { Source }
import ./timeline { Timeline }

// A number's labels, so [1, 2] is 1(2).
pub type Address = List<Int>

// `quote` is meant to be its heading or its opening words.
pub data Name { path: Address, quote: Text? = none }

// With `unsaid`, a provision goes last under its parent.
pub type Place = after(Name) | before(Name) | inside(Name) | unsaid

// New wording. With `has_part` it has a subdivision (1), which cites the same number.
pub data Body { name: Text, cites: Address, has_part: Bool = false }

// One provision in a restatement. It has this `identity` if it pairs with none.
pub data Line {
  identity: Text,
  path: Address,
  heading: Text,
  name: Text,
  is_old: Bool = true,
  cites: Address,
  was: Name? = none,
}

// The first line is the target's. The model fills in `ambiguous` at the act's turn.
pub data Restatement { lines: List<Line>, ambiguous: List<Address> = [], is_to_come: Bool = false }

pub type Order =
  | insert(Address, Place, Body)
  | replace(Name, Body)
  | restate(Name, Restatement)
  | reword(Name)
  | retitle(Name, heading: Text)
  | repeal(Name)
  | renumber(List<(Name, Int)>)
  | move(Name, to: Address, Place)

pub data Act { number: Int, passed: Int, effective: Int, orders: List<Order> }

pub fn written(path: [Int]) -> Text { "{path[0]}" + path[1..].map(label => "({label})").join("") }

pub fn parent(path: [Int]) -> Address { path[..path.size - 1] }

pub fn is_under(path: [Int], outer: [Int]) -> Bool { path.first_items(outer.size) == outer }

// True if this act was law on the day that the other was passed.
pub fn Act.is_known_to(self, other: Act) -> Bool { max(@passed, @effective) <= other.passed }

// Returns the provision that one numbered `path` is to go beside or under.
pub fn Place.anchor(self, path: [Int]) -> Name? {
  match self {
    :after(name) | :before(name) | :inside(name) => name
    :unsaid => if path.size == 1 { none } else { Name { path: parent(path) } }
  }
}

// Returns the provisions that the order changes, or that it puts another beside or under.
pub fn Order.targets(self) -> List<Name> {
  match self {
    :insert(at, place, _) => if place.anchor(at) is some(anchor) { [anchor] } else { [] }
    :replace(name, _) | :reword(name) | :retitle(name, _) | :repeal(name) => [name]
    :restate(name, restatement) => [name] + restatement.lines.filter_map(line => line.was)
    :renumber(pairs) => pairs.map(pair => pair.0)
    :move(name, to, place) => if place.anchor(to) is some(anchor) { [name, anchor] } else { [name] }
  }
}

// A restatement whose turn is still to come pairs nothing.
pub fn Order.to_come(self) -> Order {
  :restate(name, restatement) = self else return self
  :restate(name, Restatement { ..restatement, is_to_come: true })
}

// Returns the old and new numbers of the provisions that it names, where the two differ.
fn Order.new_paths(self) -> List<(Address, Address)> {
  paths: List<(Address, Address)> = match self {
    :move(name, to, _) => [(name.path, to)]
    :renumber(pairs) => pairs.map(((name, label)) => (name.path, parent(name.path) + [label]))
    else => []
  }

  paths.filter(((from, to)) => from != to)
}

pub fn Order.takes_away(self, path: [Int]) -> Bool {
  match self {
    :replace(name, _) | :restate(name, _) => is_under(path, name.path) and path != name.path
    :repeal(name) => is_under(path, name.path)
    :renumber(_) | :move(_, _, _) => @new_paths().any(((from, _)) => is_under(path, from))
    :insert(_, _, _) | :reword(_) | :retitle(_, _) => false
  }
}

pub fn Order.gives_out(self, path: [Int]) -> Bool {
  match self {
    :insert(at, _, _) => is_under(path, at)
    :replace(name, body) => body.has_part and is_under(path, name.path + [1])
    :restate(_, restatement) => restatement.lines[1..].any(line => is_under(path, line.path))
    :renumber(_) | :move(_, _, _) => @new_paths().any(((_, to)) => is_under(path, to))
    :repeal(_) | :reword(_) | :retitle(_, _) => false
  }
}

pub fn Order.spells_out(self, path: [Int]) -> Bool {
  match self {
    :insert(at, _, body) => path == at or body.has_part and path == at + [1]
    :replace(name, body) => body.has_part and path == name.path + [1]
    :restate(_, restatement) => restatement.lines[1..].any(line => line.path == path)
    :move(_, _, _) => @new_paths().any(((_, to)) => path == to)
    :renumber(_) => not @takes_away(parent(path)) and @new_paths().any(((_, to)) => path == to)
    :repeal(_) | :reword(_) | :retitle(_, _) => false
  }
}

fn Name.text(self) -> Text {
  if @quote is some(quote) { "{written(@path)} \"{quote}\"" } else { written(@path) }
}

fn Place.text(self) -> Text {
  match self {
    :after(name) => " after {name.text()}"
    :before(name) => " before {name.text()}"
    :inside(name) => " in {name.text()}"
    :unsaid => ""
  }
}

// Every provision has its own name. It's headed "Of NAME", and reads "The NAME old [CITATION]".
fn Body.text(self, path: [Int]) -> Text {
  text = ": Of {@name}\n The {@name} old [{written(@cites)}]"
  if not @has_part { return text }
  "{text}\nsection {written(path)}(1): Of {@name}p\n The {@name}p old [{written(@cites)}]"
}

// Returns all that follows its number.
fn Line.text(self) -> Text {
  was = if @was is some(name) { " was {name.text()}" } else { "" }
  "{was}: {@heading}\n The {@name} {if @is_old { "old" } else { "new" }} [{written(@cites)}]"
}

fn Order.text(self) -> Text {
  match self {
    :insert(at, place, body) => "insert {written(at)}{place.text()}{body.text(at)}"
    :replace(name, body) => "replace {name.text()}{body.text(name.path)}"
    :restate(name, Restatement { lines, .. }) => "restate {name.text()}{lines[0].text()}"
      + lines[1..].map(line => "\nsection {written(line.path)}{line.text()}").join("")
    :reword(name) => "in {name.text()} replace \"old\" with \"new\""
    :retitle(name, heading) => "retitle {name.text()}: {heading}"
    :repeal(name) => "repeal {name.text()}"
    :renumber(pairs) => "renumber "
      + pairs
        .map(((name, label)) => "{name.text()} as {written(parent(name.path) + [label])}")
        .join(", ")
    :move(name, to, place) => "renumber {name.text()} as {written(to)}{place.text()}"
  }
}

pub fn first_provisions() -> List<(Address, Body)> {
  [
    ([1], Body { name: "a", cites: [2] }),
    ([1, 1], Body { name: "b", cites: [3, 1] }),
    ([1, 1, 1], Body { name: "g", cites: [1, 1, 2] }),
    ([1, 1, 2], Body { name: "h", cites: [3, 1, 1] }),
    ([1, 2], Body { name: "c", cites: [1, 1] }),
    ([2], Body { name: "d", cites: [3] }),
    ([3], Body { name: "e", cites: [4] }),
    ([3, 1], Body { name: "f", cites: [1, 2] }),
    ([3, 1, 1], Body { name: "i", cites: [2, 1] }),
  ]
}

// Each act has a file of its own, and starts with the line `opening`.
pub fn timeline_of(acts: [Act], more_sections: Str = "", opening: Str = "") -> Timeline {
  sections = first_provisions().map(((at, body)) => "section {written(at)}{body.text(at)}\n")
  statute = "statute: Quay Act\neffective: 2000-01-01\n{sections.join("")}{more_sections}"
  var files: List<Source> = [Source { name: "statute", text: statute }]
  for act in acts.sorted_by(each => each.number) {
    var text = "amendment {act.number}: Act\npassed: {act.passed}-01-01\n"
    text.add("effective: {act.effective}-01-01\n{opening}")
    for order in act.orders { text.add("\n{order.text()}") }
    files.insert(0, Source { name: "act", text })
  }

  sources.read(files)
}
