// The statute that generated tests start from, and their amendments, written out as files.
import ./sources { Source }
import ./timeline { Timeline }

// A number's labels, so [1, 2] is 1(2).
pub type Address = List<Int>

// New wording. With `has_part` it has a subdivision (1), which cites the same number.
pub data Body { name: Text, cites: Address, has_part: Bool = false }

pub type Order =
  | insert(Address, Body)
  | replace(Address, Body)
  | reword(Address)
  | repeal(Address)
  | renumber(List<(Address, Int)>)
  | move(Address, to: Address)

pub data Act { number: Int, passed: Int, effective: Int, orders: List<Order> }

pub fn written(path: [Int]) -> Text { "{path[0]}" + path[1..].map(label => "({label})").join("") }

pub fn parent(path: [Int]) -> Address { path[..path.size - 1] }

// Returns the provisions that the order changes, or that it puts another under.
pub fn Order.targets(self) -> List<Address> {
  match self {
    :insert(at, _) => if at.size == 1 { [] } else { [parent(at)] }
    :replace(at, _) | :reword(at) | :repeal(at) => [at]
    :renumber(pairs) => pairs.map(pair => pair.0)
    :move(at, to) => if to.size == 1 { [at] } else { [at, parent(to)] }
  }
}

// Every provision reads "NAME old [CITATION]", and has a name of its own.
fn Body.text(self, path: [Int]) -> Text {
  text = "\n {@name} old [{written(@cites)}]"
  if not @has_part { return text }
  "{text}\nsection {written(path)}(1)\n {@name}p old [{written(@cites)}]"
}

fn Order.text(self) -> Text {
  match self {
    :insert(at, body) => "insert {written(at)}{body.text(at)}"
    :replace(at, body) => "replace {written(at)}{body.text(at)}"
    :reword(at) => "in {written(at)} replace \"old\" with \"new\""
    :repeal(at) => "repeal {written(at)}"
    :renumber(pairs) => "renumber "
      + pairs.map(((at, label)) => "{written(at)} as {written(parent(at) + [label])}").join(", ")
    :move(at, to) => "renumber {written(at)} as {written(to)}"
  }
}

pub fn first_provisions() -> List<(Address, Body)> {
  [
    ([1], Body { name: "a", cites: [2] }),
    ([1, 1], Body { name: "b", cites: [3, 1] }),
    ([1, 1, 1], Body { name: "g", cites: [1, 1, 2] }),
    ([1, 1, 2], Body { name: "h", cites: [3, 1, 1] }),
    ([1, 2], Body { name: "c", cites: [1, 1] }),
    ([2], Body { name: "d", cites: [3] }),
    ([3], Body { name: "e", cites: [4] }),
    ([3, 1], Body { name: "f", cites: [1, 2] }),
    ([3, 1, 1], Body { name: "i", cites: [2, 1] }),
  ]
}

// Each act has a file of its own, and starts with the line `opening`.
pub fn timeline_of(acts: [Act], more_sections: Str = "", opening: Str = "") -> Timeline {
  sections = first_provisions().map(((at, body)) => "section {written(at)}{body.text(at)}\n")
  statute = "statute: Quay Act\neffective: 2000-01-01\n{sections.join("")}{more_sections}"
  var files: List<Source> = [Source { name: "statute", text: statute }]
  for act in acts.sorted_by(each => each.number) {
    var text = "amendment {act.number}: Act\npassed: {act.passed}-01-01\n"
    text.add("effective: {act.effective}-01-01\n{opening}")
    for order in act.orders { text.add("\n{order.text()}") }
    files.insert(0, Source { name: "act", text })
  }

  sources.read(files)
}
