// Tries generated rewordings of a provision that's full of citations, while the sections that they
// cite change numbers. The model follows README.md, and shares no code with the program.
import ./helpers { amendment, statute }
import ./provisions { Id }
import ./references { Reference }
import ./timeline { Timeline }

// The statute has a section with each of these, and section 9 cites them.
type Label = Int where 1 <= it <= 4
type Labels = List<Label> where it.size <= 5

type Shuffle = rotate(by: Label) | swap(Label, Label) | renumber(Label, to: Label) | repeal(Label)

// It quotes all but the first `skip` citations and the last `leave`, as far as there are any.
data Edit { skip: Margin, leave: Margin, labels: Labels }
type Margin = Int where 0 <= it <= 1

data Act { shuffle: Shuffle, edits: Edits, shuffles_last: Bool }
type Edits = List<Edit> where it.size <= 2

// `meant` is a section's position in the statute.
data Cite { label: Int, meant: Int? }

type Model {
  // Each section's label, or none once it's repealed.
  labels: List<Int?> = [1, 2, 3, 4],
  cites: List<Cite> = [],
  // Section 9 has one of these words on each side of every citation, and no two are alike.
  words: List<Text> = [],
}

fn words_around(labels: [Label], prefix: Str) -> List<Text> {
  List.filled_by(labels.size + 1, i => "{prefix}x{i}")
}

fn phrase(words: [Text], labels: [Int]) -> Text {
  var text = copy words[0]
  for at, label in labels { text.add(" [{label}] {words[at + 1]}") }
  text
}

fn Model.new(labels: [Label]) -> Model {
  Model {
    cites: labels.map(label => Cite { label, meant: label - 1 }),
    words: words_around(labels, "w"),
  }
}

fn Model.holder(self, label: Int) -> Int? {
  if @labels.count(each => each == label) != 1 { return none }
  @labels.find_where(each => each == label)
}

// Returns the instruction, which names each section by its heading as well.
fn Model.shuffle(edit self, shuffle: Shuffle) -> Text {
  var pairs = List<Text>()
  for section, held in copy @labels {
    label = held else continue
    new_label: Int = match shuffle {
      :rotate(by) => (label + by - 1) % 4 + 1
      :swap(a, b) => if label == a { b } else if label == b { a } else { label }
      :renumber(from, to) => if label == from { to } else { label }
      :repeal(gone) => {
        if label != gone { continue }
        @labels[section] = none
        return "repeal {label} \"S{section}\""
      }
    }

    @labels[section] = new_label
    pairs.push("{label} \"S{section}\" as {new_label}")
  }

  if pairs.is_empty() { "retitle 9: Citations" } else { "renumber {pairs.join(", ")}" }
}

data Quote { was: List<Cite>, now: List<Int> }

// Returns where in `others` the label at `at` has the same repeat.
fn counterpart(labels: [Int], at: Int, others: [Int]) -> Int? {
  repeat = labels[..at].count(label => label == labels[at])
  List.filled_by(others.size, i => i).filter(i => others[i] == labels[at]).get(repeat)
}

fn Quote.old_labels(self) -> List<Int> { @was.map(cite => cite.label) }

// Returns the old citations that the new one at `at` could be correcting.
fn Model.sources(self, quote: Quote, at: Int) -> List<Int> {
  holder = @holder(quote.now[at]) else return []
  List
    .filled_by(quote.was.size, i => i)
    .filter(i => quote.was[i].label != quote.now[at] and quote.was[i].meant == holder)
}

fn Quote.is_in_place(self, at: Int) -> Bool {
  @was.size == @now.size and @was[at].label == @now[at]
}

fn Model.is_correction(self, quote: Quote, at: Int, asking: [Int] = []) -> Bool {
  if asking.has(at) or quote.is_in_place(at) { return false }
  @sources(quote, at).any(source => {
    own = counterpart(quote.now, at, quote.old_labels()) else return true
    source_now = counterpart(quote.old_labels(), source, quote.now) else return true
    (source < own) != (source_now < at) or @is_correction(quote, source_now, asking + [at])
  })
}

fn Model.tie(self, quote: Quote, at: Int) -> Cite {
  afresh = Cite { label: quote.now[at], meant: @holder(quote.now[at]) }
  if @is_correction(quote, at) { return afresh }
  if quote.is_in_place(at) and not @sources(quote, at).is_empty() { return quote.was[at] }
  if counterpart(quote.now, at, quote.old_labels()) is some(own) { quote.was[own] } else { afresh }
}

// Returns the instruction.
fn Model.reword(edit self, change: Edit, name: Str) -> Text {
  start = min(change.skip, @cites.size)
  end = max(@cites.size - change.leave, start)
  quote = Quote { was: copy @cites[start..end], now: change.labels.map(label => Int(label)) }
  words = words_around(change.labels, name)
  before = phrase(@words[start..end + 1], quote.old_labels())
  @cites = @cites[..start] + List.filled_by(quote.now.size, at => @tie(quote, at)) + @cites[end..]
  @words = @words[..start] + words + @words[end + 1..]
  "in 9 replace \"{before}\" with \"{phrase(words, quote.now)}\""
}

// Returns the instructions. Citations use the numbers that the act leaves, wherever it shuffles
// them.
fn Model.enact(edit self, act: Act, name: Str) -> Text {
  var lines: List<Text> = [@shuffle(act.shuffle)]
  for place, change in act.edits { lines.push(@reword(change, "{name}e{place}")) }
  if act.shuffles_last { lines.push(lines.remove(0)) }
  lines.join("\n")
}

// Returns the references that are left after one amendment for each group of instructions.
fn references_after(labels: [Label], groups: [Text]) -> List<Reference> {
  sections = List.filled_by(4, i => "section {i + 1}: S{i}\n").join("")
  citing = phrase(words_around(labels, "w"), labels.map(label => Int(label)))
  amendments = List.filled_by(groups.size, i => amendment(i, "2001-01-01", "2001-01-01", groups[i]))
  history = Timeline.new(statute("{sections}section 9\n {citing}"), amendments)
  if history.set_asides.any(each => each is not none) { panic("an amendment was set aside") }
  references.at_step(history, groups.size)
}

test "each citation is tied as the model ties it" (labels: Labels, acts: List<Act>) {
  var model = Model.new(labels), groups = List<Text>()
  for index, act in acts.first_items(8) {
    groups.push(model.enact(act, "a{index}"))
    found = references_after(labels, groups)
    expect found.map(each => each.meant) == model.cites.map(cite => cite.meant.map(at => Id(at)))
    expect found.map(each => each.is_flagged())
      == model.cites.map(cite => cite.meant is none or cite.meant != model.holder(cite.label))
  }
}

test "giving every citation its section's new number leaves none flagged" (
  labels: Labels,
  by: Label,
  swapped: (Label, Label),
) {
  var model = Model.new(labels)
  groups: List<Text> = [model.shuffle(:rotate(by)), model.shuffle(:swap(swapped.0, swapped.1))]
  right = labels.map(label => model.labels[label - 1] else panic("none was repealed"))
  before = phrase(model.words, labels.map(label => Int(label)))
  correcting = "in 9 replace \"{before}\" with \"{phrase(model.words, right)}\""
  expect not references_after(labels, groups + [correcting]).any(each => each.is_flagged())
}
