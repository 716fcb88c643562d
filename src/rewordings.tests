// Tries generated rewordings of a provision that's full of citations, while the sections that they
// cite change numbers. The model follows README.md, and shares no code with the program.
import ./helpers { amendment, statute }
import ./provisions { Id }
import ./references { Reference }
import ./timeline { Timeline }

// The statute has a section with each of these, and section 9 cites them.
type Label = Int where 1 <= it <= 4
type Labels = List<Label> where it.size <= 5

type Shuffle = rotate(by: Label) | swap(Label, Label) | renumber(Label, to: Label) | repeal(Label)

// It quotes all but the first `skip` citations and the last `leave`, as far as there are any. A
// restatement takes in all of them, and a reprint is one that changes nothing.
data Edit { kind: Kind, skip: Margin, leave: Margin, labels: Labels }
type Kind = replacement | restatement | reprint
type Margin = Int where 0 <= it <= 1

// Acts take effect a year apart, and each is passed `delay` years before it does.
data Act { shuffle: Shuffle, edits: Edits, shuffles_last: Bool, delay: Delay }
type Delay = Int where 0 <= it <= 3
type Edits = List<Edit> where it.size <= 2

// `meant` is a section's position in the statute. Acts go by their positions too: `tied_by` is the
// one that tied it, and `set_down_by` the last whose words had it.
data Cite { label: Int, meant: Int?, tied_by: Int = -1, set_down_by: Int? = none }

// An act gave a section another label, or repealed it.
data Move { act: Int, section: Int, from: Int, to: Int? }

type Model {
  // Each section's label, or none once it's repealed.
  labels: List<Int?> = [1, 2, 3, 4],
  moves: List<Move> = [],
  // For each act so far, the position of the last that had taken effect when it was passed.
  passed: List<Int> = [],
  // The labels that changed hands between the latest act's dates.
  crossed: List<Int> = [],
  cites: List<Cite> = [],
  // Section 9 has one of these words on each side of every citation, and no two are alike.
  words: List<Text> = [],
}

fn words_around(labels: [Label], prefix: Str) -> List<Text> {
  List.filled_by(labels.size + 1, i => "{prefix}x{i}")
}

fn phrase(words: [Text], labels: [Int]) -> Text {
  var text = copy words[0]
  for at, label in labels { text.add(" [{label}] {words[at + 1]}") }
  text
}

fn Model.new(labels: [Label]) -> Model {
  Model {
    cites: labels.map(label => Cite { label, meant: label - 1 }),
    words: words_around(labels, "w"),
  }
}

fn Model.holder(self, label: Int) -> Int? {
  if @labels.count(each => each == label) != 1 { return none }
  @labels.find_where(each => each == label)
}

// Returns the instruction, which names each section by its heading as well.
fn Model.shuffle(edit self, shuffle: Shuffle) -> Text {
  var pairs = List<Text>()
  for section, held in copy @labels {
    label = held else continue
    new_label: Int = match shuffle {
      :rotate(by) => (label + by - 1) % 4 + 1
      :swap(a, b) => if label == a { b } else if label == b { a } else { label }
      :renumber(from, to) => if label == from { to } else { label }
      :repeal(gone) => {
        if label != gone { continue }
        @labels[section] = none
        return "repeal {label} \"S{section}\""
      }
    }

    @labels[section] = new_label
    pairs.push("{label} \"S{section}\" as {new_label}")
  }

  if pairs.is_empty() { "retitle 9: Citations" } else { "renumber {pairs.join(", ")}" }
}

data Quote { was: List<Cite>, now: List<Int> }

// Returns where in `others` the label at `at` has the same repeat.
fn counterpart(labels: [Int], at: Int, others: [Int]) -> Int? {
  repeat = labels[..at].count(label => label == labels[at])
  List.filled_by(others.size, i => i).filter(i => others[i] == labels[at]).get(repeat)
}

fn Quote.old_labels(self) -> List<Int> { @was.map(cite => cite.label) }

fn Model.is_later(self, act: Int) -> Bool { act >= 0 and @passed[act] > @passed[@passed.size - 1] }

// True if the latest act's drafter could have known that the citation's section would get the
// label.
fn Model.could_foresee(self, cite: Cite, label: Int) -> Bool {
  var known: List<Int?> = [cite.label]
  for move in @moves.filter(each => each.section == cite.meant) {
    if move.act <= cite.tied_by {
      if @is_later(move.act) and @is_later(cite.tied_by) { return false }
    } else if not @is_later(move.act) and known.has(move.from) {
      known.push(move.to)
    }
  }

  known.has(label)
}

// For the latest act, which met the labels in `before`.
fn Model.changed_hands(self, label: Int, before: [Int?]) -> Bool {
  own = @passed.size - 1
  if @moves.any(move => move.act == own and move.to == label) { return false }
  unseen = @moves.filter(move => @passed[own] < move.act < own)
  newcomers = unseen.filter(move => move.to == label).map(move => move.section)
  holders = List.filled_by(before.size, at => at).filter(section => before[section] == label)
  unseen.any(move => move.from == label)
    or not holders.is_empty() and holders.all(section => newcomers.has(section))
    or @holder(label) is some(section) and newcomers.has(section)
}

// Returns the old citations that the new one at `at` could be correcting.
fn Model.sources(self, quote: Quote, at: Int) -> List<Int> {
  holder = @holder(quote.now[at]) else return []
  List
    .filled_by(quote.was.size, i => i)
    .filter(i => quote.was[i].label != quote.now[at] and quote.was[i].meant == holder)
    .filter(i => @could_foresee(quote.was[i], quote.now[at]))
}

fn Quote.is_in_place(self, at: Int) -> Bool {
  @was.size == @now.size and @was[at].label == @now[at]
}

fn Model.is_correction(self, quote: Quote, at: Int, asking: [Int] = []) -> Bool {
  if asking.has(at) or quote.is_in_place(at) { return false }
  @sources(quote, at).any(source => {
    own = counterpart(quote.now, at, quote.old_labels()) else return true
    source_now = counterpart(quote.old_labels(), source, quote.now) else return true
    (source < own) != (source_now < at) or @is_correction(quote, source_now, asking + [at])
  })
}

fn Model.tie(self, quote: Quote, at: Int) -> Cite {
  label = quote.now[at]
  afresh = Cite { label, meant: @holder(label), tied_by: @passed.size - 1 }
  if @is_correction(quote, at) { return afresh }
  stays = quote.is_in_place(at) and not @sources(quote, at).is_empty()
  own = if stays { at } else { counterpart(quote.now, at, quote.old_labels()) }
  kept = own.map(i => quote.was[i])
  if not @crossed.has(label) { return kept else afresh }
  if kept is some(cite) and not @is_later(cite.tied_by) {
    cite
  } else {
    Cite { ..afresh, meant: none }
  }
}

// Returns the instruction.
fn Model.reword(edit self, change: Edit, index: Int, name: Str) -> Text {
  is_whole = change.kind is not :replacement
  start = if is_whole { 0 } else { min(change.skip, @cites.size) }
  end = if is_whole { @cites.size } else { max(@cites.size - change.leave, start) }
  (now, words): (List<Int>, List<Text>) = if change.kind is :reprint {
    (@cites.map(cite => cite.label), copy @words)
  } else {
    (change.labels.map(label => Int(label)), words_around(change.labels, name))
  }

  quote = Quote { was: copy @cites[start..end], now }
  before = phrase(@words[start..end + 1], quote.old_labels())
  cites = List.filled_by(now.size, at => Cite { ..@tie(quote, at), set_down_by: index })
  @cites = @cites[..start] + cites + @cites[end..]
  @words = @words[..start] + words + @words[end + 1..]
  if is_whole { return "restate 9\n {phrase(words, quote.now)}" }
  "in 9 replace \"{before}\" with \"{phrase(words, quote.now)}\""
}

// Returns the instructions. Citations use the numbers that the act leaves, wherever it shuffles
// them.
fn Model.enact(edit self, act: Act, index: Int) -> Text {
  before = copy @labels
  var lines: List<Text> = [@shuffle(act.shuffle)]
  @passed.push(index - act.delay)
  for section, held in before {
    if held is some(from) and held != @labels[section] {
      @moves.push(Move { act: index, section, from, to: @labels[section] })
    }
  }

  @crossed = [1, 2, 3, 4].filter(label => @changed_hands(label, before))
  for place, change in act.edits { lines.push(@reword(change, index, "a{index}e{place}")) }
  if act.shuffles_last { lines.push(lines.remove(0)) }
  lines.join("\n")
}

// It has one amendment for each group of instructions, with the delay that's given, if any.
fn timeline_of(labels: [Label], groups: [Text], delays: [Delay] = []) -> Timeline {
  sections = List.filled_by(4, i => "section {i + 1}: S{i}\n").join("")
  citing = phrase(words_around(labels, "w"), labels.map(label => Int(label)))
  amendments = List.filled_by(groups.size, i => {
    amendment(i, "{2010 + i - (delays.get(i) else 0)}-01-01", "{2010 + i}-01-01", groups[i])
  })

  timeline = Timeline.new(statute("{sections}section 9\n {citing}"), amendments)
  if timeline.set_asides.any(each => each is not none) { panic("an amendment was set aside") }
  timeline
}

fn references_after(labels: [Label], groups: [Text], delays: [Delay] = []) -> List<Reference> {
  references.at_step(timeline_of(labels, groups, delays), groups.size)
}

fn expect_same_as_model(labels: [Label], acts: [Act]) {
  var model = Model.new(labels), groups = List<Text>()
  for index, act in acts {
    groups.push(model.enact(act, index))
    found = references_after(labels, groups, acts.map(each => each.delay))
    expect found.map(each => each.meant) == model.cites.map(cite => cite.meant.map(at => Id(at)))
    expect found.map(each => each.is_flagged())
      == model.cites.map(cite => cite.meant is none or cite.meant != model.holder(cite.label))
  }
}

test "each citation is tied as the model ties it" (labels: Labels, acts: List<Act>) {
  expect_same_as_model(labels, acts.first_items(8).map(act => Act { ..act, delay: 0 }))
  expect_same_as_model(labels, acts.first_items(8))
}

// Checks the citations in each act's words as it takes effect. It looks only at who passed what,
// and at none of the model's ties.
fn expect_no_hindsight(labels: [Label], acts: [Act]) {
  var model = Model.new(labels), groups = List<Text>()
  for index, act in acts {
    groups.push(model.enact(act, index))
    timeline = timeline_of(labels, groups, acts.map(each => each.delay))
    for at, reference in references.at_step(timeline, groups.size) {
      :sound(id) = reference.verdict() else continue
      if model.cites[at].set_down_by != index { continue }
      passed = timeline.amendments[index].passed
      arrivals = timeline.latest(id).history.filter(mark => {
        mark.number == reference.citation.number
          and mark.change != :renumbered(mark.number)
          and (mark.step == 0 or timeline.maker_of(mark.step).passed <= passed)
      })

      expect not arrivals.is_empty()
      expect reference.citation.kind is not :correction or arrivals.any(mark => mark.step > 0)
    }
  }
}

test "a citation never passes by a number that its provision was only given by a later-passed act" (
  labels: Labels,
  acts: List<Act>,
) {
  expect_no_hindsight(labels, acts.first_items(8))
}

fn each_act(delay: Delay) -> Act {
  (kind, labels): (Kind, Labels) =
    each((:reprint, []), (:restatement, [2]), (:replacement, [2, 3, 4, 1]))
  Act {
    shuffle: each(:rotate(1), :swap(1, 2), :renumber(1, 2), :renumber(1, 1), :repeal(2)),
    edits: [Edit { kind, skip: 0, leave: 0, labels }],
    shuffles_last: false,
    delay,
  }
}

// Generated acts seldom cite a number while it's changing hands.
test "no citation passes by a later-passed number in any two acts, whichever was passed first" {
  acts = [each_act(delay: 1), each_act(delay: each(1, 2, 3))]
  expect_no_hindsight([1, 2, 3, 4], acts)
  expect_same_as_model([1, 2, 3, 4], acts)
}

test "giving every citation its section's new number leaves none flagged" (
  labels: Labels,
  by: Label,
  swapped: (Label, Label),
) {
  var model = Model.new(labels)
  groups: List<Text> = [model.shuffle(:rotate(by)), model.shuffle(:swap(swapped.0, swapped.1))]
  right = labels.map(label => model.labels[label - 1] else panic("none was repealed"))
  before = phrase(model.words, labels.map(label => Int(label)))
  correcting = "in 9 replace \"{before}\" with \"{phrase(model.words, right)}\""
  expect not references_after(labels, groups + [correcting]).any(each => each.is_flagged())
}
