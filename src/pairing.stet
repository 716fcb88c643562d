// Decides which of a restatement's written subdivisions are the same provisions as old ones. The
// rules are in README.md.
import ./numbers { Number }
import ./outlines { Outline }

// The maps are between positions in the two outlines.
pub type Pairing {
  pub readonly before: Outline,
  pub readonly after: Outline,
  pub readonly successors: Map<Size, Size> = Map(),
  pub readonly predecessors: Map<Size, Size> = Map(),
}

// `stated` has the old and new positions of each pair that a `was` makes. `ambiguous` has the old
// numbers that the amendment couldn't use as targets.
pub fn Pairing.new(
  take before: Outline,
  take after: Outline,
  stated: [(Size, Size)],
  ambiguous: Set<Number>,
) -> Pairing {
  var pairing = Pairing { before, after }
  pairing.pair(0, 0)
  for (old_at, new_at) in stated { pairing.pair(old_at, new_at) }

  // Parents come first, so each has had its chance to pair by the time that it's reached.
  for new_at in 0..pairing.after.nodes.size {
    olds = pairing.before.list_under(pairing.predecessors.get(new_at) else continue)
    news = pairing.after.list_under(new_at)
    pairing.pair_by_words(olds, news)
    pairing.pair_in_order(olds, news, ambiguous)
  }

  pairing
}

// It does nothing if an earlier rule has paired either of them.
fn Pairing.pair(edit self, old_at: Size, new_at: Size) {
  if @successors.has(old_at) or @predecessors.has(new_at) { return }
  @successors[old_at] = new_at
  @predecessors[new_at] = old_at
}

fn Pairing.pair_by_words(edit self, olds: [Size], news: [Size]) {
  old_groups = olds.group_by(at => copy @before.nodes[at].words)
  new_groups = news.group_by(at => copy @after.nodes[at].words)
  for words, group in old_groups {
    if group is [old_at] and new_groups.get(words) is some([new_at]) { @pair(old_at, new_at) }
  }
}

fn Pairing.pair_in_order(edit self, olds: [Size], news: [Size], ambiguous: Set<Number>) {
  if olds.size != news.size { return }
  if not every i in 0..olds.size { @line_up(olds[i], news[i]) } { return }
  for i, old_at in olds {
    (was, now) = (@before.nodes[old_at], @after.nodes[news[i]])
    if was.words == now.words or not ambiguous.has(was.number) { @pair(old_at, news[i]) }
  }
}

// True if the two have the same label, and neither has paired with any but the other.
fn Pairing.line_up(self, old_at: Size, new_at: Size) -> Bool {
  @before.nodes[old_at].number.label() == @after.nodes[new_at].number.label()
    and (@successors.get(old_at) else new_at) == new_at
    and (@predecessors.get(new_at) else old_at) == old_at
}
