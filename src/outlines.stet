// A provision and its subdivisions as a tree, with the words by which a restatement knows each.
import ./acts { Draft }
import ./matching
import ./numbers { Number }
import ./provisions { Provision }
import ./wording { Token, Wording }

// Two provisions have the *same words* just when these are equal.
pub data Words { heading: Wording, wording: Wording }

fn Words.new(heading: Str, tokens: [Token]) -> Words {
  Words {
    heading: matching.essence(wording.of_heading(heading)),
    wording: matching.essence(tokens),
  }
}

fn Words.is_empty(self) -> Bool { @heading.is_empty() and @wording.is_empty() }

// `parent` and `children` are positions in the outline.
pub data Node {
  number: Number,
  words: Words,
  is_in_force: Bool = true,
  parent: Size? = none,
  children: List<Size> = [],
}

// The nodes are in reading order, so the provision itself is at 0.
pub type Outline { pub readonly nodes: List<Node> }

pub fn Outline.of_drafts(drafts: [Draft]) -> Outline {
  Outline.new(drafts.map(each => Node {
    number: each.number,
    words: Words.new(each.heading, each.wording),
  }))
}

pub fn Outline.of_provisions(family: [Frozen<Provision>]) -> Outline {
  Outline.new(family.map(each => Node {
    number: each.number,
    words: Words.new(each.heading, each.wording),
    is_in_force: each.is_in_force,
  }))
}

fn Outline.new(take nodes: List<Node>) -> Outline {
  var lineage = List<Size>()
  for at in 0..nodes.size {
    lineage.truncate(nodes[at].number.depth() - nodes[0].number.depth())
    if lineage.last() is some(parent) {
      nodes[at].parent = parent
      nodes[parent].children.push(at)
    }

    lineage.push(at)
  }

  // One with no words of its own goes by its first subdivision's.
  var outline = Outline { nodes }
  for at in reverse 0..outline.nodes.size {
    if outline.nodes[at].words.is_empty() and outline.list_under(at).first() is some(first) {
      outline.nodes[at].words = outline.nodes[first].words
    }
  }

  outline
}

// Returns the subdivisions in force that are directly under the one at `at`.
pub fn Outline.list_under(self, at: Size) -> List<Size> {
  @nodes[at].children.filter(child => @nodes[child].is_in_force)
}

// True if the one at `at` is a subdivision of the one at `outer`, at any depth.
pub fn Outline.is_under(self, at: Size, outer: Size) -> Bool {
  parent = @nodes[at].parent else return false
  parent == outer or @is_under(parent, outer)
}
