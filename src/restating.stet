// Works out what a restatement does to each subdivision, and where each ends up.
import ./acts { Draft, Passage }
import ./numbers { Number }
import ./outlines { Outline }
import ./pairing { Pairing }
import ./provisions { Provision }

// What becomes of an old subdivision. A repealed one's number goes along with its parent's.
pub type Fate = paired(Pair) | repealed(Number)

pub data Pair {
  draft: Draft,
  // False if it keeps its number, or just goes along with its parent.
  is_renumbered_itself: Bool,
  // True if subdivisions change places under it and keep their numbers. Their own histories won't
  // show that.
  is_rearranged: Bool,
  // The old and new numbers of the subdivisions that are moved out from under it.
  departures: List<(Number, Number)>,
}

// Positions count from the target, with the inserted subdivisions after all of the old ones.
pub data Plan {
  fates: List<(Size, Fate)> = [],
  inserted: List<Draft> = [],
  // Every position, in the new reading order.
  order: List<Size> = [0],
}

// `family` has the target and its subdivisions, even those that were repealed earlier. `stated` has
// the pairs that `was` makes, as positions there and among the passage's drafts.
pub fn Plan.new(
  family: [Frozen<Provision>],
  passage: Passage,
  stated: [(Size, Size)],
  ambiguous: Set<Number>,
) -> Plan {
  drafts = passage.drafts()
  pairing = Pairing.new(Outline.of_provisions(family), Outline.of_drafts(drafts), stated, ambiguous)
  var plan = Plan {}
  plan.add_all_under(0, drafts, pairing)
  plan
}

fn Plan.add_all_under(edit self, parent: Size, drafts: [Draft], pairing: Pairing) {
  unpaired = unpaired_under(parent, pairing)
  @add_repealed(unpaired.get(parent) else [], drafts[parent].number, pairing)
  for new_at in pairing.after.nodes[parent].children {
    if pairing.predecessors.get(new_at) is some(old_at) {
      @order.push(old_at)
      @fates.push((old_at, :paired(Pair.new(old_at, drafts[new_at], pairing))))
    } else {
      @order.push(pairing.before.nodes.size + @inserted.size)
      @inserted.push(drafts[new_at])
    }

    @add_all_under(new_at, drafts, pairing)
    @add_repealed(unpaired.get(new_at) else [], drafts[parent].number, pairing)
  }
}

// Returns the old subdivisions that are left unpaired under the written one at `parent`, by the
// written sibling that they come after. Those that come first are listed by `parent` itself.
fn unpaired_under(parent: Size, pairing: Pairing) -> Map<Size, List<Size>> {
  old_parent = pairing.predecessors.get(parent) else return Map()
  var unpaired = Map<Size, List<Size>>(), leader = parent
  for old_at in pairing.before.nodes[old_parent].children {
    match pairing.successors.get(old_at) {
      some(new_at) => if pairing.after.nodes[new_at].parent == parent { leader = new_at }
      none => unpaired.get_or_insert(leader, []).push(old_at)
    }
  }

  unpaired
}

// Adds these old subdivisions, and whatever is left under them. `parent` is their parent's new
// number.
fn Plan.add_repealed(edit self, siblings: [Size], parent: Number, pairing: Pairing) {
  for old_at in siblings {
    node = pairing.before.nodes[old_at]
    number = node.number.under(parent)
    @order.push(old_at)
    @fates.push((old_at, :repealed(number)))
    @add_repealed(node.children.filter(child => not pairing.successors.has(child)), number, pairing)
  }
}

fn Pair.new(old_at: Size, draft: Draft, pairing: Pairing) -> Pair {
  was = pairing.before.nodes[old_at]
  new_at = pairing.successors[old_at]
  now = pairing.after.nodes[new_at]
  goes_along = was.number.label() == now.number.label()
    and was.parent is some(parent)
    and pairing.successors.get(parent) == now.parent
  Pair {
    draft,
    is_renumbered_itself: was.number != now.number and not goes_along,
    is_rearranged: keeping_numbers(was.children, pairing)
      != keeping_numbers(now.children.filter_map(at => pairing.predecessors.get(at)), pairing),
    departures: was.children.filter_map(child => {
      successor = try pairing.successors.get(child)
      if pairing.after.is_under(successor, new_at) { return none }
      (pairing.before.nodes[child].number, pairing.after.nodes[successor].number)
    }),
  }
}

// Returns those of the old subdivisions that pair with one of the same number.
fn keeping_numbers(olds: [Size], pairing: Pairing) -> List<Size> {
  olds.filter(old_at => {
    new_at = pairing.successors.get(old_at) else return false
    pairing.before.nodes[old_at].number == pairing.after.nodes[new_at].number
  })
}
