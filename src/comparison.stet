// What changed between an earlier day and the day shown. Provisions are matched by identity, so a
// renumbered one is compared with itself.
import ./edition { Edition }
import ./provisions { Provision }

pub table Difference | sign: Str {
  unchanged          | " "
  added              | "+"
  removed            | "-"
  amended            | "~"
  renumbered         | "#"
}

// Returns the provision as it was in force on the earlier day, or none if it wasn't.
pub fn counterpart(earlier: Edition, provision: Provision) -> Frozen<Provision>? {
  found = try earlier.provision(provision.id)
  if found.is_in_force { found } else { none }
}

pub fn difference(earlier: Edition, provision: Provision) -> Difference {
  was = counterpart(earlier, provision)
    else return if provision.is_in_force { :added } else { :unchanged }
  if not provision.is_in_force { return :removed }
  if was.heading != provision.heading or was.wording != provision.wording { return :amended }

  if was.number == provision.number { :unchanged } else { :renumbered }
}

// Returns the subdivisions that have been moved out from under a provision, as each was and is.
pub fn departures(
  earlier: Edition,
  later: Edition,
  provision: Provision,
) -> List<(Frozen<Provision>, Frozen<Provision>)> {
  was_at = earlier.position(provision.id) else return []
  at = later.position(provision.id) else panic("the provision is from the later edition")
  end = later.law.end_of(at)
  child_depth = earlier.law.provisions[was_at].number.depth() + 1
  earlier.law.provisions[was_at..earlier.law.end_of(was_at)].filter_map(child => {
    now_at = later.position(child.id) else panic("no provision is removed")
    has_left = child.is_in_force and child.number.depth() == child_depth and not at <= now_at < end
    if has_left { (child, later.law.provisions[now_at]) } else { none }
  })
}
