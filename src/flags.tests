import ./edition { Edition }
import ./helpers { day }
import ./orders { timeline_of }
import ./sketches { Sketches }

test "a set-aside amendment's flag never leaves a provision" (sketches: Sketches) {
  acts = sketches.filled_in()
  timeline = timeline_of(acts)
  last = Edition.new(timeline, day("2004-01-01"))
  for year in 2001..2004 {
    edition = Edition.new(timeline, day("{year}-01-01"))
    for at, provision in edition.law.provisions {
      flags = last.set_aside_among([last.position(provision.id) else panic("none is removed")])
      expect edition.set_aside_among([at]).all(step => flags.has(step))
    }
  }
}

test "a set-aside amendment is flagged on the page of each provision that it names" (
  sketches: Sketches,
) {
  acts = sketches.filled_in()
  timeline = timeline_of(acts)
  edition = Edition.new(timeline, day("2005-01-01"))
  for step in edition.set_aside {
    targets = timeline.maker_of(step).instructions.flat_map(each => each.targets())
    for provision in timeline.laws[step].provisions {
      if not targets.any(target => provision.answers_to(target)) { continue }
      at = edition.position(provision.id) else panic("no provision is removed")
      expect edition.set_aside_among(edition.page_positions(at)).has(step)
    }

    expect any at in 0..edition.law.provisions.size { edition.set_aside_among([at]).has(step) }
  }
}
