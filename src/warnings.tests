import ./orders { timeline_of }
import ./sketches { Sketches }

test "a warning never says that a set-aside amendment acted, or that an applied one didn't" (
  sketches: Sketches,
) {
  timeline = timeline_of(sketches.filled_in())
  for index, each in timeline.set_asides {
    if each is none { continue }
    text = set_aside(timeline, index + 1)
    for at, other in timeline.amendments {
      untrue = if timeline.set_asides[at] is none { "would have" } else { "changed" }
      expect not text.contains("No. {other.number} {untrue}")
    }
  }
}
