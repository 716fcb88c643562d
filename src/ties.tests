import ./helpers { day }
import ./orders { timeline_of, written }
import ./provisions { Id }
import ./references { Verdict }
import ./sketches { Aim, Sketches }
import ./timeline { Timeline }

// No act names section 9, so its number is safe to cite beside the others.
test "quoting citations and leaving them as they were makes no difference to them" (
  sketches: Sketches,
  cited: List<Aim>,
) {
  acts = sketches.filled_in()
  quoted = "see " + cited.map(each => "[{written(each.first_path())}] ").join("") + "here"
  section = "section 9\n {quoted} only"
  unquoted = timeline_of(acts, section, `in 9 replace "only" with "only"`)
  for words in [quoted, "[9] {quoted}", "{quoted} [9]"] {
    timeline = timeline_of(acts, section, "in 9 replace \"{quoted}\" with \"{words}\"")
    for year in 2001..=2004 { expect findings(timeline, year) == findings(unquoted, year) }
  }
}

// Returns all that's said of each reference, apart from those to section 9.
fn findings(timeline: Timeline, year: Int) -> List<(Verdict, Id?)> {
  references.at_step(timeline, timeline.step_on(day("{year}-01-01")))
    .filter(each => "{each.citation.number}" != "9")
    .map(each => (each.verdict(), each.meant))
}
