// The entries in the list of flagged references, and in the list of amendments.
import extra/tui { Run }
import ./app { App }
import ./history
import ./lines { Line, muted, note, plain, strong, warning }
import ./references { Reference }
import ./steps { Step }
import ./warnings
import ./wording

// How many tokens to quote on each side of a citation.
const context_tokens = 14

pub fn flagged_reference(app: App, reference: Reference) -> List<Line> {
  provision = app.edition.provision(reference.from) else panic("a reference in force has a source")
  at = wording.citation_positions(provision.wording)[reference.index]
  excerpt = wording.excerpt(provision.wording, at - context_tokens, at + 1 + context_tokens)
  finding =
    warnings.about_reference(app.timeline, app.edition, reference) else panic("it's flagged")
  source = Run { text: "Section {provision.number}: ", style: strong }
  [Line { runs: [source, Run { text: excerpt }] }, note(2, "!", finding, warning)]
}

pub fn amendment(app: App, step: Step) -> List<Line> {
  listed = app.timeline.maker_of(step)
  is_due = step <= app.edition.step
  heading = Line {
    margin: Run { text: "{listed.effective}  ", style: if is_due { strong } else { muted } },
    runs: [
      Run { text: history.name(listed), style: if is_due { plain } else { muted } },
      Run {
        text: ", passed {listed.passed}{if is_due { "" } else { " (not yet in effect)" }}",
        style: muted,
      },
    ],
  }

  set_aside = app.timeline.set_aside_at(step) else return [heading]
  [
    heading,
    note(
      12,
      "!",
      "Set aside, because {warnings.reason(app.timeline, set_aside.problem)}.",
      warning,
    ),
  ]
}
