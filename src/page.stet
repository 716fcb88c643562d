// The wording of the selected provision, with the notes that go with it.
import extra/tui { Run, Style }
import ./app { App }
import ./law { Provision }
import ./lines { Line, line, muted, plain, strong }
import ./wording { Token }

const indent_per_level = 4

pub fn title(app: App) -> Text {
  at = app.edition.position(app.selected) else return "Not in force"
  "Section {app.edition.law.provisions[at].number}"
}

pub fn lines_of(app: App) -> List<Line> {
  at = app.edition.position(app.selected) else return [line(0, absence(app), plain)]
  var page = List<Line>()
  for position in app.edition.page_positions(at) {
    style = if position < at { muted } else { plain }
    page.append(provision_lines(app.edition.law.provisions[position], style))
  }

  page
}

fn absence(app: App) -> Text {
  if app.edition.day < app.timeline.effective {
    return "The {app.timeline.title} didn't take effect until {app.timeline.effective}."
  }

  first = app.timeline.latest(app.selected).history[0]
  amendment = app.timeline.amendments[first.step - 1]
  "Section {first.number} didn't exist on this day. No. {amendment.number}, {amendment.title}, "
    + "inserted it with effect from {amendment.effective}."
}

fn provision_lines(provision: Provision, style: Style) -> List<Line> {
  var paragraphs = List<List<Run>>()
  if not provision.heading.is_empty() {
    paragraphs.push([Run { text: provision.heading, style: Style { ..style, bold: true } }])
  }

  if not provision.is_in_force { paragraphs.push([Run { text: "[Repealed]", style: muted }]) }
  if not provision.wording.is_empty() {
    paragraphs.push([
      Run { text: wording.plain_text(provision.wording).replace("\n", "\n\n"), style },
    ])
  }

  indent = provision.number.depth() * indent_per_level
  label = Run { text: "{provision.number.label()} ".pad_end(indent_per_level), style: strong }
  var result: List<Line> = [Line { indent, margin: label, runs: paragraphs.first() else [] }]
  for runs in paragraphs[min(1, paragraphs.size)..] {
    result.push(Line { indent: indent + label.text.size, runs })
  }

  result.push(Line {})
  result
}
