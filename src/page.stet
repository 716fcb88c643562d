// The wording of the selected provision, with the notes that go with it.
import extra/tui { Run, Style }
import ./app { App }
import ./history
import ./law { Provision }
import ./lines { Line, line, muted, note, plain, strong, warning }
import ./warnings

const indent_per_level = 4

pub fn title(app: App) -> Text {
  at = app.edition.position(app.selected) else return "Not in force"
  "Section {app.edition.law.provisions[at].number}"
}

pub fn lines_of(app: App) -> List<Line> {
  at = app.edition.position(app.selected) else return [line(0, absence(app), plain)]
  law = app.edition.law
  positions = app.edition.page_positions(at)

  // These come first, so that they're seen without scrolling.
  var page = List<Line>()
  for step in app.edition.set_aside_among(positions) {
    page.extend([note(0, "!", warnings.set_aside(app.timeline, step), warning), Line {}])
  }

  for position in positions {
    style = if position < at { muted } else { plain }
    page.append(provision_lines(app, law.provisions[position], style))
  }

  page + history.lines_of(app.timeline, law.provisions[at..law.end_of(at)], app.edition.day)
}

fn absence(app: App) -> Text {
  if app.edition.day < app.timeline.effective {
    return "The {app.timeline.title} didn't take effect until {app.timeline.effective}."
  }

  first = app.timeline.latest(app.selected).history[0]
  amendment = app.timeline.maker_of(first.step)
  "Section {first.number} didn't exist on this day. {history.name(amendment)}, "
    + "inserted it with effect from {amendment.effective}."
}

fn provision_lines(app: App, provision: Provision, style: Style) -> List<Line> {
  var paragraphs = List<List<Run>>()
  if not provision.heading.is_empty() {
    paragraphs.push([Run { text: provision.heading, style: Style { ..style, bold: true } }])
  }

  if not provision.is_in_force { paragraphs.push([Run { text: "[Repealed]", style: muted }]) }
  if not provision.wording.is_empty() { paragraphs.push(wording_runs(app, provision, style)) }

  indent = provision.number.depth() * indent_per_level
  label = Run { text: "{provision.number.label()} ".pad_end(indent_per_level), style: strong }
  var result: List<Line> = [Line { indent, margin: label, runs: paragraphs.first() else [] }]
  inner = indent + label.text.size
  for runs in paragraphs[min(1, paragraphs.size)..] { result.push(Line { indent: inner, runs }) }
  for reference in app.edition.references_from(provision.id) {
    text = warnings.about_reference(app.timeline, app.edition, reference) else continue
    result.push(note(inner, "!", text, warning))
  }

  if app.edition.is_twin(provision.id) {
    result.push(note(inner, "!", "Another provision is also numbered {provision.number}.", warning))
  }

  if history.summary(app.timeline, provision) is some(summary) {
    result.push(note(inner, "↳", summary, muted))
  }

  result.push(Line {})
  result
}

fn wording_runs(app: App, provision: Provision, style: Style) -> List<Run> {
  references = app.edition.references_from(provision.id)
  var runs = List<Run>(), cited: Size = 0
  for token in provision.wording {
    if token is not :citation(_) {
      add_run(edit runs, if token is :paragraph_break { "\n\n" } else { token.text() }, style)
      continue
    }

    reference = references[cited]
    cited += 1
    color: tui.Color = if reference.is_flagged() { :yellow } else { :cyan }
    add_run(edit runs, token.text(), Style {
      ..style,
      color,
      underline: true,
      reverse: app.cited == reference,
    })

    if reference.is_flagged() { add_run(edit runs, "[!]", warning) }
  }

  runs
}

fn add_run(edit runs: List<Run>, text: Str, style: Style) {
  if runs.last()?.style == style {
    runs[runs.size - 1].text.add(text)
  } else {
    runs.push(Run { text, style })
  }
}
