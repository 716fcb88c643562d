// The wording of the selected provision, with the notes that go with it.
import extra/tui { Run, Style }
import ./app { App }
import ./comparison
import ./hiding
import ./history
import ./lines { Line, line, muted, note, plain, strong, warning }
import ./markup { renumbered_style }
import ./provisions { Provision }
import ./redline { Hunk }
import ./steps { Step }
import ./timeline { Timeline }
import ./warnings

const indent_per_level = 4

pub fn title(app: App) -> Text {
  at = app.edition.position(app.selected) else return "Not in force"
  "Section {app.edition.law.provisions[at].number}"
}

pub fn lines_of(app: App) -> List<Line> {
  // Rule 4 in NOTES.md: the page has a warning for each set-aside amendment that concerns it.
  claim if app.edition.law.provisions.any(each => each.id == app.selected) {
    every turn: Step {
      if app.edition.flags.warns(app.selected, turn) {
        result.has(set_aside_note(app.timeline, turn))
      }
    }
  }

  at = app.edition.position(app.selected) else return absent_page(app)
  law = app.edition.law

  // These come first, so that they're seen without scrolling. A hidden provision's stay too.
  var page = List<Line>()
  for step in app.edition.set_aside_among(app.edition.page_positions(at)) {
    page.extend([set_aside_note(app.timeline, step), Line {}])
  }

  for position in hiding.shown_on_page(app, at) {
    style = if position < at { muted } else { plain }
    page.append(provision_lines(app, law.provisions[position], style))
  }

  page + history.lines_of(app.timeline, law.provisions[at..law.end_of(at)], app.edition.day)
}

fn set_aside_note(timeline: Timeline, turn: Step) -> Line {
  note(0, "!", warnings.set_aside(timeline, turn), warning)
}

// If every other row is hidden, this is the only page left for the warnings that go on every page.
fn absent_page(app: App) -> List<Line> {
  is_alone = app.edition.day >= app.timeline.effective and not hiding.shown(app).has(true)
  turns = if is_alone { app.edition.set_aside_among([]) } else { [] }
  turns.flat_map(turn => [set_aside_note(app.timeline, turn), Line {}])
    + [line(0, absence(app), plain)]
}

fn absence(app: App) -> Text {
  if app.edition.day < app.timeline.effective {
    return "The {app.timeline.title} didn't take effect until {app.timeline.effective}."
  }

  first = app.timeline.latest(app.selected).history[0]
  amendment = app.timeline.maker_of(first.step)
  "Section {first.number} didn't exist on this day. {history.name(amendment)}, "
    + "inserted it with effect from {amendment.effective}."
}

fn provision_lines(app: App, provision: Provision, style: Style) -> List<Line> {
  indent = provision.number.depth() * indent_per_level
  label = Run { text: "{provision.number.label()} ".pad_end(indent_per_level), style: strong }
  inner = indent + label.text.size
  var result: List<Line> = [Line { indent, margin: label }]
  for index, runs in paragraphs(app, provision, style) {
    if index == 0 { result[0].runs = runs } else { result.push(Line { indent: inner, runs }) }
  }

  result + notes(app, provision, inner) + [Line {}]
}

// Returns the heading and the wording, leaving out either if it's empty.
fn paragraphs(app: App, provision: Provision, style: Style) -> List<List<Run>> {
  var earlier_heading = provision.heading
  var hunks: List<Hunk> = [Hunk { removed: [], added: [], kept: provision.wording }]
  if app.baseline is some(baseline) {
    was = comparison.counterpart(baseline, provision)
    if provision.is_in_force or was is not none { earlier_heading = was?.heading else "" }
    hunks = redline.compare(was?.wording else [], provision.wording)
  }

  heading = markup.of_heading(earlier_heading, provision.heading, style)
  status: List<Run> = if provision.is_in_force {
    []
  } else {
    [Run { text: "[Repealed]", style: muted }]
  }

  body = markup.of_wording(hunks, app.edition.references_from(provision.id), app.cited, style)
  [heading, status, body].filter(runs => not runs.is_empty())
}

fn notes(app: App, provision: Provision, indent: Size) -> List<Line> {
  var result = List<Line>()
  for reference in app.edition.references_from(provision.id) {
    text = warnings.about_reference(app.timeline, app.edition, reference) else continue
    result.push(note(indent, "!", text, warning))
  }

  if app.edition.is_twin(provision.id) {
    result.push(
      note(indent, "!", "Another provision is also numbered {provision.number}.", warning)
    )
  }

  if app.baseline is some(baseline) {
    if comparison.counterpart(baseline, provision) is some(was) and was.number != provision.number {
      result.push(note(indent, "#", "This was section {was.number}.", renumbered_style))
    }

    for (was, now) in comparison.departures(baseline, app.edition, provision) {
      result.push(
        note(indent, "#", "Section {was.number} has moved to {now.number}.", renumbered_style)
      )
    }
  }

  if history.summary(app.timeline, provision) is some(summary) {
    result.push(note(indent, "↳", summary, muted))
  }

  result
}
