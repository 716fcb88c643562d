// The rows of the tree of sections.
import extra/tui { Run, Style }
import ./app { App }
import ./comparison { Difference }
import ./hiding
import ./lines { muted, plain, strong, warning }
import ./markup
import ./provisions { Id }
import ./wording

pub type Tree {
  // Each row's position in the day's law. A selected provision that hadn't been enacted yet has
  // none, but gets a row too, where it's going to be.
  positions: List<Size?>,
  pub readonly selected: Size,
}

pub fn Tree.new(app: App) -> Tree {
  // Rule 14 in NOTES.md.
  claim every at, provision in app.edition.law.provisions {
    if provision.is_in_force { result.positions.has(at) }
  }

  // The selected provision has a row, and so does each one above it.
  claim every at, provision in app.edition.law.provisions {
    every outer in 0..=at {
      if provision.id == app.selected and app.edition.law.encloses(outer, at) {
        result.positions.has(outer)
      }
    }
  }

  is_shown = hiding.shown(app)
  var positions = List<Size?>()
  for at in 0..is_shown.size {
    invariant every i in 0..at {
      if is_shown[i] { positions.has(i) }
    }

    if is_shown[at] { positions.push(at) }
  }

  position = app.edition.position(app.selected)
  selected = is_shown[..(position else future_position(app))].count(each => each)
  if position is none { positions.insert(selected, none) }
  Tree { positions, selected }
}

// Returns where the selected provision is going to be, among those of the day.
fn future_position(app: App) -> Size {
  var position: Size = 0
  for provision in app.timeline.last_law().provisions {
    if provision.id == app.selected { break }
    if app.edition.position(provision.id) is some(at) { position = at + 1 }
  }

  position
}

pub fn Tree.size(self) -> Size { @positions.size }

pub fn Tree.id(self, app: App, row: Size) -> Id {
  if @positions[row] is some(at) { app.edition.law.provisions[at].id } else { app.selected }
}

// No row has room for more than this many tokens of wording.
const preview_tokens = 40

// True if the row has a `!`.
pub fn Tree.is_flagged(self, app: App, row: Size) -> Bool {
  (edition, id) = (app.edition, @id(app, row))
  edition.flags.has_concern(id)
    or edition.is_twin(id)
    or edition.references_from(id).any(each => each.is_flagged())
    or @positions[row] is some(at) and hiding.keeps_a_warning(app, at)
}

pub fn Tree.runs(self, app: App, row: Size) -> List<Run> {
  flag = if @is_flagged(app, row) { "!" } else { " " }
  var runs: List<Run> = [Run { text: flag, style: warning }]
  if app.baseline is some(baseline) {
    difference = if @positions[row] is some(at) {
      comparison.difference(baseline, app.edition.law.provisions[at])
    } else {
      Difference.unchanged
    }

    runs.push(Run { text: "{difference.sign} ", style: sign_style(difference) })
  }

  runs + @caption(app, row)
}

table sign_style(difference: Difference) -> Style {
  :unchanged         => plain
  :added or :amended => markup.added_style
  :removed           => Style { color: :red, bold: true }
  :renumbered        => markup.renumbered_style
}

fn Tree.caption(self, app: App, row: Size) -> List<Run> {
  at = @positions[row] else {
    number = app.timeline.latest(app.selected).history[0].number
    return [Run { text: "{"  ".repeat(number.depth())}{number.label()} [not yet]", style: muted }]
  }

  provision = app.edition.law.provisions[at]
  depth = provision.number.depth()
  label = "{"  ".repeat(depth)}{provision.number.label()} "
  if not provision.is_in_force {
    return [Run { text: "{label}[repealed] {provision.heading}", style: muted }]
  }

  name = if provision.heading.is_empty() {
    Run { text: wording.excerpt(provision.wording, 0, preview_tokens), style: muted }
  } else {
    Run { text: provision.heading }
  }

  [Run { text: label, style: if depth == 0 { strong } else { plain } }, name]
}
