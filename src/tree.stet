// The rows of the tree of sections.
import extra/tui { Run, Style }
import ./app { App }
import ./comparison { Difference }
import ./lines { muted, plain, strong, warning }
import ./markup
import ./provisions { Id }
import ./wording

// A selected provision that hadn't been enacted yet gets a row too, where it's going to be.
pub type Tree { pub readonly size: Size, pub readonly selected: Size, has_placeholder: Bool }

pub fn Tree.new(app: App) -> Tree {
  size = app.edition.law.provisions.size
  if app.edition.position(app.selected) is some(at) {
    return Tree { size, selected: at, has_placeholder: false }
  }

  var selected: Size = 0
  for provision in app.timeline.last_law().provisions {
    if provision.id == app.selected { break }
    if app.edition.position(provision.id) is some(at) { selected = at + 1 }
  }

  Tree { size: size + 1, selected, has_placeholder: true }
}

fn Tree.position(self, row: Size) -> Size? {
  if not @has_placeholder or row < @selected { return row }
  if row == @selected { none } else { row - 1 }
}

pub fn Tree.id(self, app: App, row: Size) -> Id {
  if @position(row) is some(at) { app.edition.law.provisions[at].id } else { app.selected }
}

// No row has room for more than this many tokens of wording.
const preview_tokens = 40

pub fn Tree.runs(self, app: App, row: Size) -> List<Run> {
  flag = if app.edition.is_flagged(@id(app, row)) { "!" } else { " " }
  var runs: List<Run> = [Run { text: flag, style: warning }]
  if app.baseline is some(baseline) {
    difference = if @position(row) is some(at) {
      comparison.difference(baseline, app.edition.law.provisions[at])
    } else {
      Difference.unchanged
    }

    runs.push(Run { text: "{difference.sign} ", style: sign_style(difference) })
  }

  runs + @caption(app, row)
}

table sign_style(difference: Difference) -> Style {
  :unchanged         => plain
  :added or :amended => markup.added_style
  :removed           => Style { color: :red, bold: true }
  :renumbered        => markup.renumbered_style
}

fn Tree.caption(self, app: App, row: Size) -> List<Run> {
  at = @position(row) else {
    number = app.timeline.latest(app.selected).history[0].number
    return [Run { text: "{"  ".repeat(number.depth())}{number.label()} [not yet]", style: muted }]
  }

  provision = app.edition.law.provisions[at]
  depth = provision.number.depth()
  label = "{"  ".repeat(depth)}{provision.number.label()} "
  if not provision.is_in_force {
    return [Run { text: "{label}[repealed] {provision.heading}", style: muted }]
  }

  name = if provision.heading.is_empty() {
    Run { text: wording.excerpt(provision.wording, 0, preview_tokens), style: muted }
  } else {
    Run { text: provision.heading }
  }

  [Run { text: label, style: if depth == 0 { strong } else { plain } }, name]
}
