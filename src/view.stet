// What the screen shows, and what each key does.
import time
import zone
import extra/term_ui as ui
import extra/tui { Run, Style }
import ./app { App, Screen }
import ./dialogs
import ./lines { Line, Row, muted, strong, warning }
import ./listings
import ./page
import ./tree { Tree }

const accent = Style { color: :cyan, bold: true }

// This runs again after every key, so change the state only inside a handler.
pub fn show(edit app: App) {
  // Tab would otherwise move the focus.
  ui.intercept_keys(event => {
    app.notice.clear()
    :key(:tab, mods) = event else return false
    if app.screen is :reading and app.dialog is none { app.cycle_references(mods.has_shift) }
    true
  })

  header(app)
  match app.screen {
    :reading => reading_screen(edit app)
    :references => references_screen(edit app)
    :amendments => amendments_screen(edit app)
  }

  footer(app)

  if ui.is_pressed(:left) { app.step_back() }
  if ui.is_pressed(:right) { app.step_forward() }
  if ui.is_pressed(:char('r')) { app.toggle_screen(:references) }
  if ui.is_pressed(:char('a')) { app.toggle_screen(:amendments) }
  if ui.is_pressed(:escape) { app.toggle_screen(:reading) }
  if ui.is_pressed(:backspace) { app.go_back() }
  if ui.is_pressed(:char('t')) { app.set_day(app.today) }
  if ui.is_pressed(:char('d')) { app.open_dialog(:day) }
  if ui.is_pressed(:char('g')) { app.open_dialog(:section) }
  if ui.is_pressed(:char('?')) { app.open_dialog(:help) }
  if ui.is_pressed(:char('q')) { ui.quit() }
  if app.dialog is some(dialog) { dialogs.show(edit app, dialog) }
}

fn header(app: App) {
  day = app.edition.day
  ui.row(gap: 2, padding: (1, 0), () => {
    ui.label(app.timeline.title, style: strong, width: :fill)

    // At 80 columns, dates and counts can fill the other two rows.
    if app.hides_repealed { ui.label("repealed hidden") }
    ui.label("on {zone.format("%A %-d %B %Y", day.start_of_day())}", style: accent)
  })

  dates = app.timeline.effective_dates()
  reached = dates.count(date => date <= day)
  ui.row(gap: 2, padding: (1, 0), () => {
    ui.styled_text(date_strip(dates.size, reached), wraps: false, width: :fill)
    ui.label(period(dates, reached))
  })

  ui.row(gap: 1, padding: (1, 0), () => {
    ui.label(tally(app), style: warning, width: :fill)
    if app.baseline is some(baseline) { ui.label("changes since {baseline.day}", style: accent) }
  })
}

// This stays in sight on every screen.
fn tally(app: App) -> Text {
  (set_aside, flagged) = (app.edition.set_aside.size, app.edition.flagged.size)
  var parts = List<Text>()
  if set_aside > 0 {
    parts.push("! {set_aside.with_noun("amendment", "amendments")} set aside")
  }

  if flagged > 0 {
    parts.push("! {flagged.with_noun("reference", "references")} flagged")
  }

  parts.join("  ")
}

// The strip has a dot for each of this many effective dates, around the one in force.
const max_dots = 13

fn date_strip(count: Size, reached: Size) -> List<Run> {
  first = (reached - 1 - max_dots / 2).clamp(0, max(count - max_dots, 0))
  end = min(first + max_dots, count)
  var runs = List<Run>()
  if first > 0 { runs.push(Run { text: "…", style: muted }) }
  for index in first..end {
    if index > first { runs.push(Run { text: "─", style: muted }) }
    runs.push(
      if index == reached - 1 {
        Run { text: "●", style: accent }
      } else {
        Run { text: "○", style: muted }
      }
    )
  }

  if end < count { runs.push(Run { text: "…", style: muted }) }
  runs
}

fn period(dates: [time.Date], reached: Size) -> Text {
  if reached == 0 { return "not in force until {dates[0]}" }
  since = "version {reached} of {dates.size}, from {dates[reached - 1]}"
  next = dates.get(reached) else return "{since} onward"
  "{since} to {next.plus_days(-1) else panic("an earlier date exists")}"
}

fn reading_screen(edit app: App) {
  ui.row(height: :fill, () => {
    ui.panel("Sections", width: :percent(34), () => {
      tree = Tree.new(app)
      row = ui.list("sections", tree.size(), tree.selected, index => {
        ui.styled_text(tree.runs(app, index), wraps: false)
      })

      if row != tree.selected { app.select(tree.id(app, row)) }
    })

    ui.panel(page.title(app), width: :fill, padding: (1, 0), () => {
      ui.with_size(
        (columns, height) => scrolling_page(edit app, page.lines_of(app), columns, height)
      )
    })
  })

  if ui.is_pressed(:enter) { app.follow() }
  if ui.is_pressed(:char('c')) { app.toggle_changes() }
  if ui.is_pressed(:char('h')) { app.toggle_repealed() }
  if ui.is_pressed(:char('m')) { app.toggle_mark() }
  if ui.is_pressed(:char('n')) { app.next_change(is_backward: false) }
  if ui.is_pressed(:char('p')) { app.next_change(is_backward: true) }
  if ui.is_pressed(:char('o')) { app.follow_to_original() }
}

fn references_screen(edit app: App) {
  count = app.edition.flagged.size
  ui.panel("References that go wrong on this day", height: :fill, padding: (1, 0), () => {
    if count == 0 {
      return ui.text("None. Every reference in force leads to the provision it was written for.")
    }

    app.row = entry_list(
      "references",
      count,
      app.row,
      row => listings.flagged_reference(app, app.edition.flagged[row]),
    )
  })

  if ui.is_pressed(:enter) { app.open_reference() }
}

fn amendments_screen(edit app: App) {
  count = app.timeline.amendments.size
  ui.panel("Amendments, in the order they apply", height: :fill, padding: (1, 0), () => {
    if count == 0 { return ui.text("There are none.") }
    app.row = entry_list("amendments", count, app.row, row => listings.amendment(app, row + 1))
  })

  if ui.is_pressed(:enter) { app.open_amendment() }
}

// Returns the selected row.
fn entry_list(name: Str, count: Size, selected: Size, entry: fn(Size) -> List<Line>) -> Size {
  ui.list(name, count, selected, row => {
    for line in entry(row) {
      ui.row(() => {
        ui.styled_text(
          [Run { text: " ".repeat(line.indent) }, line.margin],
          wraps: false,
          width: :fit,
        )
        ui.styled_text(line.runs, width: :fill)
      })
    }
  })
}

// If the page doesn't fit, the last row says how much is out of sight.
fn scrolling_page(edit app: App, content: [Line], columns: Size, height: Size) {
  rows = lines.wrap(content, columns)
  overflows = rows.size > height and height > 1
  room = if overflows { height - 1 } else { height }
  last_top = max(rows.size - room, 0)
  top = min(app.scroll else top_that_shows_citation(rows, room), last_top)
  ui.canvas((edit frame) => {
    for offset, row in rows[top..].first_items(room) { frame.put_row(row.indent, offset, row.runs) }
    if overflows { frame.put(0, room, scroll_hint(top, last_top - top), accent) }
  })

  // These come before the tree, which would take the page keys for itself.
  if app.dialog is not none { return }
  stride = max(room - 1, 1)
  ui.intercept_keys(event => {
    match event {
      :key(:page_down | :char(' '), :plain) => app.scroll = min(top + stride, last_top)
      :key(:page_up, :plain) => app.scroll = max(top - stride, 0)
      else => return false
    }

    true
  })
}

// The chosen citation is the only text that's drawn in reverse.
fn top_that_shows_citation(rows: [Row], room: Size) -> Size {
  row = rows.find_where(each => each.runs.any(run => run.style.reverse)) else return 0
  if row < room { 0 } else { row - room / 2 }
}

fn scroll_hint(above: Size, below: Size) -> Text {
  up = if above > 0 { "▲ {above} more (PgUp)  " } else { "" }
  if below > 0 { "{up}▼ {below} more (Space)" } else { up }
}

table key_hints(screen: Screen) -> Str {
  :reading    => "←→/d date  c changes  Tab/Enter follow  Bksp back  r/a lists  ? help  q quit"
  :references => "←→ date  Enter read it  Esc close  q quit"
  :amendments => "←→ date  Enter go to its day  Esc close  q quit"
}

fn footer(app: App) {
  ui.row(padding: (1, 0), () => {
    if app.notice.is_empty() or app.dialog is not none {
      ui.label(key_hints(app.screen), style: muted)
    } else {
      ui.text(app.notice, style: strong, width: :fill)
    }
  })
}
