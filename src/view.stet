// What the screen shows, and what each key does.
import time
import zone
import extra/term_ui as ui
import extra/tui { Run, Style }
import ./app { App }
import ./lines { Line, muted, strong, warning }
import ./page
import ./tree { Tree }

const accent = Style { color: :cyan, bold: true }

// This runs again after every key, so change the state only inside a handler.
pub fn show(edit app: App) {
  ui.intercept_keys(_ => {
    app.notice.clear()
    false
  })

  header(app)
  reading_screen(edit app)
  footer(app)

  if ui.is_pressed(:left) { app.step_back() }
  if ui.is_pressed(:right) { app.step_forward() }
  if ui.is_pressed(:char('q')) { ui.quit() }
}

fn header(app: App) {
  day = app.edition.day
  ui.row(gap: 2, padding: (1, 0), () => {
    ui.label(app.timeline.title, style: strong, width: :fill)
    ui.label("on {zone.format("%A %-d %B %Y", day.start_of_day())}", style: accent)
  })

  dates = app.timeline.effective_dates()
  reached = dates.count(date => date <= day)
  ui.row(gap: 2, padding: (1, 0), () => {
    ui.styled_text(date_strip(dates.size, reached), wraps: false, width: :fill)
    ui.label(period(dates, reached))
  })

  ui.row(padding: (1, 0), () => ui.label(tally(app), style: warning))
}

// This stays in sight on every screen.
fn tally(app: App) -> Text {
  count = app.edition.set_aside.size
  if count == 0 { "" } else { "! {count.with_noun("amendment", "amendments")} set aside" }
}

// The strip has a dot for each of this many effective dates, around the one in force.
const max_dots = 13

fn date_strip(count: Size, reached: Size) -> List<Run> {
  first = (reached - 1 - max_dots / 2).clamp(0, max(count - max_dots, 0))
  end = min(first + max_dots, count)
  var runs = List<Run>()
  if first > 0 { runs.push(Run { text: "…", style: muted }) }
  for index in first..end {
    if index > first { runs.push(Run { text: "─", style: muted }) }
    runs.push(
      if index == reached - 1 {
        Run { text: "●", style: accent }
      } else {
        Run { text: "○", style: muted }
      }
    )
  }

  if end < count { runs.push(Run { text: "…", style: muted }) }
  runs
}

fn period(dates: [time.Date], reached: Size) -> Text {
  if reached == 0 { return "not in force until {dates[0]}" }
  since = "version {reached} of {dates.size}, from {dates[reached - 1]}"
  next = dates.get(reached) else return "{since} onward"
  "{since} to {next.plus_days(-1) else panic("an earlier date exists")}"
}

fn reading_screen(edit app: App) {
  ui.row(height: :fill, () => {
    ui.panel("Sections", width: :percent(34), () => {
      tree = Tree.new(app)
      row = ui.list("sections", tree.size, tree.selected, index => {
        ui.styled_text(tree.runs(app, index), wraps: false)
      })

      if row != tree.selected { app.select(tree.id(app, row)) }
    })

    ui.panel(page.title(app), width: :fill, padding: (1, 0), () => {
      ui.with_size(
        (columns, height) => scrolling_page(edit app, page.lines_of(app), columns, height)
      )
    })
  })
}

// If the page doesn't fit, the last row says how much is out of sight.
fn scrolling_page(edit app: App, content: [Line], columns: Size, height: Size) {
  rows = lines.wrap(content, columns)
  overflows = rows.size > height and height > 1
  room = if overflows { height - 1 } else { height }
  last_top = max(rows.size - room, 0)
  top = min(app.scroll else 0, last_top)
  ui.canvas((edit frame) => {
    for offset, row in rows[top..].first_items(room) { frame.put_row(row.indent, offset, row.runs) }
    if overflows { frame.put(0, room, scroll_hint(top, last_top - top), accent) }
  })

  // These come before the tree, which would take the page keys for itself.
  stride = max(room - 1, 1)
  ui.intercept_keys(event => {
    match event {
      :key(:page_down | :char(' '), :plain) => app.scroll = min(top + stride, last_top)
      :key(:page_up, :plain) => app.scroll = max(top - stride, 0)
      else => return false
    }

    true
  })
}

fn scroll_hint(above: Size, below: Size) -> Text {
  up = if above > 0 { "▲ {above} more (PgUp)  " } else { "" }
  if below > 0 { "{up}▼ {below} more (Space)" } else { up }
}

fn footer(app: App) {
  ui.row(padding: (1, 0), () => {
    if app.notice.is_empty() {
      ui.label("↑↓ section  ←→ date  q quit", style: muted)
    } else {
      ui.text(app.notice, style: strong, width: :fill)
    }
  })
}
