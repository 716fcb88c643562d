// The boxes that ask for a day or a section, and the one that lists the keys.
import extra/term_ui as ui
import ./app { App, Dialog }
import ./lines { strong, warning }

pub fn show(edit app: App, dialog: Dialog) {
  match dialog {
    :day => ui.dialog("day", "Show the law on", () => {
      if asks(edit app, "year-month-day, such as 2010-06-30") { app.go_to_typed_day() }
    })
    :section => ui.dialog("section", "Go to section", () => {
      if asks(edit app, "such as 4(2)(a)") { app.go_to_typed_section() }
    })
    :help => ui.dialog("help", "Keys and signs", width: :fixed(74), () => {
      for (keys, meaning) in help {
        ui.row(() => {
          ui.label(keys, style: strong, width: :fixed(16))
          ui.text(meaning, width: :fill)
        })
      }

      if ui.is_pressed(:escape) or ui.is_pressed(:char('?')) or ui.is_pressed(:char('q')) {
        app.close_dialog()
      }
    })
  }
}

// Returns true when Enter is pressed.
fn asks(edit app: App, placeholder: Str) -> Bool {
  is_answered = ui.text_input("answer", edit app.typed, placeholder: placeholder)
  if not app.notice.is_empty() { ui.text(app.notice, style: warning) }
  if ui.is_pressed(:escape) { app.close_dialog() }
  is_answered
}

const help: List<(Text, Text)> = [
  ("← →", "the effective date before or after"),
  ("d  t", "type a date; go to today"),
  ("↑ ↓  g", "choose a provision; go to one by its number"),
  ("Space  PgUp", "scroll the wording"),
  ("h", "hide or show repealed provisions"),
  ("c", "show or hide what changed"),
  ("n  p", "the next or previous change"),
  ("m", "mark this day, to compare later ones with it"),
  ("Tab  Shift-Tab", "choose a reference"),
  ("Enter", "follow it to whatever has that number now"),
  ("o", "follow it to the provision it was written for"),
  ("Backspace", "come back"),
  ("r  a", "list the flagged references; list the amendments"),
  ("Esc  q", "close; quit"),
  ("", ""),
  ("!  ↳", "notes beside the law: a warning; what shaped this"),
  (`[-old-]{+new+}`, "words taken out and put in"),
  ("+ - ~ #", "inserted, repealed, amended, renumbered"),
]
