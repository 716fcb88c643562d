// lawday FILE... [--on DATE]
//
// Reads a statute and its amendments, and shows the text in force on any day.
import cli
import io
import screen_io { ScreenIo }
import system
import terminal
import time { Date }
import zone
import extra/term_ui as ui
import ./app { App }
import ./sources { Source }
import ./view

// Shows a statute as it stood on any day. Name the files that hold it and its amendments, or a
// folder of .txt files.
data Options {
  files: Files,
  on: Date?,  // the day to start on, such as 2010-06-30 (default: today)
}

type Files = List<cli.File> where it.size > 0

Options is cli.Cli { files as "FILE", on as "--on DATE" }

// How long the program has to finish after a signal such as SIGTERM.
const time_to_stop = 5s

// Takes over the terminal, runs the view until it ends, and then puts the terminal back.
fn run_on_screen(edit app: App) -> ui.Ending {
  (ending, received) = terminal.full_screen(time_to_stop, screen => with ScreenIo = screen.io() {
    // With the mouse off, the clerk can select and copy the wording.
    ui.run(
      edit app,
      ui.Options { uses_mouse: false },
      (edit draft, edit provider) => with ui.View = edit provider { view.show(edit draft) },
    )
  })

  // If a signal stopped the program, it exits by that signal once main has returned.
  if received is some(signal) { Signals.exit_with_signal(signal) }
  ending
}

fn read_sources(files: [cli.File]) -> List<Source> {
  var found = List<Source>()
  for file in files {
    path = file.path()
    if io.stat(path)?.kind is not some(:folder) {
      found.push(Source { name: file.text(), text: io.read_text(path) })
      continue
    }

    for name in io.list_names(path) {
      if name.starts_with(".") or not name.lower_ascii().ends_with(".txt") { continue }
      found.push(Source {
        name: "{file.text().trim_suffix("/")}/{name}",
        text: io.read_text("{path}/{name}"),
      })
    }
  }

  found
}

fn local_date() -> Date { zone.local(system.time_zone()).to_local(Clock.now()).date }

fn main() -> u8 {
  // Rule 7 in NOTES.md.
  claim never uses files except [files.read]

  options = cli.read<Options>("lawday") catch e { return cli.report(e) }
  files = read_sources(options.files) catch e { return io.report(1, "lawday: {e}") }
  timeline = sources.read(files) catch e {
    return io.report(1, "lawday: {system.unquoted_line(e.message)}")
  }

  today = local_date() catch e { return io.report(1, "lawday: can't tell today's date: {e}") }
  var app = App.new(timeline, options.on else today, today)
  ending = run_on_screen(edit app) catch e {
    return io.report(1, "lawday: can't use the terminal: {e}")
  }

  match ending {
    :quit => 0
    :interrupted => 130  // as a shell reports Ctrl-C
  }
}
