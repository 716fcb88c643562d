// Runs the view with no terminal, so that a test can press keys and read the screen.
import extra/term_ui as ui
import extra/tui
import ./acts { Amendment }
import ./app { App }
import ./helpers { amendment, day, harbor_act, statute }
import ./orders { timeline_of }
import ./provisions { Provision }
import ./sketches { Sketches }
import ./timeline { Timeline }
import ./view
import ./wording

pub const up = "\x1b[A"
pub const down = "\x1b[B"
pub const right = "\x1b[C"
pub const left = "\x1b[D"
pub const escape = "\x1b"
pub const backspace = "\x7f"
pub const shift_tab = "\x1b[Z"
pub const page_up = "\x1b[5~"

pub data Desk { app: App, session: ui.Session, frame: tui.Frame }

pub fn Desk.new(take timeline: Timeline, date: Str, size: (Int, Int) = (100, 50)) -> Desk {
  var desk = Desk {
    app: App.new(timeline, day(date), day("2027-01-06")),
    session: ui.Session.new(size),
    frame: tui.Frame.new(size),
  }

  desk.press("")
  desk
}

pub fn Desk.press(edit self, keys: Str) {
  @session.send_keys(keys)
  @frame = @session.render((edit provider) => with ui.View = edit provider { view.show(edit @app) })
}

// Returns the sample on a day, with the first provision that has this number selected.
pub fn reading(
  date: Str,
  number: Str,
  size: (Int, Int) = (100, 50),
  adding: [Amendment] = [],
) -> Desk {
  var desk = Desk.new(harbor_act(adding), date, size)
  at = desk.app.edition.law.provisions.find_where(
    each => "{each.number}" == number and each.is_in_force
  )
  desk.press(down.repeat(at else panic("there's no section {number}")))
  desk
}

pub fn Desk.shows(self, text: Str) -> Bool { @frame.text().contains(text) }

// Returns the text in the last panel as one line.
pub fn Desk.page(self) -> Text {
  cells = @frame.text().lines().filter_map(line => {
    parts = line.split_text("│").list()
    if parts.size < 3 { none } else { Text(parts[parts.size - 2]) }
  })

  cells.join(" ").words().list().join(" ")
}

// Returns a small statute after one amendment, which takes effect in 2001.
pub fn amended_by(instructions: Str) -> Desk {
  act = statute("section 1: Dues\n Pay under [2]\nsection 2: Lights\n Shine")
  Desk.new(
    Timeline.new(act, [amendment(1, "2001-01-01", "2001-01-01", instructions)]),
    "2001-01-01",
  )
}

pub const all_keys = [
  up,
  down,
  down.repeat(9),
  left,
  right,
  right.repeat(4),
  page_up,
  " ",
  "\t",
  shift_tab,
  "\r",
  backspace,
  "o",
  "c",
  "h",
  "m",
  "n",
  "p",
  "r",
  "a",
  "t",
  "?",
  escape,
  "d1990-01-01\r",
  "d2013-01-01\r",
  "g4\r",
]

pub type Year = Int where 2000 <= it <= 2004

// Returns a generated statute on a screen that's large enough for any of its pages.
pub fn generated_desk(sketches: Sketches, year: Year) -> Desk {
  Desk.new(timeline_of(sketches.filled_in()), "{year}-01-01", (240, 200))
}

pub fn Desk.choose(edit self, choice: u8) -> Frozen<Provision> {
  provisions = copy @app.edition.law.provisions
  chosen = provisions[Int(choice) % provisions.size]
  @app.select(chosen.id)
  @press("")
  chosen
}

// Every generated provision has a heading, and wording that ends with its one citation.
pub fn heading_and_wording(provision: Provision) -> Text {
  "{provision.heading} {wording.plain_text(provision.wording)}"
}
