// Where the clerk is, and the ways to move. This module knows nothing about the screen.
import time { Date }
import ./comparison
import ./edition { Edition }
import ./numbers { Number }
import ./provisions { Id }
import ./references { Reference }
import ./steps { Step }
import ./timeline { Timeline }

pub type Screen = reading | references | amendments

pub type Dialog = day | section | help

pub data Spot {
  day: Date,
  screen: Screen,
  row: Size,
  selected: Id,
  cited: Reference?,
  scroll: Size?,
}

pub type App {
  pub readonly timeline: Frozen<Timeline>,
  pub readonly edition: Frozen<Edition>,
  // The earlier day's edition, while changes are being shown.
  pub readonly baseline: Frozen<Edition>? = none,
  // The day that the clerk has chosen to compare with.
  pub readonly marked_day: Date? = none,
  pub readonly hides_repealed: Bool = false,
  pub readonly today: Date,
  pub readonly screen: Screen = :reading,
  pub readonly dialog: Dialog? = none,
  // What has been typed in the dialog.
  pub typed: Text = "",
  // The selected entry, on a screen that's a list.
  pub row: Size = 0,
  // It stays the same from day to day, even on one when it hadn't been enacted yet.
  pub readonly selected: Id,
  // The reference on the page that Enter would follow.
  pub readonly cited: Reference? = none,
  // The places to come back to, with the latest last.
  pub readonly trail: List<Spot> = [],
  // The page's top row, once the clerk has scrolled it.
  pub scroll: Size? = none,
  // The answer to the last key, if it needs one.
  pub notice: Text = "",
}
  // Whatever keys are pressed, the text and its flags are those of the day that's shown.
  claim identical(@edition, Edition.new(@timeline, @edition.day))
  claim if @baseline is some(earlier) { identical(earlier, Edition.new(@timeline, earlier.day)) }

pub fn App.new(take timeline: Timeline, day: Date, today: Date) -> App {
  edition = Frozen.of(Edition.new(timeline, day))
  selected = timeline.laws[0].provisions[0].id
  App { timeline: Frozen.of(timeline), edition, today, selected }
}

pub fn App.select(edit self, id: Id) {
  @selected = id
  @cited = none
  @scroll = none
}

pub fn App.set_day(edit self, day: Date) {
  edition = Frozen.of(Edition.new(@timeline, day))

  // A set-aside amendment is flagged at the top of the page, which has to be in sight if it's new.
  shown = set_aside_on_page(@edition, @selected)
  if edition.set_aside.size > @edition.set_aside.size
      or set_aside_on_page(edition, @selected).any(step => not shown.has(step)) {
    @scroll = none
  }

  @edition = edition
  @cited = none
  if @baseline is not none { @show_changes() }
}

fn set_aside_on_page(edition: Edition, id: Id) -> List<Step> {
  at = edition.position(id) else return []
  edition.set_aside_among(edition.page_positions(at))
}

pub fn App.step_forward(edit self) {
  day = @edition.day
  if @timeline.effective_dates().first_where(date => date > day) is some(next) {
    @set_day(next)
  } else {
    @notice = "Nothing takes effect after this day."
  }
}

pub fn App.step_back(edit self) {
  day = @edition.day
  if @timeline.effective_dates().last_where(date => date < day) is some(previous) {
    @set_day(previous)
  } else {
    @notice = "Nothing took effect before this day."
  }
}

// Compares with the marked day if that's earlier, and otherwise with the eve of this version.
fn App.show_changes(edit self) {
  day = @edition.day
  since = @timeline.effective_dates().last_where(date => date <= day) else day
  eve = since.plus_days(-1) else since  // The calendar's first day has none.
  base = if @marked_day is some(marked) and marked < day { marked } else { eve }
  @baseline = Frozen.of(Edition.new(@timeline, base))
}

pub fn App.toggle_changes(edit self) {
  if @baseline is none { @show_changes() } else { @baseline = none }
}

pub fn App.toggle_repealed(edit self) {
  // Rule 15 in NOTES.md: nothing else changes, so doing it twice changes nothing.
  claim identical(self, App { ..old self, hides_repealed: not old @hides_repealed })

  @hides_repealed = not @hides_repealed
}

pub fn App.toggle_mark(edit self) {
  day = @edition.day
  if @marked_day == day {
    @marked_day = none
    @notice = "Each version will be compared with the one before it."
  } else {
    @marked_day = day
    @notice = "Marked. Later days will be compared with {day}. Press m on this day again to stop."
  }

  @show_changes()
}

// Selects the next provision that differs from the baseline, and wraps round.
pub fn App.next_change(edit self, is_backward: Bool) {
  if @baseline is none { @show_changes() }
  baseline = copy (@baseline else panic("it was just set"))
  edition = copy @edition
  changed = edition.law.provisions
    .filter(each => comparison.difference(baseline, each) is not :unchanged)
    .filter_map(each => edition.position(each.id))
  here = edition.position(@selected) else -1
  found = if is_backward {
    changed.last_where(at => at < here) else changed.last()
  } else {
    changed.first_where(at => at > here) else changed.first()
  }

  if found is some(at) {
    @select(edition.law.provisions[at].id)
  } else {
    @notice = "The text hasn't changed since {baseline.day}."
  }
}

fn App.references_on_page(self) -> List<Reference> {
  at = @edition.position(@selected) else return []
  @edition.page_positions(at)
    .flat_map(each => copy @edition.references_from(@edition.law.provisions[each].id))
}

// Moves to the next reference on the page, or with `is_backward` to the one before, and wraps
// round.
pub fn App.cycle_references(edit self, is_backward: Bool) {
  all = @references_on_page()
  if all.is_empty() {
    @notice = "There are no references on this page."
    return
  }

  next = if @cited is some(current) and all.find(current) is some(index) {
    (index + if is_backward { -1 } else { 1 }).floor_mod(all.size)
  } else if is_backward {
    all.size - 1
  } else {
    0
  }

  @cited = all[next]
  @scroll = none
}

// Returns the reference to act on. If the clerk has yet to choose among several, it offers the
// first.
fn App.chosen_reference(edit self) -> Reference? {
  if @cited is some(reference) { return reference }
  @cycle_references(false)
  if @references_on_page().size == 1 { @cited } else { none }
}

// Goes to the provision that has the number cited, if there's just one.
pub fn App.follow(edit self) {
  reference = @chosen_reference() else return
  match reference.verdict() {
    :sound(id) => @jump(id)
    :shifted(id, _) => {
      @jump(id)
      @notice = "! This has that number now, but it isn't the provision that was meant."
    }
    :doubtful(id) => {
      @jump(id)
      @notice = "! This has that number now, but it may not be the provision that was meant."
    }
    :dangling => @notice = "! There's no section {reference.citation.number} on this day."
    :ambiguous => @notice = "! More than one provision is numbered {reference.citation.number}."
  }
}

// Goes to the provision that the reference was written for, whatever has become of it.
pub fn App.follow_to_original(edit self) {
  reference = @chosen_reference() else return
  if reference.meant is some(id) {
    @jump(id)
  } else {
    @notice = "! There's no telling which provision this was written for."
  }
}

fn App.jump(edit self, id: Id) {
  @trail.push(Spot {
    day: @edition.day,
    screen: @screen,
    row: @row,
    selected: @selected,
    cited: @cited,
    scroll: @scroll,
  })

  @screen = :reading
  @select(id)
}

pub fn App.go_back(edit self) {
  spot = @trail.pop() else {
    @notice = "There's nowhere to go back to."
    return
  }

  if spot.day != @edition.day {
    @set_day(spot.day)
    @notice = "Back on {spot.day}."
  }

  (@screen, @row) = (spot.screen, spot.row)
  (@selected, @cited, @scroll) = (spot.selected, spot.cited, spot.scroll)
}

// Asking for the screen that's already open returns to the text.
pub fn App.toggle_screen(edit self, screen: Screen) {
  @screen = if @screen == screen { :reading } else { screen }
  @row = if @screen is :amendments { max(@edition.step - 1, 0) } else { 0 }
}

// Goes to the flagged reference that's selected in their list.
pub fn App.open_reference(edit self) {
  reference = copy (@edition.flagged.get(@row) else return)
  @jump(reference.from)
  @cited = reference
}

// Goes to the day of the amendment that's selected in their list, and the first provision it
// touches.
pub fn App.open_amendment(edit self) {
  if @timeline.amendments.is_empty() { return }
  step = @row + 1
  set_aside = @timeline.set_aside_at(step)
  touched = @timeline.laws[step].provisions.first_where(each => match set_aside {
    some(found) => found.concerns.has(each.id)
    none => each.history.any(mark => mark.step == step)
  })?.id

  @jump(touched else @selected)
  @set_day(max(@timeline.maker_of(step).effective, @timeline.effective))
}

pub fn App.open_dialog(edit self, dialog: Dialog) {
  @dialog = dialog
  @typed.clear()
}

pub fn App.close_dialog(edit self) { @dialog = none }

pub fn App.go_to_typed_day(edit self) {
  day = Date.parse(@typed.trim()) else {
    @notice = "Type a real date as year-month-day, such as 2010-06-30."
    return
  }

  @set_day(day)
  @close_dialog()
}

// Of two that share the number it goes to the first, whose page says that there's another.
pub fn App.go_to_typed_section(edit self) {
  number = Number.parse(@typed.trim()) else {
    @notice = "Type a number such as 4 or 4(2)(a)."
    return
  }

  numbered = @edition.law.provisions.filter(each => each.number == number)
  found = numbered.first_where(each => each.is_in_force) else numbered.last() else {
    @notice = "There's no section {number} on this day."
    return
  }

  @jump(found.id)
  @close_dialog()
}
