// Where the clerk is, and the ways to move. This module knows nothing about the screen.
import time { Date }
import ./edition { Edition }
import ./law { Id, Provision }
import ./timeline { Timeline }

pub type App {
  pub readonly timeline: Frozen<Timeline>,
  pub readonly edition: Frozen<Edition>,
  // It stays the same from day to day, even on one when it hadn't been enacted yet.
  pub readonly selected: Id,
  // The page's top row, once the clerk has scrolled it.
  pub scroll: Size? = none,
  // The answer to the last key, if it needs one.
  pub notice: Text = "",
}

pub fn App.new(take timeline: Timeline, day: Date) -> App {
  edition = Frozen.of(Edition.new(timeline, day))
  selected = timeline.laws[0].provisions[0].id
  App { timeline: Frozen.of(timeline), edition, selected }
}

pub fn App.select(edit self, id: Id) {
  @selected = id
  @scroll = none
}

pub fn App.set_day(edit self, day: Date) { @edition = Frozen.of(Edition.new(@timeline, day)) }

pub fn App.step_forward(edit self) {
  day = @edition.day
  if @timeline.effective_dates().first_where(date => date > day) is some(next) {
    @set_day(next)
  } else {
    @notice = "Nothing takes effect after this day."
  }
}

pub fn App.step_back(edit self) {
  day = @edition.day
  if @timeline.effective_dates().last_where(date => date < day) is some(previous) {
    @set_day(previous)
  } else {
    @notice = "Nothing took effect before this day."
  }
}
