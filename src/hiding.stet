// Which provisions are left in sight while the clerk hides the repealed ones.
import ./app { App }
import ./comparison
import ./provisions { Provision }

// True if it stays in sight for its own sake, and not just for a subdivision's. A comparison
// hides nothing (rule 6 in NOTES.md), so it keeps what has been repealed since the earlier day.
fn is_wanted(app: App, provision: Provision) -> Bool {
  provision.is_in_force
    or provision.id == app.selected
    or app.baseline is some(earlier) and comparison.counterpart(earlier, provision) is not none
}

// True if the one at `at` is a repealed section that's left in sight for the warnings on its page,
// since there's no page above it to give them.
pub fn keeps_a_warning(app: App, at: Size) -> Bool {
  (law, flags) = (app.edition.law, app.edition.flags)
  app.hides_repealed
    and not law.provisions[at].is_in_force
    and law.provisions[at].number.depth() == 0
    and law.provisions[at..law.end_of(at)].any(each => flags.has_concern_not_on_every_page(each.id))
}

// Says of each of the day's provisions, in order, whether it's shown. Those above a shown one are
// shown too, or it would seem to belong to another.
pub fn shown(app: App) -> List<Bool> {
  claim result.size == app.edition.law.provisions.size

  // Rule 14 in NOTES.md.
  claim every at, provision in app.edition.law.provisions {
    if provision.is_in_force or provision.id == app.selected { result[at] }
  }

  claim every outer in 0..result.size {
    every at in 0..result.size {
      if result[at] and app.edition.law.encloses(outer, at) { result[outer] }
    }
  }

  // Rule 4 in NOTES.md: a section is shown if it or a subdivision has a warning of its own.
  claim every at, section in app.edition.law.provisions {
    every each in app.edition.law.provisions[at..app.edition.law.end_of(at)] {
      if section.number.depth() == 0 and app.edition.flags.has_concern_not_on_every_page(each.id) {
        result[at]
      }
    }
  }

  provisions = app.edition.law.provisions
  var is_shown = List.filled(provisions.size, true)
  if not app.hides_repealed { return is_shown }

  var next_shown_depth: Size = 0
  spec var next_shown = provisions.size
  for at, provision in reverse provisions {
    invariant at <= next_shown <= provisions.size and every i in at..next_shown { not is_shown[i] }
    invariant if next_shown < provisions.size {
      next_shown_depth == provisions[next_shown].number.depth()
    }

    invariant every outer in at..provisions.size {
      every inner in at..provisions.size {
        if is_shown[inner] and app.edition.law.encloses(outer, inner) { is_shown[outer] }
      }
    }

    depth = provision.number.depth()
    is_shown[at] = is_wanted(app, provision) or depth < next_shown_depth or keeps_a_warning(app, at)
    if is_shown[at] {
      next_shown_depth = depth
      spec next_shown = at
    }
  }

  is_shown
}

// Returns the positions of those on the page of the one at `at`. A repealed one's page is whole.
pub fn shown_on_page(app: App, at: Size) -> List<Size> {
  // Rule 14 in NOTES.md.
  claim every position, provision in app.edition.law.provisions {
    if provision.is_in_force and app.edition.page_positions(at).has(position) {
      result.has(position)
    }
  }

  positions = app.edition.page_positions(at)
  if not app.edition.law.provisions[at].is_in_force { return positions }
  is_shown = shown(app)
  positions.filter(position => is_shown[position])
}
