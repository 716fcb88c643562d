// One amendment's place in the order, and all that's known when its turn comes. An earlier
// amendment is *unseen* if it wasn't law on the day that this one was passed.
import ./acts { Amendment, was_in_force_at_passing }
import ./concerns { SetAside }
import ./law { Law }
import ./numbers { Number }
import ./provisions { Mark, Provision }
import ./steps { Step }
import ./trials { Trial }

pub type Turn {
  // All of them, in the order that they apply. It's the turn of the one at `at`.
  pub readonly amendments: [Amendment],
  pub readonly at: Size,
  // For each step so far.
  pub readonly laws: [Law],
  // For each earlier amendment, none if it was applied.
  pub readonly set_asides: [SetAside?],
  // The position of the first unseen amendment, or `at` if there's none.
  pub readonly first_unseen: Size,
}
  claim @at < @amendments.size and @laws.size == @at + 1 and @set_asides.size == @at
  claim @first_unseen == @at
    or @first_unseen < @at
      and not was_in_force_at_passing(@amendments[@first_unseen], @amendments[@at])
  claim every i in 0..@first_unseen { was_in_force_at_passing(@amendments[i], @amendments[@at]) }

// `laws` and `set_asides` may go on past this turn.
pub fn Turn.new(at: Size, amendments: [Amendment], laws: [Law], set_asides: [SetAside?]) -> Turn {
  require at < amendments.size and at < laws.size and at <= set_asides.size

  // It's that amendment's turn, and it knows nothing of later ones.
  claim result.at == at and identical(result.amendments, amendments)
  claim identical(result.laws, laws[..at + 1]) and identical(result.set_asides, set_asides[..at])

  own = amendments[at]
  first_unseen =
    amendments[..at].find_where(other => not was_in_force_at_passing(other, own)) else at
  Turn { amendments, at, laws: laws[..at + 1], set_asides: set_asides[..at], first_unseen }
}

// Returns the turn that the amendment at `index` had.
pub fn Turn.earlier(self, index: Size) -> Turn {
  require index < @at

  Turn.new(index, @amendments, @laws, @set_asides)
}

// Returns the amendment whose turn it is.
pub fn Turn.own(self) -> read Amendment { @amendments[@at] }

// Returns the law that it meets.
pub fn Turn.law(self) -> read Law { @laws[@at] }

// Returns the step that it would make.
pub fn Turn.step(self) -> Step { @at + 1 }

// Returns a trial of the amendment on the law that it meets.
pub fn Turn.trial(self) -> Trial { Trial.new(@own(), @law(), @step()) }

pub fn Turn.has_unseen(self) -> Bool { @first_unseen < @at }

// True if the amendment at `index` was law on the day that this one was passed.
pub fn Turn.has_seen(self, index: Size) -> Bool {
  was_in_force_at_passing(@amendments[index], @own())
}

pub fn Turn.was_applied(self, index: Size) -> Bool { @set_asides[index] is none }

pub fn Turn.maker_of(self, mark: Mark) -> read Amendment { @amendments[mark.step - 1] }

// False if no unseen amendment can have given the number out. This saves searching the law for most
// numbers, such as those that a restatement only repeats.
pub fn Turn.may_be_given_out_unseen(self, number: Number) -> Bool {
  claim if result { @has_unseen() }

  for index in @first_unseen..@at {
    instructions = @amendments[index].instructions
    if not instructions.any(each => each.gives_out(number)) { continue }

    // A later restatement would find in use a number that its own amendment gave out.
    is_repeated = instructions.count(each => each is :restate(_, _, _)) == 1
      and instructions.all(each => each is :restate(_, _, _) or not each.gives_out(number))
      and @laws[index + 1].handovers.keep(number, index + 1)
    if not is_repeated { return true }
  }

  false
}

// Returns the last mark with which an unseen amendment inserted or renumbered the provision, unless
// another has since given it a number of its own. One that only renumbers its parent hasn't.
pub fn Turn.unseen_arrival(self, provision: Provision) -> Mark? {
  provision.history.last_where(mark => {
    mark.gives_a_number()
      and provision.renumbered_at <= mark.step <= @at
      and not @has_seen(mark.step - 1)
  })
}
