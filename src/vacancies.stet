// A number that named nothing for an amendment's drafter changes hands if an amendment that they
// hadn't seen gives it out. The first provision ever to be inserted with it is the one exception,
// since an amendment may be written for a provision that's still to come.
import ./acts { Amendment, was_in_force_at_passing }
import ./concerns { SetAside }
import ./law { Law, Problem }
import ./numbers { Number }
import ./provisions { Mark, Provision }

// `own` meets `law`, after the amendments in `earlier`. Its drafter saw those before
// `first_unseen`. `laws` has each step so far.
pub type Vacancies {
  own: read Amendment,
  law: read Law,
  earlier: [Amendment],
  laws: [Law],
  first_unseen: Size,
}

// It looks at the amendment that comes after those in `set_asides`. `laws` has each step so far.
pub fn Vacancies.new(amendments: [Amendment], laws: [Law], set_asides: [SetAside?]) -> Vacancies {
  require set_asides.size < amendments.size and set_asides.size < laws.size

  at = set_asides.size
  (own, earlier) = (amendments[at], amendments[..at])
  first_unseen = earlier.find_where(other => not was_in_force_at_passing(other, own)) else at
  Vacancies { own, law: laws[at], earlier, laws, first_unseen }
}

// True if the drafter knew of every earlier amendment, so that none can have filled a vacancy
// unseen.
pub fn Vacancies.are_all_seen(self) -> Bool { @first_unseen == @earlier.size }

// Returns the number of an unseen amendment that filled this vacant number, or one above it.
pub fn Vacancies.filler_of(self, number: Number) -> Int? {
  claim if @are_all_seen() { result is none }

  if not @may_be_given_out(number) { return none }
  var filler: Int? = none
  for provision in @law.provisions {
    if not provision.holds(number) { continue }

    // It wasn't vacant if the drafter knew of any holder.
    mark = try @unseen_arrival(provision)
    if not @is_first_insertion(provision, mark) { filler = @maker_of(mark).number }
  }

  filler else @filler_of(try number.parent())
}

// A number that gains a twin was never vacant, but the amendment may itself take it from the holder
// that its drafter knew. This returns each instruction, by its position, whose number alone then
// reaches a provision that was renumbered to it unseen.
pub fn Vacancies.left_to_twins(self) -> Map<Size, Problem> {
  var problems = Map<Size, Problem>()
  last = @own.instructions.find_last_where(instruction => {
    instruction.targets().any(target => target.quote is none and @may_be_given_out(target.number))
  }) else return problems

  var law = copy @law
  for index, instruction in @own.instructions[..last + 1] {
    for target in instruction.targets().filter(each => each.quote is none) {
      if @renumberer_of(target.number, law) is some(other) {
        problems[index] = :crossed(target, other)
      }
    }

    law.apply(instruction.before_its_turn(), @earlier.size + 1) catch _ {}
  }

  problems
}

// The same for the numbers that it cites, as it leaves them.
pub fn Vacancies.cited_twins(self) -> List<Number> {
  claim if @are_all_seen() { result.is_empty() }

  cited = @own.citations().filter(number => @may_be_given_out(number))
  if cited.is_empty() { return cited }
  var law = copy @law
  for instruction in @own.instructions {
    law.apply(instruction.before_its_turn(), @earlier.size + 1) catch _ {}
  }

  cited.filter(number => @renumberer_of(number, law) is not none)
}

// Returns the number of an unseen amendment that renumbered the number's one holder in `law` to it.
fn Vacancies.renumberer_of(self, number: Number, law: Law) -> Int? {
  [at] = law.positions_of(number) else return none
  mark = try @unseen_arrival(law.provisions[at])
  if mark.change is :renumbered(_) and mark.number == number {
    @maker_of(mark).number
  } else {
    none
  }
}

// This saves searching the law for most numbers, such as those that a restatement only repeats.
fn Vacancies.may_be_given_out(self, number: Number) -> Bool {
  for index in @first_unseen..@earlier.size {
    instructions = @earlier[index].instructions
    if not instructions.any(each => each.gives_out(number)) { continue }

    // A later restatement would find in use a number that its own amendment gave out.
    is_repeated = instructions.count(each => each is :restate(_, _, _)) == 1
      and instructions.all(each => each is :restate(_, _, _) or not each.gives_out(number))
      and @laws[index + 1].handovers.keep(number, index + 1)
    if not is_repeated { return true }
  }

  false
}

// Returns the last mark with which an unseen amendment inserted or renumbered the provision, unless
// another has since given it a number of its own. One that only renumbers its parent hasn't.
fn Vacancies.unseen_arrival(self, provision: Provision) -> Mark? {
  provision.history.last_where(mark => {
    mark.gives_a_number()
      and provision.renumbered_at <= mark.step <= @earlier.size
      and not was_in_force_at_passing(@maker_of(mark), @own)
  })
}

fn Vacancies.is_first_insertion(self, provision: Provision, mark: Mark) -> Bool {
  mark.change is :inserted and not @law.provisions.any(other => {
    other.id != provision.id and other.arrival(mark.number) is some(used) and used.step <= mark.step
  })
}

fn Vacancies.maker_of(self, mark: Mark) -> read Amendment { @earlier[mark.step - 1] }
