// Tries an amendment's instructions on a copy of the law, to see what each one would meet. It
// carries on past one that's refused, so that one fault can't hide another. Setting the amendment
// aside is left to its turn.
//
// There are two ways to try a restatement, and a trial should keep to one of them:
// - `run_paired` carries it out as its turn would. That's for finding what goes wrong at the turn,
//   which depends on whether each `was` is sound, and on which subdivisions keep their doubts.
// - `run_unpaired` counts it as a replacement. That's for asking what the drafter meant. One who
//   goes on to name a subdivision means the line that they wrote, though it may pair with an old
//   provision in one version of the law, and with another or none in the next.
import ./acts { Amendment, Instruction }
import ./ambiguities { Ambiguities }
import ./law { Law, Problem }
import ./numbers { Number }
import ./steps { Step }

pub type Trial {
  instructions: [Instruction],
  step: Step,
  start: read Law,
  // Copying the law is slow, so it waits until an instruction has to be tried.
  changed: Law? = none,
  tried: Size = 0,
  // Why the law refused each instruction, of those tried so far, by its position.
  pub readonly refusals: Map<Size, Problem> = Map(),
}

pub fn Trial.new(amendment: Amendment, start: Law, step: Step) -> Trial {
  Trial { instructions: amendment.instructions, step, start }
}

// Returns the law as the instructions that have been tried leave it.
pub fn Trial.law(self) -> read Law { @changed else @start }

// Goes on until the first `count` instructions have been tried.
pub fn Trial.run_paired(edit self, count: Size, ambiguities: Ambiguities) {
  require @tried <= count <= @instructions.size

  for index in @tried..count { @try_next(@instructions[index], ambiguities.at(index)) }
}

// The same, with each restatement counted as a replacement.
pub fn Trial.run_unpaired(edit self, count: Size) {
  require @tried <= count <= @instructions.size

  for index in @tried..count { @try_next(@instructions[index].before_its_turn(), Set()) }
}

fn Trial.try_next(edit self, instruction: Instruction, ambiguous: Set<Number>) {
  var law = @changed.take() else copy @start
  law.apply(instruction, @step, ambiguous) catch problem { @refusals[@tried] = problem }
  @changed = law
  @tried += 1
}
