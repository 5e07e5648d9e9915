// The state of the interface, and what the player can do to it. It knows nothing about the screen.
import ./job { Job }
import ./puzzle { Puzzle, TestPoint }
import ./scope { Scope }

pub type App { pub readonly job: Job, pub scope: Scope = Scope.new() }

pub fn App.new(seed: Int) -> App { App { job: Job.new(Puzzle.generate(seed, :monday)) } }

pub fn App.reading(self) -> read TestPoint {
  @job.reading(0) else panic("the cabinet's trace comes with the job")
}

pub fn App.jump_to_echo(edit self, direction: Int) { @scope.jump_to_echo(@reading(), direction) }
