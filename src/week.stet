// A game is a working week, with one job on each day.
import ./job { Job, Report }
import ./puzzle { Day, Puzzle }

// The seeds that the game picks are short, so that they're easy to pass on.
pub const short_seeds = 100_000

pub type Week {
  pub readonly seed: Int,
  pub readonly today: Day,
  pub readonly reports: List<(Day, Report)> = [],
}

pub fn Week.new(seed: Int, today: Day) -> Week { Week { seed, today } }

pub fn Week.todays_job(self) -> Job { Job.new(Puzzle.generate(@seed, @today)) }

pub fn Week.add_report(edit self, report: Report) { @reports.push((@today, report)) }

pub fn Week.is_last_day(self) -> Bool { @today is :friday }

// After Friday comes the Monday of a new week, which has the next short seed.
pub fn Week.next_day(edit self) {
  if Day.all.get(Int(@today) + 1) is some(tomorrow) {
    @today = tomorrow
  } else {
    self = Week.new((@seed.floor_mod(short_seeds) + 1) % short_seeds, :monday)
  }
}
