// The state of the interface, and what the player can do to it. It knows nothing about the screen.
import ./floor { Direction, Point, east_wall, south_wall }
import ./follow { Explanation, Subject }
import ./job { Job, Refusal }
import ./paths { EchoPath }
import ./puzzle { TestPoint }
import ./scope { Metres, Reach, Scope }
import ./week { Week }
import ./wiring { SpotId }

// Anything that can't be undone waits for a yes.
pub type Question = buy(Size) | hint | open(SpotId) | quit

// What came of the last key, if it needs saying.
pub type Notice = refused(Refusal) | wrong_wall

pub type Page = workbench | help | payslip

pub type App {
  pub readonly week: Week,
  pub readonly page: Page = :workbench,
  pub readonly job: Job,
  pub scope: Scope = Scope.new(),
  // The number of the test point whose trace is on the scope.
  pub readonly selected: Size = 0,
  // How far the player thinks that the fault is from each test point, by its number.
  pub readonly marks: Map<Size, Metres> = Map(),
  // Where the player is pointing on the plan.
  pub readonly pointer: Point,
  pub readonly question: Question? = none,
  pub notice: Notice? = none,
  pub readonly wants_to_quit: Bool = false,
}
  // Only a trace that the player may see is on the scope, or has a mark.
  claim @job.is_on_show(@selected)
  claim every number, _ in @marks { @job.is_on_show(number) }

pub fn App.new(take week: Week) -> App {
  job = week.todays_job()
  App { week, pointer: job.floor().cabinet, job }
}

// Goes from a finished job to the next, by way of the payslip at the end of a week.
pub fn App.move_on(edit self) {
  claim if old @job.status is :searching { identical(self, old self) }

  report = @job.report() else return
  if @page is :workbench {
    @week.add_report(report)
    if @week.is_last_day() {
      @page = :payslip
      return
    }
  }

  @week.next_day()
  self = App.new(@week)
}

pub fn App.open_help(edit self) { @page = :help }
pub fn App.close_help(edit self) { @page = :workbench }

pub fn App.reading(self) -> read TestPoint { @reading_from(@selected) }

fn App.reading_from(self, number: Size) -> read TestPoint {
  @job.reading(number) else panic("only a trace that's been bought is shown or marked")
}

// Shows a test point's trace, or offers it for sale. A number that no test point has is ignored.
pub fn App.choose_test_point(edit self, number: Size) {
  if number >= @job.offers().size { return }
  if @job.reading(number) is none { @question = :buy(number) } else { @select(number) }
}

fn App.select(edit self, number: Size) {
  proved require @job.is_on_show(number)

  if number == @selected { return }
  @scope.move_cursor_to(@marks.get(number) else 0)
  @scope.show_strongest_path()
  @selected = number
}

// Whether the cursor and the mark are both on the first change in the trace that's on the scope.
spec fn App.shows_hint(self) -> Bool {
  @job.first_differs_at(@selected, @scope.cursor) and @marks.get(@selected) == @scope.cursor
}

// Offers a hint for the trace on the scope, or puts back one that's been bought.
pub fn App.ask_for_hint(edit self) {
  // Asking is free.
  claim identical(@job, old @job) and @selected == old @selected
  claim @question == if @job.sells_hint(@selected) { Question.hint } else { old @question }
  claim if @job.status is :searching and @job.hinted.has(@selected) {
    @shows_hint()
  } else {
    @scope == old @scope and identical(@marks, old @marks)
  }

  match @job.refusal_to_hint(@selected) {
    none => @question = :hint
    some(:already_hinted) => @mark_hint()
    some(refusal) => @notice = :refused(refusal)
  }
}

fn App.mark_hint(edit self) {
  metres = @job.hint(@selected) else panic("only a hint that's been bought is marked")
  @scope.move_cursor_to(metres)
  @marks[@selected] = metres
}

pub fn App.ask_to_open(edit self) {
  // The question is about the wall at the pointer, and is asked whenever that can be opened.
  claim if @pointed_spot() is some(wall) and @job.may_open(wall) {
    @question == Question.open(wall)
  } else {
    @question == old @question
  }

  spot = @pointed_spot() else {
    @notice = :refused(:not_plain_cable)
    return
  }

  match @job.refusal_to_open(spot) {
    none => @question = :open(spot)
    some(refusal) => @notice = :refused(refusal)
  }
}

pub fn App.ask_to_quit(edit self) { @question = :quit }

pub fn App.decline(edit self) { @question = none }

pub fn App.confirm(edit self) {
  // A yes opens the wall that was asked about, and no other.
  claim if old @question is some(:open(wall)) {
    (@job.status is :fixed) == (old @job).has_fault_at(wall)
      and @job.wrong_walls == old @job.wrong_walls + if @job.status is :fixed { [] } else { [wall] }
  } else {
    @job.status == old @job.status and @job.wrong_walls == old @job.wrong_walls
  }

  // A yes buys a hint only if that was the question, and then marks the very first change.
  claim if old @question is some(:hint) {
    @selected == old @selected
      and @job.hinted.has(@selected)
      and @job.earnings() == (old @job).earnings() - 50
      and @shows_hint()
  } else {
    identical(@job.hinted, old @job.hinted)
  }

  question = @question.take() else return
  match question {
    :buy(number) => {
      @job.buy(number)
      @select(number)
    }
    :hint => {
      @job.buy_hint(@selected) catch _ {
        panic("the question is asked only about a hint that's for sale")
      }

      @mark_hint()
    }
    :open(spot) => {
      @job.open(spot) catch _ {
        panic("the question is asked only about a wall that can be opened")
      }

      if @job.is_over() { @scope.show_strongest_path() } else { @notice = :wrong_wall }
    }
    :quit => @wants_to_quit = true
  }
}

pub fn App.jump_to_echo(edit self, direction: Int, reach: Reach) {
  @scope.jump_to_echo(@reading(), direction, reach)
}

// Explains the echo at the cursor, if the player is following.
pub fn App.explanation(self) -> Explanation? {
  spec point = @reading()
  spec step = 2 * @scope.cursor  // Out and back, spelled out so that this checks `cursor_step`.
  claim (result is not none) == @scope.is_following
  claim if result is some(echo) {
    echo == follow.explain(@job.cables(), point.spot, echo.subject, step)
      and (echo.subject is :sound) == (@job.status is :searching)
  }

  // The paths add up to the height that's on the scope.
  claim if result is some(echo) {
    match echo.subject {
      :sound => if point.installed is some(installed) { echo.sum == installed[step] }
      :today(_) => echo.sum == point.today[step]
      :change(_) =>
        point.installed is some(installed) and echo.sum == point.today[step] - installed[step]
    }
  }

  if not @scope.is_following { return none }
  follow.explain(@job.cables(), @reading().spot, @subject(), @scope.cursor_step())
}

// While a job is on, the paths and their sum are the same wherever the fault is.
pub proof fn following_keeps_secrets(one: App, other: App) {
  require one.job.status is :searching and job.differ_only_in_secrets(one.job, other.job)
  require one.scope == other.scope and one.selected == other.selected
  claim one.explanation() == other.explanation()
}

fn App.subject(self) -> Subject {
  fault = @job.revealed_fault() else return :sound
  if @scope.mode_for(@reading()) is :difference { :change(fault) } else { :today(fault) }
}

// Returns how much of today's height the sound wiring leaves unexplained, on a socket with no
// record.
pub fn App.unexplained(self, explanation: Explanation) -> Int? {
  if explanation.subject is not :sound or @reading().installed is not none { return none }
  @reading().today[@scope.cursor_step()] - explanation.sum
}

// `direction` is 1 for the next weaker path, or -1 for the next stronger.
pub fn App.step_through_paths(edit self, direction: Int) {
  explanation = @explanation() else return
  @scope.turn_path(direction, explanation.found.strongest.size)
}

pub fn App.shown_path(self, explanation: Explanation) -> read EchoPath? {
  if explanation.found.strongest.is_empty() { return none }
  explanation.found.strongest[@scope.path]
}

// A trace has one mark, which a second press in the same place removes.
pub fn App.toggle_mark(edit self) {
  if @marks.get(@selected) == @scope.cursor {
    _ = @marks.swap_remove(@selected)
  } else {
    @marks[@selected] = @scope.cursor
  }
}

// Returns the spots that could be opened and that fit every mark, or nothing if there are no marks.
// It goes by the player's marks alone, so wrong marks give wrong suspects.
pub fn App.suspects(self) -> List<SpotId> {
  claim every spot in 0..@job.cables().spots.size {
    result.has(spot)
      == (not @marks.is_empty()
        and @job.may_open(spot)
        and every number, metres in @marks { @job.is_at_distance(number, spot, metres) })
  }

  if @marks.is_empty() { return [] }
  @job.cables().spots_with(:cable).filter(spot => {
    @job.refusal_to_open(spot) is none
      and @marks.all((number, metres) => @reading_from(number).distances[spot] == metres)
  })
}

pub fn App.pointed_spot(self) -> SpotId? {
  claim match result {
    some(spot) => @job.cables().spots.get(spot)?.at == @pointer
    none => every spot in @job.cables().spots { spot.at != @pointer }
  }

  @job.cables().spot_at(@pointer)
}

pub fn App.move_pointer(edit self, direction: Direction) {
  next = @pointer.toward(direction)
  if 0 <= next.x <= east_wall and 0 <= next.y <= south_wall { @pointer = next }
}

// Also takes the scope's cursor to where that suspect's echo would be.
pub fn App.point_at_next_suspect(edit self) {
  suspects = @suspects()
  if suspects.is_empty() { return }
  current = suspects.find_where(spot => spot == @pointed_spot())
  next = suspects[if current is some(position) { (position + 1) % suspects.size } else { 0 }]
  @pointer = @job.cables().spots[next].at
  @scope.move_cursor_to(@reading().distances[next])
}
