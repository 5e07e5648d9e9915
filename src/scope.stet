// The oscilloscope's knobs, and what it plots. It counts in metres of cable.
import ./puzzle { TestPoint, trace_steps }

// An echo from a metre further away takes one more time step out, and one more back.
pub const steps_per_metre = 2

pub const last_metre = trace_steps / steps_per_metre - 1
pub type Metres = Int where 0 <= it <= last_metre

pub table Mode | title: Str                     | next: Mode {
  overlay      | "both days"                    | :difference
  difference   | "today minus installation day" | :today
  today        | "today"                        | :overlay
}

// The millivolts between the middle of the plot and its top, at each gain.
const full_scales = [1000, 500, 200, 100, 50, 20, 10, 5, 2, 1]
type Gain = Int where 0 <= it < 10
type Zoom = Int where 0 <= it <= 3

pub type Scope {
  pub readonly cursor: Metres = 0,
  mode: Mode = :overlay,
  gain: Gain = 1,
  zoom: Zoom = 1,
  // Whether the echo at the cursor is explained.
  pub readonly is_following: Bool = false,
  // Which of that echo's paths is shown. The strongest is 0.
  pub readonly path: Size = 0,
}

pub fn Scope.new() -> Scope { Scope {} }

pub fn Scope.cursor_step(self) -> Size { steps_per_metre * @cursor }
pub fn Scope.full_scale_millivolts(self) -> Int { full_scales[@gain] }
pub fn Scope.dots_per_metre(self) -> Int { 1 << @zoom }
pub fn Scope.is_at_widest_zoom(self) -> Bool { @zoom == 0 }

// Each knob stops at its ends.
pub fn Scope.move_cursor_to(edit self, metres: Int) {
  cursor = metres.clamp(0, last_metre)
  if cursor != @cursor { @show_strongest_path() }
  @cursor = cursor
}

pub fn Scope.turn_gain(edit self, clicks: Int) { @gain = Gain.of(@gain + clicks) else @gain }
pub fn Scope.turn_zoom(edit self, clicks: Int) { @zoom = Zoom.of(@zoom + clicks) else @zoom }

pub fn Scope.turn_path(edit self, clicks: Int, path_count: Size) {
  if 0 <= @path + clicks < path_count { @path += clicks }
}

pub fn Scope.show_strongest_path(edit self) { @path = 0 }

pub fn Scope.next_mode(edit self) {
  @mode = @mode.next
  @show_strongest_path()
}

pub fn Scope.toggle_following(edit self) {
  @is_following = not @is_following
  @show_strongest_path()
}

// With no record from installation day, there's only today's trace to show.
pub fn Scope.mode_for(self, point: TestPoint) -> Mode {
  if point.installed is none { :today } else { @mode }
}

// Returns the heights to plot at a time step: one in front, and one behind it. They're the same
// unless the days are overlaid.
fn Scope.heights(self, point: TestPoint, step: Size) -> (Int, Int) {
  today = point.today[step]
  installed = point.installed else return (today, today)
  match @mode {
    :overlay => (today, installed[step])
    :difference => (today - installed[step], today - installed[step])
    :today => (today, today)
  }
}

// How many dots a plot reaches above and below its line. Following takes rows from the plot, which
// is then `drawn` shorter. It's always the `full` reach that decides which echoes show.
pub data Reach { drawn: Size, full: Size } where drawn <= full

// Returns how many dots tall an echo is. One that's too tall is cut off at the plot's edge.
fn Scope.dots(self, height: Int, dots_to_edge: Size) -> Int {
  // It shows if it's at least half a dot tall.
  claim (result != 0) == (2 * height.abs() * dots_to_edge >= @full_scale_millivolts() * 1_000_000)

  full_scale = @full_scale_millivolts() * 1_000_000
  min((height.abs() * dots_to_edge + full_scale / 2) / full_scale, dots_to_edge) * height.sign()
}

// An echo that has any dots at the full reach keeps at least one.
fn Scope.bar(self, height: Int, reach: Reach) -> Int {
  dots = @dots(height, reach.drawn)
  if dots == 0 { @dots(height, reach.full).sign() } else { dots }
}

// Returns `heights` in dots. Cutting off or rounding can make two heights look equal, so if their
// difference would show at this gain, the smaller one loses a dot. If neither has one to lose, the
// taller gains one, and a tie goes to the one in front.
pub fn Scope.bars(self, point: TestPoint, step: Size, reach: Reach) -> (Int, Int) {
  (front_height, back_height) = @heights(point, step)
  front = @bar(front_height, reach)
  back = @bar(back_height, reach)
  if front != back or @dots(front_height - back_height, reach.full) == 0 { return (front, back) }
  longer = max(front.abs(), 1)
  (front_dots, back_dots) = if front_height.abs() >= back_height.abs() {
    (longer, longer - 1)
  } else {
    (longer - 1, longer)
  }

  (front_dots * front_height.sign(), back_dots * back_height.sign())
}

// Wherever the difference has a bar, the two days' bars in the overlay differ.
pub proof fn overlay_shows_every_change(scope: Scope, point: TestPoint, step: Size, reach: Reach) {
  require point.installed is not none

  spec overlay = Scope { ..scope, mode: :overlay }
  spec difference = Scope { ..scope, mode: :difference }
  claim if difference.bars(point, step, reach) returns change
      and overlay.bars(point, step, reach) returns days {
    change == (0, 0) or days.0 != days.1
  }
}

// Moves to the nearest echo on one side that's drawn at this gain. `direction` is 1 or -1.
pub fn Scope.jump_to_echo(edit self, point: TestPoint, direction: Int, reach: Reach) {
  var metres = @cursor + direction
  while 0 <= metres <= last_metre {
    if @bars(point, steps_per_metre * metres, reach) != (0, 0) { return @move_cursor_to(metres) }
    metres += direction
  }
}
