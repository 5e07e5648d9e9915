import ./echo

fn monday() -> App { App.new(Week.new(1, :monday)) }

// Marks the first change in the trace that's on the scope, as a careful player would.
fn App.mark_first_change(edit self) {
  point = @reading()
  step =
    echo.first_change(point.installed else panic("no record"), point.today) else panic("no change")
  @scope.move_cursor_to(step / 2)
  @toggle_mark()
}

test "a mark makes suspects of the spots at that distance, until it's removed" {
  var app = monday()
  expect app.suspects().is_empty()
  app.mark_first_change()
  expect app.suspects().size >= 2
  for spot in app.suspects() { expect app.reading().distances[spot] == app.scope.cursor }
  app.toggle_mark()
  expect app.marks.is_empty() and app.suspects().is_empty()
}

test "marking elsewhere moves the mark, and a junction is never a suspect" {
  var app = monday()
  app.mark_first_change()
  app.scope.move_cursor_to(1)
  app.toggle_mark()
  expect app.marks == Map.of_pairs([(0, 1)]) and app.suspects().is_empty()
}

test "the pointer visits each suspect in turn" {
  var app = monday()
  app.mark_first_change()
  for spot in app.suspects() + app.suspects() {
    app.point_at_next_suspect()
    expect app.pointed_spot() == spot
  }
}

test "the pointer stops at the outer walls" {
  var app = monday()
  for direction in [Direction.north, :east] {
    for _ in 0..40 { app.move_pointer(direction) }
  }

  expect app.pointer == Point { x: 26, y: 0 }
  for direction in [Direction.south, :west] {
    for _ in 0..40 { app.move_pointer(direction) }
  }

  expect app.pointer == Point { x: 0, y: 8 }
}

fn App.play_carefully(edit self) {
  for number, offer in @job.offers() {
    if not offer.has_record { continue }
    @choose_test_point(number)
    @confirm()
    @mark_first_change()
  }

  expect @suspects().size == 1
  @point_at_next_suspect()
  @ask_to_open()
  @confirm()
}

test "marking the first change of every recorded trace leaves just the fault" (
  seed: Int,
  day: puzzle.Day,
) {
  var app = App.new(Week.new(seed, day))
  app.play_carefully()
  expect app.job.status is :fixed
}

test "a week has five jobs and a payslip, and then a new week starts" {
  var app = monday()
  for day in puzzle.Day.all {
    app.move_on()  // This does nothing until the job is over.
    expect app.week.today == day and app.page is :workbench and app.marks.is_empty()
    app.play_carefully()
    app.move_on()
  }

  expect app.page is :payslip and app.week.reports.map(((day, _)) => day) == puzzle.Day.all
  app.move_on()
  expect app.week.today is :monday and app.week.seed != 1 and app.week.reports.is_empty()
  expect app.page is :workbench and not app.job.is_over()
}

test "going back to a trace puts the cursor on its mark" {
  var app = monday()
  app.mark_first_change()
  app.choose_test_point(1)
  app.confirm()
  expect app.scope.cursor == 0
  app.choose_test_point(0)
  expect app.scope.cursor == app.marks.get(0)
}

pub fn decoy(app: App, choice: Size) -> App { App { ..app, job: job.decoy(app.job, choice) } }
