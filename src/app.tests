import ./echo

// Marks the first change in the trace that's on the scope, as a careful player would.
fn App.mark_first_change(edit self) {
  point = @reading()
  step =
    echo.first_change(point.installed else panic("no record"), point.today) else panic("no change")
  @scope.move_cursor_to(step / 2)
  @toggle_mark()
}

test "a mark makes suspects of the spots at that distance, until it's removed" {
  var app = App.new(1)
  expect app.suspects().is_empty()
  app.mark_first_change()
  expect app.suspects().size >= 2
  for spot in app.suspects() { expect app.reading().distances[spot] == app.scope.cursor }
  app.toggle_mark()
  expect app.marks.is_empty() and app.suspects().is_empty()
}

test "marking elsewhere moves the mark, and a junction is never a suspect" {
  var app = App.new(1)
  app.mark_first_change()
  app.scope.move_cursor_to(1)
  app.toggle_mark()
  expect app.marks == Map.of_pairs([(0, 1)]) and app.suspects().is_empty()
}

test "the pointer visits each suspect in turn" {
  var app = App.new(1)
  app.mark_first_change()
  for spot in app.suspects() + app.suspects() {
    app.point_at_next_suspect()
    expect app.pointed_spot() == spot
  }
}

test "the pointer stops at the outer walls" {
  var app = App.new(1)
  for direction in [Direction.north, :east] {
    for _ in 0..40 { app.move_pointer(direction) }
  }

  expect app.pointer == Point { x: 26, y: 0 }
}

test "marking the first change of every trace leaves just the fault" (seed: Int) {
  var app = App.new(seed)
  for number in 0..app.job.offers().size {
    app.choose_test_point(number)
    app.confirm()
    app.mark_first_change()
  }

  expect app.suspects().size == 1
  app.point_at_next_suspect()
  app.ask_to_open()
  app.confirm()
  expect app.job.status is :fixed
}

test "going back to a trace puts the cursor on its mark" {
  var app = App.new(1)
  app.mark_first_change()
  app.choose_test_point(1)
  app.confirm()
  expect app.scope.cursor == 0
  app.choose_test_point(0)
  expect app.scope.cursor == app.marks.get(0)
}
