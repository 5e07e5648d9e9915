import ./puzzle { Day }
import ./week { Week }

// Each is a test point to turn to, and perhaps where to mark it.
type Visits = List<(u8, u8?)> where it.size <= 8

fn expect_true_hint(app: App) {
  (text, count) = (hint(app), app.suspects().size)
  if text.contains("each ?") or text.contains("Tab") { expect count > 0 }
  if text.contains("No wall") { expect count == 0 }
  if text.contains("One wall") { expect count == 1 }
  if text.contains("walls fit") { expect text.starts_with("{count} walls") }
  expect text.char_count() <= 80
}

test "a hint speaks only of suspects that there are" (seed: u8, day: Day, visits: Visits) {
  var app = App.new(Week.new(seed, day))
  for (number, mark) in visits {
    app.choose_test_point(number % app.job.offers().size)
    app.confirm()
    expect_true_hint(app)
    metres = mark else continue
    app.scope.move_cursor_to(metres % 40)
    app.toggle_mark()
    expect_true_hint(app)
  }
}
