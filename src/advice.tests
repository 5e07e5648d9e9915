import ./puzzle { Day }
import ./week { Week }

// Each is a test point to turn to, and perhaps where to mark it.
type Visits = List<(u8, u8?)> where it.size <= 8

fn expect_true_suggestion(app: App) {
  (text, count) = (suggestion(app), app.suspects().size)
  if text.contains("each ?") or text.contains("Tab") { expect count > 0 }
  if text.contains("No wall") { expect count == 0 }
  if text.contains("One wall") { expect count == 1 }
  if text.contains("walls fit") { expect text.starts_with("{count} walls") }
  expect text.char_count() <= 80
}

test "a suggestion speaks only of suspects that there are" (seed: u8, day: Day, visits: Visits) {
  var app = App.new(Week.new(seed, day))
  for (number, mark) in visits {
    app.choose_test_point(number % app.job.offers().size)
    app.confirm()
    expect_true_suggestion(app)
    metres = mark else continue
    app.scope.move_cursor_to(metres % 40)
    app.toggle_mark()
    expect_true_suggestion(app)
  }
}

// Turns to each trace that's been bought, since the advice depends on which is shown.
fn expect_the_right_doubt(edit app: App) {
  starred = app.marks.keys().filter(number => app.job.reading(number)?.installed is none)
  for number, offer in app.job.offers() {
    if not offer.is_bought { continue }
    app.choose_test_point(number)
    text = line(app)
    is_stuck = app.marks.has(number) and app.suspects().is_empty()
    expect text.contains("No wall fits") == is_stuck and text.char_count() <= 80
    expect text.contains("earlier") == (is_stuck and starred.is_empty())
    for socket in 0..=5 {
      expect text.contains("socket {socket}") == (is_stuck and starred.min() == socket)
    }
  }
}

test "with any traces marked, I'm sent to an earlier change only if none is a * socket's" (
  seed: u8,
  metres: [u8; 6],
) {
  start = App.new(Week.new(seed, each(Day.tuesday, :wednesday, :friday)))
  count = start.job.offers().size
  for subset in 0..(1 << count) {
    var app = copy start

    // The highest goes first, so that the first to be marked isn't the lowest.
    for number in reverse 0..count {
      if (subset >> number) % 2 == 0 { continue }
      app.choose_test_point(number)
      app.confirm()
      app.scope.move_cursor_to(metres[number] % 40)
      app.toggle_mark()
    }

    expect_the_right_doubt(edit app)
  }
}
