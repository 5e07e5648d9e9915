import ./echo
import ./puzzle { Day }
import ./week { Week }

// Each is a test point to turn to, and perhaps where to mark it.
type Visits = List<(u8, u8?)> where it.size <= 8

fn expect_true_suggestion(app: App) {
  (text, count) = (suggestion(app), app.suspects().size)
  if text.contains("each ?") or text.contains("Tab") { expect count > 0 }
  if text.contains("No wall") { expect count == 0 }
  if text.contains("One wall") { expect count == 1 }
  if text.contains("walls fit") { expect text.starts_with("{count} walls") }
  expect text.char_count() <= 80
}

test "a suggestion speaks only of suspects that there are" (seed: u8, day: Day, visits: Visits) {
  var app = App.new(Week.new(seed, day))
  for (number, mark) in visits {
    app.choose_test_point(number % app.job.offers().size)
    app.confirm()
    expect_true_suggestion(app)
    metres = mark else continue
    app.scope.move_cursor_to(metres % 40)
    app.toggle_mark()
    expect_true_suggestion(app)
  }
}

// Turns to each trace that's been bought, since the advice depends on which is shown.
fn expect_the_right_doubt(edit app: App) {
  starred = app.marks.keys().filter(number => app.job.reading(number)?.installed is none)
  unhinted = app.marks.keys().filter(number => app.marks.get(number) != app.job.hint(number))
  for number, offer in app.job.offers() {
    if not offer.is_bought { continue }
    app.choose_test_point(number)
    text = line(app)
    is_stuck = app.marks.has(number) and app.suspects().is_empty()
    expect text.contains("No wall fits") == is_stuck and text.char_count() <= 80
    has_hint = app.job.hinted.has(number)
    expect text.contains("earlier") == (is_stuck and starred.is_empty() and not has_hint)
    expect text.contains("h puts it back")
      == (is_stuck and starred.is_empty() and has_hint and unhinted.has(number))

    doubted = starred.min() else if unhinted.has(number) { none } else { unhinted.min() }
    expect text.contains("cabinet") == (is_stuck and doubted == 0)
    for socket in 0..=5 {
      expect text.contains("socket {socket}") == (is_stuck and socket > 0 and doubted == socket)
    }
  }
}

test "with any traces marked, I'm sent to an earlier change only if none is a * socket's" (
  seed: u8,
  metres: [u8; 6],
) {
  start = App.new(Week.new(seed, each(Day.tuesday, :wednesday, :friday)))
  count = start.job.offers().size
  for subset in 0..(1 << count) {
    var app = copy start

    // The highest goes first, so that the first to be marked isn't the lowest.
    for number in reverse 0..count {
      if (subset >> number) % 2 == 0 { continue }
      app.choose_test_point(number)
      app.confirm()
      app.scope.move_cursor_to(metres[number] % 40)
      app.toggle_mark()
    }

    expect_the_right_doubt(edit app)
  }
}

type Work = nothing | early_mark | right_mark | hint | moved_hint

// On a trace that has no hint for sale, the last two only buy it, or mark it wrongly.
fn do_work(edit app: App, number: Size, work: Work) {
  if work is :nothing { return }
  app.choose_test_point(number)
  app.confirm()
  if work is :hint | :moved_hint {
    app.ask_for_hint()
    app.confirm()
    app.notice = none
  }

  if work is :hint { return }
  point = app.reading()
  step = echo.first_change(point.installed else point.today, point.today) else 0
  app.scope.move_cursor_to(if work is :right_mark { step / 2 } else { step / 2 - 1 })
  app.toggle_mark()
}

test "with any hints bought or moved on three traces, the advice doubts the right mark" (seed: u8) {
  start = App.new(Week.new(seed, each(Day.monday, :friday)))
  for mix in 0..125 {
    var app = copy start
    for number in reverse 0..3 { do_work(edit app, number, Work.all[mix / 5.pow(number) % 5]) }
    expect_the_right_doubt(edit app)
  }
}
