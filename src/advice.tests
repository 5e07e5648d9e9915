import ./echo
import ./player { Player }
import ./puzzle { Day }
import ./screen { Screen }
import ./week { Week }
import /test/keys { right }

test "a socket with no record doesn't send me to the ?s before there are any" {
  var player = Player(:wednesday, rows: 24)  // In 22 rows, ] would pass the first change.
  screen = player.press("1y")
  expect screen.contains("First find some walls") and not screen.contains("Look at each ?")
  expect player.press("0v]m1").contains("Look at each ?")
}

test "with a hint's mark removed, the advice is to find the first change" {
  var player = Player()
  unmarked = player.press("hym")
  expect unmarked.marks().is_empty()
  expect unmarked.advice()
    == "Find the first echo that differs from installation day, and mark it with m."

  put_back = player.press("h")
  expect put_back.advice().starts_with("2 walls fit.") and put_back.pay() == 350
}

// Returns the rest of the advice, if it says that no wall fits.
fn doubt(screen: Screen) -> Text? {
  "{try screen.advice().strip_prefix("No wall fits your marks. ")}"
}

const raise_the_gain = "Raise the gain: is there an earlier, fainter change?"

fn doubt_of_a_guess(number: Int) -> Text {
  "Doubt the mark on socket {number} first: it has no record."
}

test "a bad mark on a trace that has a record sends me to an earlier change" {
  expect doubt(Player().press("m")) == raise_the_gain
}

test "a bad mark on a socket with no record is doubted there and at the cabinet" {
  var player = Player(:wednesday, rows: 24)  // In 22 rows, ] would pass the first change.
  question = "Test from socket 1 for $5? No record. Other echoes may hide the fault's.  y/n"
  expect player.press("v]m1").contains(question)
  expect doubt(player.press("y{right.repeat(3)}m")) == doubt_of_a_guess(1)
  expect doubt(player.press("0")) == doubt_of_a_guess(1)
  expect player.press("1m0").contains("5 walls fit.")
}

test "of two marked sockets with no record, the lower is doubted" {
  var player = Player(:friday)
  expect doubt(player.press("5ym")) == doubt_of_a_guess(5)
  expect doubt(player.press("3ym")) == doubt_of_a_guess(3)
  expect doubt(player.press("m5")) == doubt_of_a_guess(5)
}

test "a mark on a * socket is still doubted first after a hint" {
  var player = Player(:wednesday)
  expect doubt(player.press("1y{right}m0hy")) == doubt_of_a_guess(1)
}

test "on a trace whose mark is on its hint, the advice doubts the cabinet's mark" {
  var player = Player(:friday, seed: 2)
  screen = player.press("v]m1yhy")
  expect screen.marks() == [(0, 30), (1, 17)]
  expect doubt(screen) == "Doubt the cabinet's mark first."
  expect doubt(player.press("0")) == raise_the_gain

  mended = player.press("hy")
  expect mended.cursor() == 26 and mended.marks() == [(0, 26), (1, 17)] and mended.pay() == 270
  expect mended.contains("3 walls fit") and not mended.is_asking()
}

test "the advice says that h puts back a hint that I've moved, and doubts it from elsewhere" {
  var player = Player()
  screen = player.press("hy1yhy{right}m")
  expect screen.marks() == [(0, 15), (1, 18)]
  expect doubt(screen) == "This mark is off its hint, and h puts it back."
  expect doubt(player.press("0")) == "Doubt the mark on socket 1 first."

  mended = player.press("1h")
  expect mended.contains("One wall fits") and mended.pay() == 270
}

// Each is a test point to turn to, and perhaps where to mark it.
type Visits = List<(u8, u8?)> where it.size <= 8

fn expect_true_suggestion(app: App) {
  (text, count) = (suggestion(app), app.suspects().size)
  if text.contains("each ?") or text.contains("Tab") { expect count > 0 }
  if text.contains("No wall") { expect count == 0 }
  if text.contains("One wall") { expect count == 1 }
  if text.contains("walls fit") { expect text.starts_with("{count} walls") }
  expect text.char_count() <= 80
}

test "a suggestion speaks only of suspects that there are" (seed: u8, day: Day, visits: Visits) {
  var app = App.new(Week.new(seed, day))
  for (number, mark) in visits {
    app.choose_test_point(number % app.job.offers().size)
    app.confirm()
    expect_true_suggestion(app)
    metres = mark else continue
    app.scope.move_cursor_to(metres % 40)
    app.toggle_mark()
    expect_true_suggestion(app)
  }
}

// Turns to each trace that's been bought, since the advice depends on which is shown.
fn expect_the_right_doubt(edit app: App) {
  starred = app.marks.keys().filter(number => app.job.reading(number)?.installed is none)
  unhinted = app.marks.keys().filter(number => app.marks.get(number) != app.job.hint(number))
  for number in 0..app.job.offers().size {
    if app.job.reading(number) is none { continue }
    app.choose_test_point(number)
    text = line(app)
    is_stuck = app.marks.has(number) and app.suspects().is_empty()
    expect text.contains("No wall fits") == is_stuck and text.char_count() <= 80
    has_hint = app.job.hinted.has(number)
    expect text.contains("earlier") == (is_stuck and starred.is_empty() and not has_hint)
    expect text.contains("h puts it back")
      == (is_stuck and starred.is_empty() and has_hint and unhinted.has(number))

    doubted = starred.min() else if unhinted.has(number) { none } else { unhinted.min() }
    expect text.contains("cabinet") == (is_stuck and doubted == 0)
    for socket in 0..=5 {
      expect text.contains("socket {socket}") == (is_stuck and socket > 0 and doubted == socket)
    }
  }
}

test "with any traces marked, I'm sent to an earlier change only if none is a * socket's" (
  seed: u8,
  metres: [u8; 6],
) {
  start = App.new(Week.new(seed, each(Day.tuesday, :wednesday, :friday)))
  count = start.job.offers().size
  for subset in 0..(1 << count) {
    var app = copy start

    // The highest goes first, so that the first to be marked isn't the lowest.
    for number in reverse 0..count {
      if (subset >> number) % 2 == 0 { continue }
      app.choose_test_point(number)
      app.confirm()
      app.scope.move_cursor_to(metres[number] % 40)
      app.toggle_mark()
    }

    expect_the_right_doubt(edit app)
  }
}

type Work = nothing | early_mark | right_mark | hint | moved_hint

// On a trace that has no hint for sale, the last two only buy it, or mark it wrongly.
fn do_work(edit app: App, number: Size, work: Work) {
  if work is :nothing { return }
  app.choose_test_point(number)
  app.confirm()
  if work is :hint | :moved_hint {
    app.ask_for_hint()
    app.confirm()
    app.notice = none
  }

  if work is :hint { return }
  point = app.reading()
  step = echo.first_change(point.installed else point.today, point.today) else 0
  app.scope.move_cursor_to(if work is :right_mark { step / 2 } else { step / 2 - 1 })
  app.toggle_mark()
}

test "with any hints bought or moved on three traces, the advice doubts the right mark" (seed: u8) {
  start = App.new(Week.new(seed, each(Day.monday, :friday)))
  for mix in 0..125 {
    var app = copy start
    for number in reverse 0..3 { do_work(edit app, number, Work.all[mix / 5.pow(number) % 5]) }
    expect_the_right_doubt(edit app)
  }
}
