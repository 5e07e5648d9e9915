// Plays a job beside a decoy, which has another fault and other traces at the sockets that haven't
// been bought. If their screens differ in any glyph or color, something has leaked.
import extra/term_ui as ui
import extra/tui { Run }
import ./app { App, decoy }
import ./puzzle { Day }
import ./view
import ./week { Week }

fn runs_after(edit game: App, keys: Str) -> List<List<Run>> {
  var session = ui.Session.new((80, 24))
  session.send_keys(keys)
  session.render((edit provider) => with ui.View = edit provider { view.show(edit game) }).runs()
}

// Only a y can buy anything or open a wall, so after one the decoy is made afresh.
fn press_in_both(edit game: App, keys: Str, choice: Size) {
  if keys.contains("y") {
    _ = runs_after(edit game, keys)
    if not game.job.is_over() { press_in_both(edit game, "", choice) }
    return
  }

  var other = decoy(game, choice)
  expect runs_after(edit game, keys) == runs_after(edit other, keys)
}

test "nothing leaks in a job with right and wrong marks, a wrong wall and a purchase" {
  var game = App.new(Week.new(1, :monday))
  for choice, key in "\rwa\ry\r]mv]m\t\rn\t\rn2n1y]m]m[mvv+-?\rqn0\t\r".char_list() {
    press_in_both(edit game, "{key}", choice)
  }

  // So the pointer was on the fault, and even the question didn't give that away.
  expect game.job.wrong_walls.size == 1 and not game.job.is_over()
  _ = runs_after(edit game, "y")
  expect game.job.status is :fixed
}

test "following leaks nothing, before the fault's distance, at it or beyond it" {
  var game = App.new(Week.new(1, :wednesday))
  press_in_both(edit game, each("e", "ev", "1ye"), 0)
  for metres in 1..=45 {
    for key in ["\x1b[C", ".", "..."] { press_in_both(edit game, key, 3 * metres) }
  }
}

test "nothing leaks when a hint is offered, bought, put back or refused" {
  var game = App.new(Week.new(1, :friday))
  for choice, key in "hnhym[h3yh1yhy2yh0h".char_list() { press_in_both(edit game, "{key}", choice) }
  expect game.job.hinted == Set.of([0, 1])
}

const moves: List<Text> = "\x1b[A \x1b[B \x1b[C \x1b[D \x1b[H [ ] + - v e . , m h hy w a s d \t \r y n ? q 0 1 2 3 4 5 1y 2y 3y 4y 5y ]m v]m\t \t\ry".split(
  ' '
).map(keys => "{keys}")

type Choices = List<u8> where it.size <= 16

test "nothing leaks whatever keys are pressed" (seed: u8, day: Day, choices: Choices) {
  var game = App.new(Week.new(seed, day))
  press_in_both(edit game, each("", "e"), seed)
  for choice in choices {
    if game.job.is_over() { return }
    press_in_both(edit game, moves[choice % moves.size], choice)
  }
}
