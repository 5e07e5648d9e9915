// Plays a job beside a decoy, which has another fault and other traces at the sockets that haven't
// been bought. If their screens differ in any glyph or color, something has leaked.
import extra/term_ui as ui
import extra/tui { Run }
import ./app { App, decoy }
import ./moves
import ./puzzle { Day }
import ./view
import ./week { Week }
import /test/keys { enter, right, tab }

fn runs_after(edit game: App, keys: Str) -> List<List<Run>> {
  var session = ui.Session.new((80, 24))
  session.send_keys(keys)
  session.render((edit provider) => with ui.View = edit provider { view.show(edit game) }).runs()
}

// Only a y can buy anything or open a wall, so after one the decoy is made afresh.
fn press_in_both(edit game: App, keys: Str, choice: Size) {
  if keys.contains("y") {
    _ = runs_after(edit game, keys)
    if not game.job.is_over() { press_in_both(edit game, "", choice) }
    return
  }

  var other = decoy(game, choice)
  expect runs_after(edit game, keys) == runs_after(edit other, keys)
}

test "nothing leaks in a job with right and wrong marks, a wrong wall and a purchase" {
  var game = App.new(Week.new(1, :monday))
  for choice, key in "{enter}wa{enter}y{enter}]mv]m{tab}{enter}n{tab}{enter}n2n1y]m]m[mvv+-?{enter}qn0{tab}{enter}".char_list() {
    press_in_both(edit game, "{key}", choice)
  }

  // So the pointer was on the fault, and even the question didn't give that away.
  expect game.job.wrong_walls.size == 1 and not game.job.is_over()
  _ = runs_after(edit game, "y")
  expect game.job.status is :fixed
}

test "following leaks nothing, before the fault's distance, at it or beyond it" {
  var game = App.new(Week.new(1, :wednesday))
  press_in_both(edit game, each("e", "ev", "1ye"), 0)
  for metres in 1..=45 {
    for key in [right, ".", "..."] { press_in_both(edit game, key, 3 * metres) }
  }
}

test "nothing leaks when a hint is offered, bought, put back or refused" {
  var game = App.new(Week.new(1, :friday))
  for choice, key in "hnhym[h3yh1yhy2yh0h".char_list() { press_in_both(edit game, "{key}", choice) }
  expect game.job.hinted == Set.of([0, 1])
}

type Choices = List<u8> where it.size <= 20

test "nothing leaks whatever keys are pressed" (seed: u8, day: Day, choices: Choices) {
  var game = App.new(Week.new(seed, day))
  press_in_both(edit game, each("", "e"), seed)
  for choice in choices {
    if game.job.is_over() { return }
    press_in_both(edit game, moves.pick(moves.anything, choice), choice)
  }
}
