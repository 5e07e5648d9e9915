// Plays a job beside a decoy, which has another fault and other traces at the sockets that haven't
// been bought. If their screens differ in any glyph or color, something has leaked.
import ./app { decoy }
import ./moves { wrong_wall_on_monday }
import ./player { Player }
import ./puzzle { Day }
import /test/keys { enter, right, tab }

const rows = 24

// Only a y can buy anything or open a wall, so after one the decoy is made afresh.
fn press_in_both(edit player: Player, keys: Str, choice: Size) {
  if keys.contains("y") {
    _ = player.press(keys)
    if player.has_quit() { player = Player.resume(player.app, rows: rows) }
    if not player.app.job.is_over() { press_in_both(edit player, "", choice) }
    return
  }

  var other = Player.resume(decoy(player.app, choice), rows: rows)
  expect player.press(keys) == other.press(keys)
}

test "nothing leaks in a job with right and wrong marks, a wrong wall and a purchase" {
  var player = Player(:monday, rows: rows)
  keys = "{enter}{wrong_wall_on_monday}{enter}]mv]m{tab}{enter}n{tab}{enter}n"
    + "2n1y]m]m[mvv+-?{enter}qn0{tab}{enter}"
  for choice, key in keys.char_list() { press_in_both(edit player, "{key}", choice) }

  // So the pointer was on the fault, and even the question didn't give that away.
  expect player.app.job.wrong_walls.size == 1 and not player.app.job.is_over()
  _ = player.press("y")
  expect player.app.job.status is :fixed
}

test "following leaks nothing, before the fault's distance, at it or beyond it" {
  var player = Player(:wednesday, rows: rows)
  press_in_both(edit player, each("e", "ev", "1ye"), 0)
  for metres in 1..=45 {
    for key in [right, ".", "..."] { press_in_both(edit player, key, 3 * metres) }
  }
}

test "nothing leaks when a hint is offered, bought, put back or refused" {
  var player = Player(:friday, rows: rows)
  for choice, key in "hnhym[h3yh1yhy2yh0h".char_list() {
    press_in_both(edit player, "{key}", choice)
  }

  expect player.app.job.hinted == Set.of([0, 1])
}

type Choices = List<u8> where it.size <= 20

test "nothing leaks whatever keys are pressed" (seed: u8, day: Day, choices: Choices) {
  var player = Player(day, seed, rows)
  press_in_both(edit player, each("", "e"), seed)
  for choice in choices {
    if player.app.job.is_over() { return }
    press_in_both(edit player, moves.pick(moves.anything, choice), choice)
  }
}
