// Opens walls with the keys, to win or lose a job.
import ./moves { open_suspect, win_monday, wrong_wall_on_monday }
import ./player { Player }
import ./styles
import /test/keys { enter, home, tab, up }

test "a job can be won with the keys" {
  var player = Player()
  expect player.press("v]m1y]m2y]m").contains("One wall fits your marks")
  expect player.press("{tab}{enter}").contains("A mistake costs $150.")
  expect not player.app.job.is_over()
  screen = player.press("y")
  expect screen.contains("You found the short!") and screen.contains("[X]")
  expect screen.contains("★★☆ Traces cost $70. Par is $30.")
}

test "once a job is won, no wall is opened, and a new trace costs neither pay nor stars" {
  var player = Player()
  won = player.press(win_monday)
  expect won.advice().starts_with("You found the short!")
  for key in [enter, "y"] { expect player.press(key) == won }

  studied = player.press("2")
  expect studied.heading().starts_with("Socket 2: ") and not studied.is_asking()
  expect studied.pay() == 370 and studied.footer().starts_with("★★★")
}

test "Tab does nothing with no marks, and nothing is opened off the cable" {
  var player = Player()
  expect player.look() == player.press(tab)
  expect player.press("d{enter}").advice()
    == "The fault is in plain cable, and not at a socket or a junction. Point at some."

  screen = player.press("y")
  expect player.app.job.wrong_walls.is_empty() and screen.pay() == 400
  expect screen.advice().starts_with("Find the first echo")
}

test "two wrong walls lose the job, and show where the fault was" {
  var player = Player()
  expect player.press(enter).contains("The fault is in plain cable")
  first = player.press(wrong_wall_on_monday)
  expect first.contains("one more try") and first.contains("[#]") and first.contains("Pay $250")
  expect not first.contains("X")
  expect player.press(enter).contains("opened this wall already")
  expect player.press("a").contains("Find the first echo")
  expect player.press(enter).contains("A mistake ends the job.")
  last = player.press("y")
  expect last.contains("The short was at the X.") and last.contains("Pay $0")
  expect last.text.count("X") == 3
}

test "after a job, a break is called one, and each ruler has its X under the first change" {
  var player = Player(:tuesday)
  _ = player.press("v{up.repeat(8)}]m1y]m2y]m3y]m{open_suspect}")
  for number in 0..=3 {
    screen = player.press("{number}{home}]")
    expect screen.contains("You found the break!") and screen.contains("change +")

    // A flag is lit when the cursor is on it.
    expect screen.flag_style("X") == styles.lit
  }
}
