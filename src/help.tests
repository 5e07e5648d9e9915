// What the help says, and the keys that open and leave it.
import ./job { Job }
import ./moves { open_suspect }
import ./player { Player }
import ./puzzle { Day }
import ./screen { number_after }
import /test/keys { enter, escape }

test "the game starts on the help, which fills the smallest window and is whole there" {
  help = Player.launch().look()
  expect help.header().contains("Echoes in the Wiring")
  expect help.footer().contains("Press Enter to get to work.") and not help.contains("…")
  expect Player().press("?") == help
}

test "the job's keys do nothing on the help, and Enter brings the job back as it was" {
  var player = Player()
  before = player.press("v]m")
  expect player.press("?m1") == Player.launch().look()
  expect player.press(enter) == before
}

test "Escape and ? leave the help too, and q leaves it to ask about quitting" {
  var player = Player()
  before = player.press("v]m")
  for key in [escape, "?"] { expect player.press("?{key}") == before }
  asking = player.press("?q")
  expect asking.plan() == before.plan() and asking.advice() == "Quit? The week isn't saved.  y/n"
  expect player.press("n") == before
}

test "the help teaches following" {
  help = Player.launch().look()
  expect help.contains("e     follow the echo") and help.contains(", .    stronger path, weaker")
  expect help.contains("To see where an echo came from")
}

test "the help names h, its price and the star that it costs" {
  help = Player.launch().look()
  expect help.contains("h     hint: mark the first change. It costs $50 and the third star")
}

test "the help says that hints come off my pay too, and what a wrong wall costs" {
  help = Player.launch().look()
  expect help.contains("A job pays $400, less traces and hints.")
  expect help.contains("A wrong wall costs $150, and two end the job.")
}

// Works out the pay as a reader of the help would. Only what it says comes off the fee.
fn pay_by_the_help(help: Str, job: Job) -> Int {
  sentence = help.cut_text("A job pays $").1?.cut('.').0 else panic("no fee")
  var pay = number_after(help, "A job pays $") else panic("no fee")
  if sentence.contains("traces") { pay -= job.spent() }
  if sentence.contains("hints") {
    pay -= job.hinted.size * (number_after(help, "It costs $") else panic("no price for a hint"))
  }

  pay
    - job.wrong_walls.size * (number_after(help, "wrong wall costs $") else panic("no plastering"))
}

// Each is a move to make, and whether to buy a hint after it.
type Turns = List<(u8, Bool)> where it.size <= 24

test "whatever I buy or open, my pay is what the help says" (seed: u8, day: Day, turns: Turns) {
  var player = Player.launch(day, seed)
  help = player.look()

  // The second start opens a wall, which is often the wrong one.
  _ = player.press(enter + each("", "hy{open_suspect}"))
  for (choice, wants_hint) in turns {
    _ = player.press(moves.pick(moves.between_hints, choice))
    pay = player.press(if wants_hint { "hy" } else { "" }).pay()
    if player.app.job.status is :dismissed { return }
    expect pay == pay_by_the_help(help.text, player.app.job)
  }
}
