// What the payslip says, and the keys that lead to it and away from it.
import extra/term_ui as ui
import ./job { Report }
import ./moves { open_suspect, win_friday_by_hints }
import ./pages
import ./player { Player }
import ./week { Week }
import /test/keys { down, enter, escape, home, left, right, tab, up }

test "the payslip lists each day, and adds up the pay and the stars" {
  var week = Week.new(1, :monday), session = ui.Session.new((80, 9))
  for (earnings, stars) in [(370, 3), (0, 0), (225, 1)] {
    week.add_report(Report { earnings, spent: 30, par: 30, stars })
    week.next_day()
  }

  frame = session.render((edit provider) => with ui.View = edit provider { pages.payslip(week) })
  expect frame.text().lines().map(line => line.trim_end()) == [
    "The week's payslip",
    "",
    "Monday     ★★★    $370",
    "Tuesday    ☆☆☆      $0",
    "Wednesday  ★☆☆    $225",
    "",
    "You earned $595, and 4 of 9 stars.",
    "",
    "Enter next week  q quit",
  ]
}

test "Friday ends with the payslip" {
  var player = Player(:friday)
  _ = player.press("v{up.repeat(8)}]m")
  player.finish_job()
  earnings = player.app.job.earnings()
  screen = player.press("n")
  expect screen.contains("Friday") and screen.contains("You earned ${earnings}, and")
  expect player.press(enter).contains("Monday")
}

test "the payslip gives the pay after hints" {
  var player = Player(:friday)
  expect player.press("hy2yhy").marks() == [(0, 19), (2, 2)]
  expect player.press("{open_suspect}n").contains("Friday     ★★☆    $270")
}

test "the payslip outlasts more presses of n, and Enter starts the next week" {
  var player = Player(:friday)
  payslip = player.press("{win_friday_by_hints}nnn")
  expect payslip.contains("Friday     ★★☆    $270") and payslip.contains("Enter next week")
  monday = player.press(enter)
  expect monday.contains("Monday, seed 2") and monday.contains("Pay $400")
}

test "a lost Friday pays nothing, and the week after seed 99999 has seed 0" {
  var player = Player(:friday, seed: 99_999)
  expect player.press("s{enter}ya{enter}yn").contains("You earned $0, and 0 of 3 stars.")
  monday = player.press(enter)
  expect monday.header().contains("Monday, seed 0 ") and monday.pay() == 400
}

// Every key that types a character, and the others that the game knows.
fn all_keys() -> List<Text> {
  others: List<Text> = [up, down, right, left, home, tab, enter, escape]
  List.filled_by(95, code => "{Char(u8(32 + code))}") + others
}

test "only Enter and q do anything on the payslip" {
  var player = Player(:friday)
  payslip = player.press("{win_friday_by_hints}n")
  for key in all_keys() {
    var trial = Player.resume(player.app)
    expect (trial.press(key) == payslip) == (key != enter)
    expect trial.has_quit() == (key == "q")
  }
}

// Returns the finished job or the payslip that's on the screen, by its stars and its pay.
fn result_shown(edit player: Player) -> Text? {
  screen = player.look()
  if player.has_quit() or not (screen.contains("★") or screen.contains("☆")) { return none }
  if screen.contains("payslip") { "the payslip" } else { "{player.app.week.today.title}'s stars" }
}

test "pressing any key again never takes away a result that it has just shown" {
  var player = Player.launch(:friday), results = Set<Text>()
  for keys in "{enter}{win_friday_by_hints}".char_list() {
    _ = player.press("{keys}")
    before = result_shown(edit player)
    for key in all_keys() {
      var trial = Player.resume(player.app)
      _ = trial.press(key)
      shown = result_shown(edit trial) else continue
      if shown == before { continue }
      results.add(shown)
      for _ in 0..3 {
        _ = trial.press(key)
        expect result_shown(edit trial) == shown
      }
    }
  }

  expect results == Set.of(["Friday's stars", "the payslip"])
}
