import ./job { Report }

test "the payslip lists each day, and adds up the pay and the stars" {
  var week = Week.new(1, :monday), session = ui.Session.new((80, 9))
  for (earnings, stars) in [(370, 3), (0, 0), (225, 1)] {
    week.add_report(Report { earnings, spent: 30, par: 30, stars })
    week.next_day()
  }

  frame = session.render((edit provider) => with ui.View = edit provider { payslip(week) })
  expect frame.text().lines().map(line => line.trim_end()) == [
    "The week's payslip",
    "",
    "Monday     ★★★    $370",
    "Tuesday    ☆☆☆      $0",
    "Wednesday  ★☆☆    $225",
    "",
    "You earned $595, and 4 of 9 stars.",
    "",
    "Enter next week  q quit",
  ]
}
