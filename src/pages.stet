// The pages of text that cover the game.
import extra/term_ui as ui
import ./styles
import ./week { Week }

pub fn payslip(week: Week) {
  ui.label("The week's payslip", style: styles.title)
  ui.label("")
  for (day, report) in week.reports {
    ui.label("{day.title.pad_end(11)}{report.star_row()}{"${report.earnings}".pad_start(8)}")
  }

  stars = week.reports.sum(((_, report)) => report.stars)
  earnings = week.reports.sum(((_, report)) => report.earnings)
  ui.label("")
  ui.label(
    "You earned ${earnings}, and {stars} of {3 * week.reports.size} stars.",
    style: styles.suspect,
  )
  ui.label("")
  ui.label("n next week  q quit", style: styles.faint)
}
