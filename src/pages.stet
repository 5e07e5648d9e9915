// The pages of text that cover the game.
import extra/term_ui as ui
import extra/tui { Run }
import ./job
import ./styles
import ./week { Week }

const briefing = """
  The fourth floor has lost its connection, and would like its walls intact.
  Your tester sends a pulse down the cable, a metre in each step, and listens.
  A break echoes upward and a short downward. But sockets echo upward too,
  junctions downward, and every echo rattles around the branches again.
  To see where an echo came from, follow it with e. The plan draws its paths
  in ═, one by one. Until the job is over, they're those of sound wiring.

  1. Find the FIRST echo that has changed since installation day. It may be
     faint, so raise the gain. Mark it, and each wall that far away gets a ?.
  2. Buy a trace from a numbered socket, and mark its first change too.
  3. When one ? is left, open that wall. A job pays ${job.fee}, less traces and hints.
     A wrong wall costs ${job.plastering}, and two end the job.
  """

const key_rows: List<(Text, Text, Text, Text)> = [
  ("← →", "move the cursor a metre", "0-5", "buy or show a trace"),
  ("[ ]", "jump from echo to echo", "m", "mark, or remove the mark"),
  ("Home", "go back to the start", "Tab", "point at the next ?"),
  ("↑ ↓", "gain", "wasd", "move the pointer on the plan"),
  ("+ -", "zoom", "Enter", "open the wall at the pointer"),
  ("e", "follow the echo, or stop", ", .", "stronger path, weaker path"),
  ("v", "overlay, difference, today", "? q", "this page, quit"),
  ("h", "hint: mark the first change. It costs ${job.hint_price} and the third star", "", ""),
]

// This fits on a screen of 80 by 22.
pub fn help() {
  ui.label("Echoes in the Wiring", style: styles.title)
  ui.text(briefing)
  for (key, action, second_key, second_action) in key_rows {
    ui.styled_text(
      runs: [
        Run { text: key.pad_end(6), style: styles.cursor },
        Run { text: action.pad_end(30) },
        Run { text: second_key.pad_end(7), style: styles.cursor },
        Run { text: second_action },
      ],
      wraps: false,
    )
  }

  ui.label("Press Enter to get to work.", style: styles.suspect)
}

pub fn payslip(week: Week) {
  ui.label("The week's payslip", style: styles.title)
  ui.label("")
  for (day, report) in week.reports {
    ui.label("{day.title.pad_end(11)}{report.star_row()}{"${report.earnings}".pad_start(8)}")
  }

  stars = week.reports.sum(((_, report)) => report.stars)
  earnings = week.reports.sum(((_, report)) => report.earnings)
  ui.label("")
  ui.label(
    "You earned ${earnings}, and {stars} of {3 * week.reports.size} stars.",
    style: styles.suspect,
  )
  ui.label("")
  ui.label("Enter next week  q quit", style: styles.faint)
}
