// Plays a whole week on the built program, PROGRAM, going only by what its screen shows.
// The program picks the seed, since every week can be won this way. A failure prints the screen,
// which has the seed at its top. The window starts too small, and is then enlarged.
import exec
import net
import settings
import tasks
import extra/tui
import ./keys { enter, right, tab, up }

// Plays the program's output on `screen`, which is a terminal emulator, until that shows `text`.
fn wait_for(terminal: net.Conn, edit screen: tui.Pane, text: Str) {
  while not screen.frame(0).text().contains(text) {
    output = tasks.limit_waits(10s, () => terminal.next()) catch _ { none }
    _ = screen.push(output else panic("it didn't show {text}, but {screen.frame(0).text()}"))
  }
}

// Turns to the difference at full gain, marks the first change in every trace that has a record,
// and opens the wall that's left. The cabinet's mark comes from a hint, if `takes_hint` is true.
fn winning_keys(screen: Str, takes_hint: Bool) -> Text {
  var keys = "v" + up.repeat(9) + if takes_hint { "hy" } else { "]m" }

  // The sockets are listed below the header and the cabinet, and a price with a * has no record.
  for row, line in screen.lines()[2..7] {
    if line.contains("$") and not line.contains("*") { keys.add("{row + 1}y]m") }
  }

  keys + "{tab}{enter}y"
}

fn main() {
  program = settings.program("PROGRAM") else panic("PROGRAM isn't set")
  options = exec.Start {
    input: :terminal,
    output: :terminal,
    rows: 10,
    columns: 40,
    input_permit: exec.any_input(),
  }

  :started(child) = exec.start(program, options) else panic("it didn't start")
  terminal = Exec.stream(child, :input) else panic("it has no terminal")
  var screen = tui.Pane.new(40, 10, 0)
  wait_for(terminal, edit screen, "has 40 by 10. Ctrl-C quits.")
  screen.resize(80, 24)
  if Exec.resize(terminal, 24, 80) is not :done { panic("its window can't be enlarged") }
  wait_for(terminal, edit screen, "Press Enter to get to work.")
  terminal.add(enter.bytes)
  for day in ["Monday", "Tuesday", "Wednesday", "Thursday", "Friday"] {
    wait_for(terminal, edit screen, "{day}, seed")
    wait_for(terminal, edit screen, "? help")  // The last row, so the whole frame has arrived.
    terminal.add(winning_keys(screen.frame(0).text(), takes_hint: day == "Friday").bytes)
    wait_for(terminal, edit screen, "You found the")
    wait_for(terminal, edit screen, "n next")

    // The longest search is for the paths that the fault changed, at the end of the trace.
    terminal.add("e{right.repeat(127)}".bytes)
    wait_for(terminal, edit screen, "step 254 = 127 m")
    wait_for(terminal, edit screen, "Changed by the fault: ")
    terminal.add("n".bytes)
  }

  wait_for(terminal, edit screen, "of 15 stars")
  terminal.add("q".bytes)

  // Read to the end, since it can't end while the terminal's buffer is full.
  while tasks.limit_waits(10s, () => terminal.next()) is not none {}
  if not exec.wait_for_end(child) is :exited(0) { panic("it didn't end cleanly") }
}
