// echoes [--seed N] [--day DAY]
//
// Runs the game on the terminal until the player quits.
import cli
import io
import screen_io { ScreenIo }
import terminal
import extra/term_ui as ui
import ./app { App }
import ./puzzle { Day }
import ./view
import ./week { Week }

// Find the fault in a building's wiring from the echoes of a test pulse.
data Options {
  seed: Int?,          // play the buildings that this number stands for
  day: Day = :monday,  // start on a later, harder day
}

Options is cli.Cli { seed as "--seed N", day as "--day" }

// How long the program has to finish after a signal such as SIGTERM.
const time_to_stop = 5s

// term_ui holds an Escape for a moment, in case it begins an arrow. So one that's typed while the
// window is too small is dropped here, or it could reach the game once the window had grown.
type EscapeFilter {}

EscapeFilter is ScreenIo {
  forward size, palette, is_full_screen, hold, release, draw, write, wait_for_resize, suspend

  fn read(self, max_bytes: Size) -> ScreenIo.read {
    input = ScreenIo.read(max_bytes)
    (columns, rows) = ScreenIo.size()
    match input {
      :bytes(typed) if view.is_too_small(columns, rows) => :bytes(typed.trim_end_chars("\x1b"))
      :bytes(_) | :closed | :timed_out | :canceled | :malformed => input
    }
  }
}

// Takes over the terminal, runs the view until it ends, and then puts the terminal back.
fn run_on_screen(edit app: App) -> ui.Ending {
  (ending, received) = terminal.full_screen(time_to_stop, screen => with ScreenIo = screen.io() {
    with ScreenIo = EscapeFilter {} {
      ui.run(edit app, (edit draft, edit provider) => with ui.View = edit provider {
        view.show(edit draft)
      })
    }
  })

  // If a signal stopped the program, it exits by that signal once main has returned.
  if received is some(signal) { Signals.exit_with_signal(signal) }
  ending
}

fn main() -> u8 {
  options = cli.read<Options>("echoes") catch e { return cli.report(e) }
  var app = App.new(Week.new(options.seed else Random.below(week.short_seeds), options.day))
  app.open_help()
  ending = run_on_screen(edit app) catch e {
    return io.report(1, "echoes: can't use the terminal: {e}")
  }

  match ending {
    :quit => 0
    :interrupted => 130  // as a shell reports Ctrl-C
  }
}
