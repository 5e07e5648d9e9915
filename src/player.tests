// Plays the game by its keys, with no terminal.
import extra/term_ui as ui
import ./app { App }
import ./moves { open_suspect }
import ./puzzle { Day }
import ./screen { Screen }
import ./view
import ./week { Week }
import /test/keys { enter }

// One Session lasts as long as the Player, as it does in a game.
pub type Player { pub app: App, session: ui.Session }

// Starts as the program does, on the help. By default the window is the smallest that's allowed.
pub fn Player.launch(
  day: Day = :monday,
  seed: Int = 1,
  columns: Int = 80,
  rows: Int = 22,
) -> Player {
  var app = App.new(Week.new(seed, day))
  app.open_help()
  Player.resume(app, columns, rows)
}

// Starts a game, and leaves the help.
pub fn Player.new(day: Day = :monday, seed: Int = 1, rows: Int = 22) -> Player {
  var player = Player.launch(day, seed, rows: rows)
  _ = player.press(enter)
  player
}

// Takes up a game in a new window.
pub fn Player.resume(take app: App, columns: Int = 80, rows: Int = 22) -> Player {
  Player { app, session: ui.Session.new((columns, rows)) }
}

// Returns the screen after these keys are typed.
pub fn Player.press(edit self, keys: Str) -> Screen {
  edit app = @app
  @session.send_keys(keys)
  frame = @session.render((edit provider) => with ui.View = edit provider { view.show(edit app) })
  Screen(frame, app.scope.is_following)
}

pub fn Player.look(edit self) -> Screen { @press("") }

// Any `keys` are typed at once, before the new size has been drawn.
pub fn Player.resize(edit self, columns: Int, rows: Int, keys: Str = "") -> Screen {
  @session.resize((columns, rows))
  @press(keys)
}

pub fn Player.has_quit(self) -> Bool { @session.has_quit() }

// Opens one ? after another until the job is won or lost.
pub fn Player.finish_job(edit self) {
  while not @app.job.is_over() { _ = @press(open_suspect) }
}
