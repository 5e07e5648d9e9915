// What the screen shows, and what each key does.
import extra/term_ui as ui
import extra/tui { Run }
import ./app { App }
import ./plan_view
import ./scope_view
import ./styles

// This runs again after every key, so the state changes only inside a handler.
pub fn show(edit app: App) {
  ui.label("Echoes in the Wiring", style: styles.title)
  ui.canvas(
    width: :fixed(plan_view.columns),
    height: :fixed(plan_view.rows),
    (edit frame) => plan_view.draw(edit frame, app.job.floor(), app.job.cables()),
  )
  oscilloscope(app)
  ui.label("←→ [ ] cursor  ↑↓ gain  +- zoom  v view  q quit", style: styles.faint)

  scope_keys(edit app)
  if is_typed('q') { ui.quit() }
}

fn is_typed(letter: Char) -> Bool { ui.is_pressed(:char(letter)) }

fn scope_keys(edit app: App) {
  if ui.is_pressed(:left) { app.scope.move_cursor_to(app.scope.cursor - 1) }
  if ui.is_pressed(:right) { app.scope.move_cursor_to(app.scope.cursor + 1) }
  if ui.is_pressed(:home) { app.scope.move_cursor_to(0) }
  if is_typed('[') { app.jump_to_echo(-1) }
  if is_typed(']') { app.jump_to_echo(1) }
  if ui.is_pressed(:up) { app.scope.turn_gain(1) }
  if ui.is_pressed(:down) { app.scope.turn_gain(-1) }
  if is_typed('+') or is_typed('=') { app.scope.turn_zoom(1) }
  if is_typed('-') { app.scope.turn_zoom(-1) }
  if is_typed('v') { app.scope.next_mode() }
}

fn oscilloscope(app: App) {
  point = app.reading()
  mode = app.scope.mode_for(point)
  var heading: List<Run> = [Run { text: "From the cabinet: {mode.title}", style: styles.title }]
  if mode is :overlay {
    heading.push(Run { text: "   ⡇same", style: styles.signal })
    heading.push(Run { text: "  ⡇today", style: styles.today_only })
    heading.push(Run { text: "  ⡇installation day", style: styles.installed_only })
  }

  ui.styled_text(heading, wraps: false)
  ui.canvas((edit frame) => scope_view.draw(edit frame, app.scope, point))
  ui.label(scope_view.readout(app.scope, point), style: styles.cursor)
}
