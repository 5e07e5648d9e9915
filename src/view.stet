// What the screen shows, and what each key does.
import extra/term_ui as ui
import extra/tui { Run }
import ./app { App }
import ./plan_view
import ./scope_view { Flag }
import ./styles

// This runs again after every key, so the state changes only inside a handler.
pub fn show(edit app: App) {
  ui.label("Echoes in the Wiring", style: styles.title)
  ui.canvas(
    width: :fixed(plan_view.columns),
    height: :fixed(plan_view.rows),
    (edit frame) => plan_view.draw(edit frame, app),
  )
  oscilloscope(app)
  ui.label(
    "←→ [ ] cursor  ↑↓ gain  +- zoom  v view  m mark  Tab wasd point  q quit",
    style: styles.faint,
  )

  scope_keys(edit app)
  plan_keys(edit app)
  if is_typed('q') { ui.quit() }
}

fn is_typed(letter: Char) -> Bool { ui.is_pressed(:char(letter)) }

fn scope_keys(edit app: App) {
  if ui.is_pressed(:left) { app.scope.move_cursor_to(app.scope.cursor - 1) }
  if ui.is_pressed(:right) { app.scope.move_cursor_to(app.scope.cursor + 1) }
  if ui.is_pressed(:home) { app.scope.move_cursor_to(0) }
  if is_typed('[') { app.jump_to_echo(-1) }
  if is_typed(']') { app.jump_to_echo(1) }
  if ui.is_pressed(:up) { app.scope.turn_gain(1) }
  if ui.is_pressed(:down) { app.scope.turn_gain(-1) }
  if is_typed('+') or is_typed('=') { app.scope.turn_zoom(1) }
  if is_typed('-') { app.scope.turn_zoom(-1) }
  if is_typed('v') { app.scope.next_mode() }
  if is_typed('m') { app.toggle_mark() }
}

fn plan_keys(edit app: App) {
  if is_typed('w') { app.move_pointer(:north) }
  if is_typed('a') { app.move_pointer(:west) }
  if is_typed('s') { app.move_pointer(:south) }
  if is_typed('d') { app.move_pointer(:east) }
  if ui.is_pressed(:tab) { app.point_at_next_suspect() }
}

fn oscilloscope(app: App) {
  point = app.reading()
  mode = app.scope.mode_for(point)
  var heading: List<Run> = [Run { text: "From the cabinet: {mode.title}", style: styles.title }]
  if mode is :overlay {
    heading.push(Run { text: "   ⡇same", style: styles.signal })
    heading.push(Run { text: "  ⡇today", style: styles.today_only })
    heading.push(Run { text: "  ⡇installation day", style: styles.installed_only })
  }

  ui.styled_text(heading, wraps: false)
  var flags = app.suspects().map(spot => Flag { metres: point.distances[spot], symbol: "?" })
  if app.marks.get(app.selected) is some(metres) { flags.push(Flag { metres, symbol: "M" }) }
  ui.canvas((edit frame) => scope_view.draw(edit frame, app.scope, point, flags))
  ui.label(scope_view.readout(app.scope, point), style: styles.cursor)
}
