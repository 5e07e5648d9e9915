// What the screen shows, and what each key does.
import extra/term_ui as ui
import ./app { App }
import ./plan_view
import ./styles

// This runs again after every key, so the state changes only inside a handler.
pub fn show(edit app: App) {
  ui.label("Echoes in the Wiring", style: styles.title)
  ui.canvas(
    width: :fixed(plan_view.columns),
    height: :fixed(plan_view.rows),
    (edit frame) => plan_view.draw(edit frame, app.floor, app.cables),
  )
  if ui.is_pressed(:char('q'), help: "quit") { ui.quit() }
  ui.key_help()
}
