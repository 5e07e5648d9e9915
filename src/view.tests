// A Session runs the view with no terminal.

// Returns the text on the screen after these keys are typed.
fn screen_after(edit app: App, keys: Str) -> Text {
  var session = ui.Session.new((80, 24))
  session.send_keys(keys)
  frame = session.render((edit provider) => with ui.View = edit provider { show(edit app) })
  frame.text()
}

test "the plan shows every flat" {
  var app = App.new(1)
  screen = screen_after(edit app, "")
  for flat in app.floor.flats {
    expect screen.contains(flat.number) and screen.contains(flat.resident)
  }
}
