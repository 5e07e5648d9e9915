// A Session runs the view with no terminal.

// Returns the text on the screen after these keys are typed.
fn screen_after(edit app: App, keys: Str) -> Text {
  var session = ui.Session.new((80, 24))
  session.send_keys(keys)
  frame = session.render((edit provider) => with ui.View = edit provider { show(edit app) })
  frame.text()
}

test "the plan shows every flat" {
  var app = App.new(1)
  screen = screen_after(edit app, "")
  for flat in app.floor.flats {
    expect screen.contains(flat.number) and screen.contains(flat.resident)
  }
}

test "the plan shows the cable and its sockets" {
  var app = App.new(1)
  rows = screen_after(edit app, "").lines().map(line => line.char_list())
  for socket in app.cables.spots_with(:socket) {
    at = app.cables.spots[socket].at
    expect rows[1 + at.y][2 * at.x] == 'o'
  }
}
