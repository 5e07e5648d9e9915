// The lines under the scope that explain the echo at the cursor.
import extra/term_ui as ui
import ./app { App }
import ./follow { Explanation }
import ./paths { EchoPath }
import ./scope_view { millivolts }
import ./styles
import ./wiring { SpotId }

// They take this many rows even with no path, so that the plot stays still as the cursor moves.
pub const rows = 2

pub fn show(app: App, explanation: Explanation) {
  ui.with_size(height: :fixed(rows), (columns, _) => {
    ui.label(summary(app, explanation))
    if app.shown_path(explanation) is some(path) {
      ui.label(path_line(app, path, columns), style: styles.route)
    }
  })
}

fn summary(app: App, explanation: Explanation) -> Text {
  title = match explanation.subject {
    :sound => "Sound wiring"
    :today(_) => "Today's wiring"
    :change(_) => "Changed by the fault"
  }

  count = explanation.found.count
  how_many = if count == 0 {
    "no path"
  } else if count > paths.most_counted {
    "over {paths.most_counted} paths"
  } else {
    count.with_noun("path", "paths")
  }

  var heights = ""
  if count > 0 { heights.add(", sum {millivolts(explanation.sum)}") }
  if explanation.rest() is some(rest) { heights.add(", rest {millivolts(rest)}") }
  if app.unexplained(explanation) is some(left) { heights.add(", unexplained {millivolts(left)}") }
  "{title}: {how_many}{heights}{if heights.is_empty() { "" } else { " mV" }}"
}

fn path_line(app: App, path: EchoPath, columns: Size) -> Text {
  (label, verb) = match path.kind {
    :sound | :today(_) => ("", "turns")
    :new(_) => ("new, ", "turns")
    :lost(_) => ("lost, ", "turned")
  }

  start = "Path {app.scope.path + 1}: {label}{millivolts(path.height)} mV, {verb} at "
  start + fitted(follow.turns(path).map(spot => turn(app, spot)), columns - start.size)
}

fn turn(app: App, spot: SpotId) -> Text {
  name = match app.job.cables().fitting(spot) {
    :socket => "socket"
    :tee | :cross => "junction"
    :cable => "fault"  // Sound cable reflects nothing.
    :cabinet => panic("the cabinet reflects nothing")
  }

  "{name} {app.reading().distances[spot]} m"
}

// Leaves out whole items, since one that was cut short could show the wrong distance.
fn fitted(items: [Text], columns: Int) -> Text {
  whole = items.join(", ")
  if whole.size <= columns { return whole }
  var start = ""
  for item in items {
    if start.size + item.size + ", …".char_count() > columns { break }
    start.add("{item}, ")
  }

  "{start}…"
}
