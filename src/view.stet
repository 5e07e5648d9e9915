// What the screen shows, and what each key does.
import extra/term_ui as ui
import extra/tui { Run }
import ./advice
import ./app { App }
import ./follow { Explanation }
import ./follow_view
import ./job { Job }
import ./pages
import ./plan_view
import ./puzzle
import ./scope { Reach }
import ./scope_view { Flag }
import ./styles

// The smallest window that every page fits in.
const min_columns = 80
const min_rows = 22

pub fn is_too_small(columns: Int, rows: Int) -> Bool { columns < min_columns or rows < min_rows }

// This runs again after every key, so the state changes only inside a handler.
pub fn show(edit app: App) {
  // The screen can't get at a secret by making the puzzle again from its seed, or by trying a
  // purchase or a wall on a copy of the job.
  claim never uses puzzle.Puzzle.generate except [App.move_on]
  claim never uses Job.buy except [App.confirm]
  claim never uses Job.buy_hint except [App.confirm]
  claim never uses Job.open except [App.confirm]
  claim never uses App.confirm except [question_keys]

  ui.with_size((columns, rows) => window(edit app, columns, rows))
}

fn window(edit app: App, columns: Size, rows: Size) {
  // Nothing happens to a game that can't be seen.
  claim if columns < 80 or rows < 22 { identical(app, old app) and ui.quit never called }

  if is_too_small(columns, rows) { return size_notice(columns, rows) }
  match app.page {
    :workbench => workbench(edit app, rows)
    :help => {
      ui.column(padding: (1, 0), () => pages.help())
      if ui.is_pressed(:enter) or ui.is_pressed(:escape) or is_typed('?') { app.close_help() }
      if is_typed('q') {
        app.close_help()
        app.ask_to_quit()
      }
    }
    :payslip => {
      ui.column(padding: (2, 1), () => pages.payslip(app.week))

      // It's n that leads here, so a double press of it mustn't leave.
      if ui.is_pressed(:enter) { app.move_on() }
      if is_typed('q') { ui.quit() }
    }
  }
}

fn size_notice(columns: Size, rows: Size) {
  needed = "{min_columns} by {min_rows}"
  ui.text("Window too small. It needs {needed}, and has {columns} by {rows}. Ctrl-C quits.")

  // Otherwise term_ui would act on keys of its own, such as Ctrl-Z.
  ui.intercept_keys(event => event is not :key(:char('c'), :ctrl))
}

fn workbench(edit app: App, rows: Size) {
  explanation = app.explanation()
  reach = plot_reach(app, rows)
  header(app)
  ui.row(height: :fixed(plan_view.rows), gap: 1, () => {
    plan(app, explanation)
    ui.column(width: :fill, () => test_point_list(app))
  })

  oscilloscope(app, reach)
  if explanation is some(echo) { follow_view.show(app, echo) }
  ui.label(
    advice.line(app),
    style: if app.question is none { styles.plain } else { styles.question },
  )
  footer(app)

  ui.intercept_keys(_ => {
    app.notice = none
    false
  })

  if app.question is not none { return question_keys(edit app) }
  scope_keys(edit app, reach)
  following_keys(edit app)
  mark_keys(edit app)
  test_point_keys(edit app)
  plan_keys(edit app)
  if is_typed('n') { app.move_on() }
  if is_typed('?') { app.open_help() }
  if is_typed('q') { app.ask_to_quit() }
}

// The header, the plan, the scope's heading and readout, the advice and the footer.
const fixed_rows = 1 + plan_view.rows + 2 + 1 + 1

// The plot and its ruler get the rows that the rest of the workbench leaves.
fn plot_reach(app: App, window_rows: Size) -> Reach {
  full_rows = window_rows - fixed_rows
  rows = if app.scope.is_following { full_rows - follow_view.rows } else { full_rows }
  scope_view.reach_in(rows, full_rows)
}

fn is_typed(letter: Char) -> Bool { ui.is_pressed(:char(letter)) }

fn question_keys(edit app: App) {
  claim before App.confirm(_) { last is_typed('y') returned true }

  if is_typed('y') {
    app.confirm()
    if app.wants_to_quit { ui.quit() }
  }

  if is_typed('n') or ui.is_pressed(:escape) { app.decline() }
}

fn scope_keys(edit app: App, reach: Reach) {
  if ui.is_pressed(:left) { app.scope.move_cursor_to(app.scope.cursor - 1) }
  if ui.is_pressed(:right) { app.scope.move_cursor_to(app.scope.cursor + 1) }
  if ui.is_pressed(:home) { app.scope.move_cursor_to(0) }
  if is_typed('[') { app.jump_to_echo(-1, reach) }
  if is_typed(']') { app.jump_to_echo(1, reach) }
  if ui.is_pressed(:up) { app.scope.turn_gain(1) }
  if ui.is_pressed(:down) { app.scope.turn_gain(-1) }
  if is_typed('+') or is_typed('=') { app.scope.turn_zoom(1) }
  if is_typed('-') { app.scope.turn_zoom(-1) }
  if is_typed('v') { app.scope.next_mode() }
}

fn following_keys(edit app: App) {
  if is_typed('e') { app.scope.toggle_following() }
  if is_typed(',') { app.step_through_paths(-1) }
  if is_typed('.') { app.step_through_paths(1) }
}

fn mark_keys(edit app: App) {
  if is_typed('m') { app.toggle_mark() }
  if is_typed('h') { app.ask_for_hint() }
}

fn test_point_keys(edit app: App) {
  for number, digit in "0123456789".char_list() {
    if is_typed(digit) { app.choose_test_point(number) }
  }
}

fn plan_keys(edit app: App) {
  if is_typed('w') { app.move_pointer(:north) }
  if is_typed('a') { app.move_pointer(:west) }
  if is_typed('s') { app.move_pointer(:south) }
  if is_typed('d') { app.move_pointer(:east) }
  if ui.is_pressed(:tab) { app.point_at_next_suspect() }
  if ui.is_pressed(:enter) { app.ask_to_open() }
}

fn header(app: App) {
  ui.row(() => {
    ui.label(" Echoes in the Wiring", style: styles.title)
    ui.label("   {app.week.today.title}, seed {app.week.seed}", style: styles.faint)
    ui.spacer()
    ui.label("Pay ${app.job.earnings()} ", style: styles.title)
  })
}

fn plan(app: App, explanation: Explanation?) {
  ui.canvas(width: :fixed(plan_view.columns), (edit frame) => {
    if explanation is some(echo) and app.shown_path(echo) is some(path) {
      plan_view.draw(edit frame, app, path.route)
    } else {
      plan_view.draw(edit frame, app)
    }
  })
}

fn test_point_list(app: App) {
  for number, offer in app.job.offers() {
    place = app.job.floor().place_name(app.job.cables().spots[offer.spot].at)
    state = if app.marks.get(number) is some(metres) {
      "M {metres} m"
    } else if app.job.reading(number) is not none {
      "✓"
    } else {
      "${offer.price}"
    }

    ui.label(
      "{number} {place.pad_end(11)} {state.pad_start(7)}{if offer.has_record { " " } else { "*" }}",
      style: if number == app.selected { styles.selected } else { styles.plain },
    )
  }

  if app.job.offers().any(offer => not offer.has_record) {
    ui.label("* no installation trace", style: styles.faint)
  }

  ui.spacer()
  if app.scope.is_following { ui.label(", stronger  . weaker", style: styles.faint) }
  if app.pointed_spot() is some(spot) {
    ui.label("[ ] is {app.reading().distances[spot]} m from {app.selected}", style: styles.faint)
  }
}

fn oscilloscope(app: App, reach: Reach) {
  point = app.reading()
  ui.styled_text(scope_heading(app), wraps: false)
  ui.canvas((edit frame) => scope_view.draw(edit frame, app.scope, point, ruler_flags(app), reach))
  ui.label(scope_view.readout(app.scope, point), style: styles.cursor)
}

fn scope_heading(app: App) -> List<Run> {
  mode = app.scope.mode_for(app.reading())
  source = if app.selected == 0 { "Cabinet" } else { "Socket {app.selected}" }
  var heading: List<Run> = [Run { text: "{source}: {mode.title}", style: styles.title }]
  if mode is :overlay { heading.append(scope_view.legend(app.scope)) }
  heading
}

// Where flags share a column, the later one is seen.
fn ruler_flags(app: App) -> List<Flag> {
  distances = app.reading().distances
  var flags = app.suspects().map(spot => Flag { metres: distances[spot], symbol: "?" })
  if app.marks.get(app.selected) is some(metres) { flags.push(Flag { metres, symbol: "M" }) }
  if app.job.revealed_fault() is some(fault) {
    flags.push(Flag { metres: distances[fault.spot], symbol: "X" })
  }

  flags
}

const footer_keys: List<(Text, Text)> = [
  ("←→[]", "cursor"),
  ("↑↓", "gain"),
  ("+-", "zoom"),
  ("v", "view"),
  ("m", "mark"),
  ("e", "follow"),
  ("Tab", "point"),
  ("Enter", "open"),
  ("?", "help"),
]

fn footer(app: App) {
  report = app.job.report() else {
    // There's room for only one space between them, so the keys are brighter than what they do.
    runs = footer_keys.flat_map(((key, action)) => {
      [Run { text: key }, Run { text: " {action} ", style: styles.faint }]
    })

    return ui.styled_text(runs, wraps: false)
  }

  ui.row(gap: 3, () => {
    ui.label(
      "{report.star_row()} Traces cost ${report.spent}. Par is ${report.par}.",
      style: styles.suspect,
    )
    last = app.job.offers().size - 1
    ui.label("n next  0-{last} study traces  e follow  q quit", style: styles.faint)
  })
}
