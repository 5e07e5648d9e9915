// The line under the scope, which asks a question or suggests what to do next. Each fits in 80
// columns. It goes only by what the player can see, so it doesn't know whether a mark is right.
import ./app { App, Question }

pub fn line(app: App) -> Text {
  if app.question is some(question) { return "{wording(app, question)}  y/n" }
  hint(app)
}

fn wording(app: App, question: Question) -> Text {
  match question {
    :buy(number) => {
      offer = app.job.offers()[number]
      warning = if offer.has_record { "" } else { " It has no installation trace to compare." }
      "Test from socket {number} for ${offer.price}?{warning}"
    }
  }
}

fn hint(app: App) -> Text {
  if not app.marks.has(app.selected) {
    if app.reading().installed is none {
      return "No record here. Look at each ? for an echo that the plan doesn't explain."
    }

    return "Find the first echo that differs from installation day, and mark it with m."
  }

  match app.suspects().size {
    0 => "No wall fits your marks. Raise the gain: is there an earlier, fainter change?"
    1 => "One wall fits your marks. Tab points at it."
    count => "{count} walls fit. Press the number of a socket that's nearer to some than to others."
  }
}
