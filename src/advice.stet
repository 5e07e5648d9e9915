// The line under the scope, which asks a question or suggests what to do next. Each fits in 80
// columns. It goes only by what the player can see, so it doesn't know whether a mark is right.
import ./app { App, Notice, Question }
import ./echo { Fault }
import ./job { Refusal }

pub fn line(app: App) -> Text {
  if app.question is some(question) { return "{question_wording(app, question)}  y/n" }
  if app.job.revealed_fault() is some(fault) { return verdict(app, fault) }
  if app.notice is some(notice) { notice_wording(notice) } else { suggestion(app) }
}

const causes_of_breaks: List<Text> = [
  "A mouse chewed through it",
  "A drill cut it in two",
  "An old splice let go",
]

const causes_of_shorts: List<Text> = [
  "A picture nail pierced it",
  "A leak soaked it",
  "A staple crushed it",
]

fn verdict(app: App, fault: Fault) -> Text {
  (name, causes) = match fault.damage {
    :broken => ("break", causes_of_breaks)
    :shorted => ("short", causes_of_shorts)
  }

  if app.job.status is :dismissed {
    return "Wrong again, and the residents show you the door. The {name} was at the X."
  }

  "You found the {name}! {causes[fault.spot % causes.size]}. The floor is back online."
}

fn notice_wording(notice: Notice) -> Text {
  match notice {
    :wrong_wall =>
      "The cable here is sound. Plastering costs ${job.plastering}, and you have one more try."
    :refused(refusal) => refusal_wording(refusal)
  }
}

fn refusal_wording(refusal: Refusal) -> Text {
  match refusal {
    :not_plain_cable =>
      "The fault is in plain cable, and not at a socket or a junction. Point at some."
    :already_open => "You've opened this wall already."
    :no_record => "This socket has no record, and so no hint."
    :hint_too_dear =>
      "No more hints: with every trace and one wrong wall, another would leave no pay."
    :already_hinted => panic("a hint that's been bought is put back, with no notice")
    :job_is_over => panic("a finished job shows its verdict, and no notice")
  }
}

fn question_wording(app: App, question: Question) -> Text {
  match question {
    :buy(number) => {
      offer = app.job.offers()[number]
      warning = if offer.has_record { "" } else { " No record. Other echoes may hide the fault's." }
      "Test from socket {number} for ${offer.price}?{warning}"
    }
    :hint => "Buy a hint for ${job.hint_price}? It marks the first change. Two stars at most."
    :open(spot) => {
      place = app.job.floor().place_name(app.job.cables().spots[spot].at)
      cost = if app.job.wrong_walls.is_empty() { "costs ${job.plastering}" } else { "ends the job" }
      "Open this wall ({place})? A mistake {cost}."
    }
    :quit => "Quit? The week isn't saved."
  }
}

fn suggestion(app: App) -> Text {
  if not app.marks.has(app.selected) {
    if app.reading().installed is none {
      if app.suspects().is_empty() {
        return "No record here. First find some walls that fit the traces that have one."
      }

      return "No record here. Look at each ? with e, for an echo that the plan can't explain."
    }

    return "Find the first echo that differs from installation day, and mark it with m."
  }

  match app.suspects().size {
    0 => "No wall fits your marks. {doubt_wording(first_doubt(app))}"
    1 => "One wall fits your marks. Tab points at it, and Enter opens it."
    count => "{count} walls fit. Which socket would best tell them apart? Press its number."
  }
}

// What to look at again when no wall fits. A trace with no record shows no change at any gain, so a
// mark on one is only a guess.
type Doubt = guess(Size) | earlier_change | moved_hint | other_mark(Size)

fn doubt_wording(doubt: Doubt) -> Text {
  match doubt {
    :guess(number) => "Doubt the mark on socket {number} first: it has no record."
    :earlier_change => "Raise the gain: is there an earlier, fainter change?"
    :moved_hint => "This mark is off its hint, and h puts it back."
    :other_mark(0) => "Doubt the cabinet's mark first."
    :other_mark(number) => "Doubt the mark on socket {number} first."
  }
}

// Whether a trace has a mark, other than one on its first change that the player has paid to know.
spec fn has_doubtful_mark(app: App, number: Size) -> Bool {
  app.marks.get(number) is some(metres)
    and not (app.job.hinted.has(number) and app.job.first_differs_at(number, metres))
}

fn first_doubt(app: App) -> Doubt {
  // A hint that's been bought is never doubted.
  claim match result {
    :guess(number) | :other_mark(number) => has_doubtful_mark(app, number)
    :earlier_change => not app.job.hinted.has(app.selected)
    :moved_hint => app.job.hinted.has(app.selected) and has_doubtful_mark(app, app.selected)
  }

  (offers, marked) = (app.job.offers(), app.marks.keys())
  guesses = marked.filter(number => not offers[number].has_record)
  if guesses.min() is some(number) { return :guess(number) }
  if not app.job.hinted.has(app.selected) { return :earlier_change }
  doubtful = marked.filter(number => app.marks.get(number) != app.job.hint(number))
  if doubtful.has(app.selected) { return :moved_hint }
  :other_mark(doubtful.min() else panic("the fault's wall fits marks that are all on hints"))
}
