import ./puzzle { Day }

fn new_job(day: Day = :friday) -> Job { Job.new(Puzzle.generate(1, day)) }

fn Job.sound_spots(self) -> List<SpotId> {
  @cables().spots_with(:cable).filter(spot => spot != @puzzle.fault.spot)
}

test "a trace stays hidden until it's bought, and costs its price once" {
  var job = new_job()
  expect job.reading(0) is not none and job.reading(1) is none and job.earnings() == 400
  job.buy(1)
  first = copy job.reading(1)?.today
  job.buy(1)
  job.buy(0)
  expect first is not none and job.reading(1)?.today == first
  expect job.earnings() == 400 - job.offers()[1].price
  expect job.paid.map(price => price is not none) == [true, true, false, false, false, false]
}

test "opening the fault's spot fixes it, and makes every trace free" {
  var job = new_job()
  expect job.revealed_fault() is none
  job.open(job.puzzle.fault.spot)
  expect job.status is :fixed and job.revealed_fault() == job.puzzle.fault
  job.buy(2)
  expect job.reading(2) is not none and job.earnings() == 400
  expect job.open(job.sound_spots()[0]) fails :job_is_over
}

test "one wrong wall costs plastering, and a second ends the job" {
  var job = new_job()
  sound = job.sound_spots()
  job.open(sound[0])
  expect job.status is :searching and job.earnings() == 250 and job.revealed_fault() is none
  expect job.open(sound[0]) fails :already_open
  job.open(sound[1])
  expect job.status is :dismissed and job.earnings() == 0
  expect job.open(job.puzzle.fault.spot) fails :job_is_over
}

test "a socket, a junction or the cabinet can't be opened" {
  var job = new_job()
  spot = job.cables().spots_with(each(:cabinet, :socket, :tee))[0]
  expect job.open(spot) fails :not_plain_cable
  expect job.earnings() == 400
}

test "the job still pays after every trace and one wrong wall" {
  var job = new_job(each(Day.all))
  for number in 0..job.offers().size { job.buy(number) }
  job.open(job.sound_spots()[0])
  job.open(job.puzzle.fault.spot)
  expect job.status is :fixed
  expect job.earnings() == 250 - job.offers().sum(offer => offer.price)
}

fn report_after(numbers: [Size], mistakes: Size) -> Report? {
  var job = new_job(:monday)
  for number in numbers { job.buy(number) }
  for spot in job.sound_spots()[..mistakes] { job.open(spot) }
  if not job.is_over() { job.open(job.puzzle.fault.spot) }
  job.report()
}

test "three stars are for keeping to par, two for intact walls and one for a repair" {
  expect new_job().report() is none
  expect report_after([1], 0) == Report { earnings: 370, spent: 30, par: 30, stars: 3 }
  expect report_after([2], 0) == Report { earnings: 360, spent: 40, par: 30, stars: 2 }
  expect report_after([], 1) == Report { earnings: 250, spent: 0, par: 30, stars: 1 }
  expect report_after([], 2) == Report { earnings: 0, spent: 0, par: 30, stars: 0 }
}

test "a hint stays hidden until it's bought, and costs $50 once" {
  var job = new_job()
  expect job.hint(0) is none
  job.buy_hint(0)
  expect job.buy_hint(0) fails :already_hinted
  expect job.hint(0) == 19 and job.earnings() == 350
  job.buy(2)
  expect job.hint(2) is none
}

test "there's no hint for a socket with no record, or after the job" {
  var job = new_job()
  job.buy(3)
  expect job.buy_hint(3) fails :no_record
  job.open(job.puzzle.fault.spot)
  expect job.buy_hint(each(0, 3)) fails :job_is_over
  expect job.earnings() == 395
}

test "a hint costs the third star, and isn't counted with the traces" {
  var job = new_job(:monday)
  job.buy_hint(0)
  job.open(job.puzzle.fault.spot)
  expect job.report() == Report { earnings: 350, spent: 0, par: 30, stars: 2 }
}

test "a hint that could use up the pay is refused, however much has been spent so far" {
  var job = new_job()
  for number in 0..each(3, 6) { job.buy(number) }
  if each(false, true) { job.open(job.sound_spots()[0]) }
  job.buy_hint(0)
  job.buy_hint(1)
  before = job.earnings()
  expect job.buy_hint(2) fails :hint_too_dear
  expect job.earnings() == before and job.hint(2) is none
}

test "every hint is sold that leaves some pay after every trace and one wrong wall" (
  seed: Int,
  day: Day,
) {
  var job = Job.new(Puzzle.generate(seed, day)), was_refused = false
  for number, offer in job.offers() {
    job.buy(number)
    if offer.has_record {
      job.buy_hint(number) catch :hint_too_dear { was_refused = true }
    }
  }

  job.open(job.sound_spots()[0])
  job.open(job.puzzle.fault.spot)
  expect job.earnings() > 0 and job.hinted.has(0)
  if was_refused { expect job.earnings() <= 50 and day is not :monday }
}

// Returns a job that differs in all that the player hasn't been shown. `choice` picks its fault.
pub fn decoy(job: Job, choice: Size) -> Job {
  spots = job.sound_spots().filter(spot => not job.wrong_walls.has(spot))
  spot = spots[choice % spots.size]
  Job { ..job, puzzle: puzzle.decoy(job.puzzle, spot, number => job.paid[number] is none) }
}
