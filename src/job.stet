// One call-out: buying traces and hints, opening walls and getting paid. The puzzle is private to
// this module, which gives out a trace only once it's bought, and the fault only once the job is
// over.
import ./echo { Fault }
import ./floor { Floor }
import ./par
import ./puzzle { Price, Puzzle, TestPoint }
import ./wiring { SpotId, Wiring }

// In dollars. The fee covers every trace and one mistake. The claims, here and in app.stet, spell
// out 400, 150 and 50 on purpose. That keeps them independent of the code, so that a slip in one of
// these constants fails a proof.
pub const fee = 400
pub const plastering = 150
pub const hint_price = 50

// The residents send the player away after this many wrong walls.
const patience = 2

pub type Status = searching | fixed | dismissed

// Why a wall can't be opened, or a hint can't be bought.
pub type Refusal =
  | job_is_over
  | not_plain_cable
  | already_open
  | already_hinted
  | no_record
  | hint_too_dear

// What the player knows about a test point before buying its trace.
pub data Offer { spot: SpotId, price: Price, has_record: Bool }

pub type Job {
  puzzle: Puzzle,
  // What has been paid for each test point, or none if it hasn't been bought.
  paid: List<Price?>,
  // The numbers of the test points whose hints have been bought.
  pub readonly hinted: Set<Size> = Set(),
  pub readonly wrong_walls: List<SpotId> = [],
  pub readonly status: Status = :searching,
}
  claim @paid.size == @puzzle.test_points.size
  claim if @status is :dismissed { @wrong_walls.size == 2 } else { @wrong_walls.size <= 1 }
  claim not @wrong_walls.has(@puzzle.fault.spot)
  claim @paid[0] is not none
  claim every number in 0..@paid.size {
    @paid[number] is none or @paid[number] == @puzzle.test_points[number].price
  }

  // A hint is for a trace that's been bought, and that has a record.
  claim every number in @hinted {
    number < @paid.size
      and @paid[number] is not none
      and @puzzle.test_points[number].installed is not none
  }

  // Hints never use up the money for a trace or for one wrong wall.
  claim 50 * @hinted.size + @puzzle.test_points.sum(point => point.price) + 150 < 400

  // Nothing moves the fault, changes a trace, takes back a purchase or reopens a job.
  claim every method {
    identical(@puzzle, old @puzzle)
      and (old @status is :searching or identical(self, old self))
      and every number in 0..@paid.size { (old @paid)[number] is none or @paid[number] is not none }
  }

  // Opening a wall is the only way to win or lose.
  claim every method except [open] { @status == old @status and @wrong_walls == old @wrong_walls }

  // Nothing else charges for a hint, or forgets one.
  claim every method except [buy_hint] { identical(@hinted, old @hinted) }

// The cabinet's trace comes with the job.
pub fn Job.new(take puzzle: Puzzle) -> Job {
  claim identical(result.puzzle, puzzle)
  claim result.status is :searching and result.wrong_walls.is_empty() and result.hinted.is_empty()
  claim every number in 1..result.paid.size { result.paid[number] is none }

  var paid: List<Price?> = List.filled(puzzle.test_points.size, none)
  paid[0] = 0
  Job { puzzle, paid }
}

pub fn Job.floor(self) -> read Floor { @puzzle.floor }
pub fn Job.cables(self) -> read Wiring { @puzzle.cables }
pub fn Job.is_over(self) -> Bool { @status is not :searching }

// A test point's number is its position in this list.
pub fn Job.offers(self) -> List<Offer> {
  claim result.size == @paid.size

  // The price that's asked is the one that `buy` charges.
  claim every number in 0..result.size { result[number].price == @puzzle.test_points[number].price }

  List.filled_by(@paid.size, number => {
    point = @puzzle.test_points[number]
    Offer { spot: point.spot, price: point.price, has_record: point.installed is not none }
  })
}

// After the job, every trace is free to study.
pub spec fn Job.is_on_show(self, number: Size) -> Bool {
  number < @paid.size and (@paid[number] is not none or @status is not :searching)
}

pub fn Job.reading(self, number: Size) -> read TestPoint? {
  require number < @paid.size
  claim (result is not none) == @is_on_show(number)
  claim if result is some(point) { point == @puzzle.test_points[number] }

  if @paid[number] is none and not @is_over() { return none }
  @puzzle.test_points[number]
}

// Whether a spot is this far along the cable from the test point with this number.
pub spec fn Job.is_at_distance(self, number: Size, spot: SpotId, metres: Int) -> Bool {
  @puzzle.test_points.get(number) is some(point)
    and @puzzle.cables.metres(point.spot, spot) == metres
}

pub spec fn Job.has_fault_at(self, spot: SpotId) -> Bool { spot == @puzzle.fault.spot }

pub fn Job.revealed_fault(self) -> Fault? {
  claim result == if @status is :searching { none } else { @puzzle.fault }

  if @is_over() { @puzzle.fault } else { none }
}

// What the traces cost. Hints aren't counted against par.
pub fn Job.spent(self) -> Int { @paid.sum(price => price else 0) }

// A trace is charged for once, and only while the job is on.
pub fn Job.buy(edit self, number: Size) {
  require number < @paid.size
  claim identical(self, Job { ..old self, paid: @paid })
  claim if @status is :searching and (old @paid)[number] is none {
    @paid[number] is not none and @spent() == (old self).spent() + @puzzle.test_points[number].price
  } else {
    @paid == old @paid
  }

  claim every other in 0..@paid.size { other == number or @paid[other] == (old @paid)[other] }

  if not @is_over() and @paid[number] is none { @paid[number] = @puzzle.test_points[number].price }
}

pub spec fn Job.sells_hint(self, number: Size) -> Bool {
  @status is :searching
    and not @hinted.has(number)
    and @puzzle.test_points.get(number)?.installed is not none
    and 50 * (@hinted.size + 1) + @puzzle.test_points.sum(point => point.price) + 150 < 400
}

pub fn Job.refusal_to_hint(self, number: Size) -> Refusal? {
  proved require @is_on_show(number)
  claim (result is none) == @sells_hint(number)

  if @is_over() { return :job_is_over }
  if @hinted.has(number) { return :already_hinted }
  if @puzzle.test_points[number].installed is none { return :no_record }
  if @can_afford_hints(@hinted.size + 1) { none } else { :hint_too_dear }
}

// Hints have to leave enough for every trace and one mistake, with something to take home.
fn Job.can_afford_hints(self, count: Int) -> Bool {
  hint_price * count + @puzzle.test_points.sum(point => point.price) + plastering < fee
}

pub fn Job.buy_hint(edit self, number: Size) {
  proved require @is_on_show(number)
  claim succeeds == (old self).sells_hint(number)
  claim if fails { identical(self, old self) }
  claim identical(self, Job { ..old self, hinted: @hinted })
  claim if succeeds {
    @hinted.has(number) and @earnings() == (old self).earnings() - 50
  }

  claim every other: Size {
    other == number or @hinted.has(other) == (old @hinted).has(other)
  }

  if @refusal_to_hint(number) is some(refusal) { fail refusal }
  @hinted.add(number)
}

// Whether the two days' traces differ at this distance, by however little, and nowhere before it.
pub spec fn Job.first_differs_at(self, number: Size, metres: Int) -> Bool {
  point = @puzzle.test_points.get(number) else return false
  installed = point.installed else return false
  0 <= 2 * metres < min(installed.size, point.today.size)
    and point.today[2 * metres] != installed[2 * metres]
    and every earlier in 0..2 * metres { point.today[earlier] == installed[earlier] }
}

// Returns how many metres along a trace its first change is, if its hint has been bought.
pub fn Job.hint(self, number: Size) -> Size? {
  claim (result is not none) == @hinted.has(number)
  claim if result is some(metres) { @first_differs_at(number, metres) }

  if not @hinted.has(number) { return none }
  point = @puzzle.test_points[number]
  installed = point.installed else panic("only a trace with a record has a hint")
  step = echo.first_change(installed, point.today) else panic("the fault shows on every record")
  step / 2
}

pub spec fn Job.may_open(self, spot: SpotId) -> Bool {
  @status is :searching and @puzzle.cables.is_plain_cable(spot) and not @wrong_walls.has(spot)
}

// This never depends on where the fault is, so asking gives nothing away.
pub fn Job.refusal_to_open(self, spot: SpotId) -> Refusal? {
  claim (result is none) == @may_open(spot)

  if @is_over() { return :job_is_over }
  if @puzzle.cables.fitting(spot) is not :cable { return :not_plain_cable }
  if @wrong_walls.has(spot) { :already_open } else { none }
}

pub fn Job.open(edit self, spot: SpotId) {
  claim fails == ((old self).refusal_to_open(spot) is not none)
  claim if fails { identical(self, old self) }
  claim if succeeds { (@status is :fixed) == (spot == @puzzle.fault.spot) }
  claim if succeeds {
    @wrong_walls == old @wrong_walls + if @status is :fixed { [] } else { [spot] }
  }

  claim @paid == old @paid

  // A job that's still on can always be won.
  claim if old @status is :searching and spot == @puzzle.fault.spot {
    succeeds and @status is :fixed
  }

  if @refusal_to_open(spot) is some(refusal) { fail refusal }
  if spot == @puzzle.fault.spot {
    @status = :fixed
    return
  }

  @wrong_walls.push(spot)
  if @wrong_walls.size == patience { @status = :dismissed }
}

// What the player takes home, or would if she opened the right wall now.
pub fn Job.earnings(self) -> Int {
  claim 0 <= result <= fee
  claim (result == 0) == (@status is :dismissed)
  claim if @status is not :dismissed {
    result == 400 - @paid.sum(price => price else 0) - 50 * @hinted.size - 150 * @wrong_walls.size
  }

  if @status is :dismissed { return 0 }
  fee - @spent() - hint_price * @hinted.size - plastering * @wrong_walls.size
}

// The amounts are in dollars, and there are up to three stars.
pub data Report { earnings: Int, spent: Int, par: Int, stars: Size }

// There's no report until the job is over, since par hints at how far away the fault is.
pub fn Job.report(self) -> Report? {
  claim (result is none) == (@status is :searching)
  claim if result is some(report) { report.earnings == @earnings() and report.spent == @spent() }

  // A repair earns one star, intact walls a second, and keeping to par with no hint a third.
  claim if result is some(report) {
    is_intact = @status is :fixed and @wrong_walls.is_empty()
    (report.stars >= 1) == (@status is :fixed)
      and (report.stars >= 2) == is_intact
      and (report.stars == 3) == (is_intact and @spent() <= report.par and @hinted.is_empty())
      and report.stars <= 3
  }

  if not @is_over() { return none }
  target = par.of(@puzzle)
  stars = if @status is :dismissed {
    0
  } else if not @wrong_walls.is_empty() {
    1
  } else if @spent() > target or not @hinted.is_empty() {
    2
  } else {
    3
  }

  Report { earnings: @earnings(), spent: @spent(), par: target, stars }
}

// Whether two jobs differ at most in their faults, and in the traces that haven't been bought.
pub spec fn differ_only_in_secrets(one: Job, other: Job) -> Bool {
  one.status == other.status
    and one.paid == other.paid
    and identical(one.hinted, other.hinted)
    and one.wrong_walls == other.wrong_walls
    and one.puzzle.floor == other.puzzle.floor
    and one.puzzle.cables == other.puzzle.cables
    and every number in 0..one.paid.size {
      (a, b) = (one.puzzle.test_points[number], other.puzzle.test_points[number])
      if one.paid[number] is none {
        a.spot == b.spot and a.price == b.price and (a.installed is none) == (b.installed is none)
      } else {
        a == b
      }
    }
}

// While a job is on, none of its answers depends on a secret. Add any new question to this list.
pub proof fn answers_keep_secrets(one: Job, other: Job, number: Size, spot: SpotId) {
  require one.status is :searching and differ_only_in_secrets(one, other)
  require number < one.paid.size
  claim one.floor() == other.floor() and one.cables() == other.cables()
  claim one.offers() == other.offers() and one.reading(number) == other.reading(number)
  claim one.spent() == other.spent() and one.earnings() == other.earnings()
  claim one.refusal_to_open(spot) == other.refusal_to_open(spot)
  claim one.is_over() == other.is_over() and one.revealed_fault() == other.revealed_fault()
  claim if one.is_on_show(number) { one.refusal_to_hint(number) == other.refusal_to_hint(number) }
  claim one.hint(number) == other.hint(number)
  claim one.report() == other.report()
}

pub fn Report.star_row(self) -> Text { "★".repeat(@stars) + "☆".repeat(3 - @stars) }
