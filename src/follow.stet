// Explains one height on the scope as the sum of its paths.
import ./echo { Fault, Setup }
import ./paths { EchoPath, Found, Kind }
import ./wiring { SpotId, Wiring }

// The height to explain: the sound wiring's, today's, or the difference between them.
pub type Subject = sound | today(Fault) | change(Fault)

// `sum` is that of all the paths, and not just the strongest.
pub data Explanation { subject: Subject, found: Found, sum: Int }

pub fn explain(cables: Wiring, tester: SpotId, subject: Subject, step: Size) -> Explanation
    uses nothing {
  spec strongest = result.found.strongest
  claim result.subject == subject
  claim match subject {
    :sound => result.sum == echo.heard(cables, Setup { tester, fault: none }, step)
      and paths.are_strongest(cables, tester, step, [:sound], strongest)
    :today(fault) => result.sum == echo.heard(cables, Setup { tester, fault }, step)
      and paths.are_strongest(cables, tester, step, [:today(fault)], strongest)
    :change(fault) => result.sum == echo.change(cables, tester, fault, step)
      and paths.are_strongest(cables, tester, step, [:new(fault), :lost(fault)], strongest)
  }

  (kinds, sum): (List<Kind>, Int) = match subject {
    :sound => ([:sound], height(cables, tester, none, step))
    :today(fault) => ([:today(fault)], height(cables, tester, fault, step))
    :change(fault) => (
      [:new(fault), :lost(fault)],
      height(cables, tester, fault, step) - height(cables, tester, none, step),
    )
  }

  Explanation { subject, found: paths.find(cables, tester, step, kinds), sum }
}

// This is worked out as a trace is, so that the two agree to the nanovolt.
fn height(cables: Wiring, tester: SpotId, fault: Fault?, step: Size) -> Int {
  echo.record(cables, Setup { tester, fault }, step + 1)[step]
}

// Returns the sum of the paths that aren't shown, or none if they all are.
pub fn Explanation.rest(self) -> Int? {
  claim if result is some(rest) { @found.strongest.sum(path => path.height) + rest == @sum }

  if @found.count == @found.strongest.size { return none }
  @sum - @found.strongest.sum(path => path.height)
}

// Returns the spots at which a path turns back, in order.
pub fn turns(path: EchoPath) -> List<SpotId> {
  var found = List<SpotId>()
  for step in 1..path.route.size - 1 {
    if path.route[step - 1] == path.route[step + 1] { found.push(path.route[step]) }
  }

  found
}
