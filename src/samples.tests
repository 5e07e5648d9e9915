// Wirings for tests, which are small enough to work out by hand.
import ./floor { Direction }
import ./wiring { SpotId, Wiring }

fn add_run(edit cables: Wiring, from: SpotId, direction: Direction, metres: Int) {
  var end = from
  for _ in 0..metres {
    end = cables.extend(end, cables.spots[end].at.toward(direction))
  }
}

// 0-1-2-3-4-5-6
pub fn straight() -> Wiring {
  var cables = Wiring.new(floor.Point { x: 0, y: 0 })
  add_run(edit cables, wiring.cabinet, :east, 6)
  cables
}

// 0-1-2-3-4-5-6
//     7
//     8
//     9
pub fn forked() -> Wiring {
  var cables = straight()
  add_run(edit cables, 2, :south, 3)
  cables
}

// The fork, with a third branch that has spots 10 and 11.
pub fn crossed() -> Wiring {
  var cables = forked()
  add_run(edit cables, 2, :north, 2)
  cables
}
