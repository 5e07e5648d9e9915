// The state of the interface, and what the player can do to it. It knows nothing about the screen.
import random
import ./floor { Floor }
import ./installer
import ./wiring { Wiring }

pub type App { pub readonly floor: Floor, pub readonly cables: Wiring }

pub fn App.new(seed: Int) -> App {
  var rng = random.new(seed)
  loop {
    floor = Floor.generate(edit rng)
    if installer.install(edit rng, floor, 8) is some(cables) { return App { floor, cables } }
  }
}
