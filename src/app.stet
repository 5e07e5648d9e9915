// The state of the interface, and what the player can do to it. It knows nothing about the screen.
import random
import ./floor { Floor }

pub type App { pub readonly floor: Floor }

pub fn App.new(seed: Int) -> App {
  var rng = random.new(seed)
  App { floor: Floor.generate(edit rng) }
}
