// The state of the interface. This module knows nothing about the screen.
import random
import ./cards { Card }

pub type App { pub readonly stream: List<Card> }

pub fn App.new(seed: u32) -> App {
  var rng = random.new(seed)
  App { stream: rng.sample(Card.all, 5) }
}
