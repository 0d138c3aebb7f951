// The state of the interface, and what the player can do to it. It knows nothing about the screen.
import ./game { Game }

pub type App { pub readonly seed: u32, pub readonly game: Game }

pub fn App.new(seed: u32) -> App { App { seed, game: Game.new(seed) } }
