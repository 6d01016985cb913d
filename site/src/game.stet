// The state of the game.
import ./rules/planet { Planet, home_seed }
import ./rules/voyage { Voyage }

pub var planet = Planet(home_seed)
pub var voyage = Voyage(@planet)
