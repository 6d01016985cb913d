// The state of the game, and all the ways in which it changes.
import ./controls
import ./rules/planet { Planet, home_seed }
import ./rules/sphere { Vector }
import ./rules/voyage { Voyage }

// Time passes only while driving. After any break, the game is `waiting` until the player steers.
pub type Phase = title | waiting | driving | paused | lost

pub var planet = Planet(home_seed)
pub var voyage = Voyage(@planet)
pub var phase = Phase.title

// A key that's let go in a dialog is never reported, so each break lets go of them all.
pub fn show(next: Phase) {
  controls.let_go()
  @phase = next
}

pub fn resume() {
  show(if @voyage.lost_to is none { :waiting } else { :lost })
}

task wait_while_away {
  loop {
    await Window.wait_for(["blur"])
    if @phase == :driving { show(:waiting) }
  }
}

pub fn advance(wish: Vector, ms: Int) {
  if @phase == :waiting and controls.is_steering { @phase = :driving }
  if @phase != :driving { return }

  _ = @voyage.advance(@planet, wish, ms)
  if @voyage.lost_to is not none { show(:lost) }
}

// A new village follows in the tracks of the old.
pub fn set_out_again() {
  @voyage = Voyage { ..Voyage(@planet), roads: @voyage.roads }
  resume()
}

pub fn settle_new_planet() {
  @planet = Planet(u32(Random.below(1 << 32)))
  @voyage = Voyage(@planet)
  resume()
}
