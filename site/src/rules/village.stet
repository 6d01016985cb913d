// How the people aboard are faring.
import json { Json }
import ./ground { coldest_safe, hottest_safe }
import ./hauls { Building }

// A meter counts thousandths of a percent, so one unit a millisecond is one percent a second.
pub const full = 100_000
pub type Meter = Int where 0 <= it <= full

// The length of one step of the simulation, in milliseconds.
pub const longest_step = 25
pub type Step = Int where 1 <= it <= longest_step

// These are in percent a second.
const recovery = 2
const sunroom_recovery = 4
const hunger_harm = 3
const wading_harm = 6

pub const harvest_percent = 15
const granary_harvest_percent = 25

pub type Peril = heat | cold | wading | hunger
pub Peril is Json

pub data Village is Json { health: Meter = full, stores: Meter = full }

// It's rounded up, so that only an empty meter shows 0.
pub fn percent(meter: Meter) -> Int { meter.ceil_div(1000) }

// The most pressing of the things that are harming the village.
pub fn Village.peril(self, degrees: Int, is_borne: Bool) -> Peril? {
  claim (result is none) == (-10 <= degrees <= 40 and is_borne and @stores > 0)

  if degrees > hottest_safe { return :heat }
  if degrees < coldest_safe { return :cold }
  if not is_borne { return :wading }
  if @stores == 0 { :hunger } else { none }
}

// Just outside the band the harm is slight, so a quick dash is worth the risk.
fn exposure(degrees_beyond: Int) -> Int {
  if degrees_beyond > 0 { 1 + degrees_beyond / 4 } else { 0 }
}

// A halved harm is rounded up, so no building makes one harmless.
fn eased(harm: Int, is_halved: Bool) -> Int {
  if is_halved { harm.ceil_div(2) } else { harm }
}

pub fn Village.endure(edit self, degrees: Int, is_borne: Bool, buildings: [Building], ms: Step) {
  // A fed village on firm ground in the twilight comes to no harm, and any other village does,
  // whatever it has built.
  spec is_safe = -10 <= degrees <= 40 and is_borne and old @stores > 0
  claim if is_safe {
    @health > old @health or @health == full
  } else {
    @health < old @health or @health == 0
  }

  var harm = eased(exposure(degrees - hottest_safe), buildings.has(:sunshade))
  harm += eased(exposure(coldest_safe - degrees), buildings.has(:stove))
  if not is_borne { harm += eased(wading_harm, buildings.has(:pontoons)) }
  if @stores == 0 { harm += hunger_harm }
  mending = if buildings.has(:sunroom) { sunroom_recovery } else { recovery }
  change = if harm > 0 { -harm } else { mending }
  @health = (@health + change * ms).clamp(0, full)
  @stores = max(@stores - ms, 0)
}

pub fn Village.take_in_harvest(edit self, buildings: [Building]) {
  gain = if buildings.has(:granary) { granary_harvest_percent } else { harvest_percent }
  @stores = min(@stores + gain * 1000, full)
}
