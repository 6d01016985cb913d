// The places that the village sets out to chart. Every planet has them all, at these latitudes.
import json { Json }
import ./ground { Material }

// `setting` is what lies round the landmark. So some can be reached only over ice, and some only
// over baked mud.
pub table Landmark | title: Str            | latitude: F64 | setting: Material {
  landfall         | "First Landfall"      | 14.0          | :meadow
  bell             | "Drowned Bell"        | 30.0          | :lake
  kiln             | "Old Kiln"            | 4.0           | :mud
  stones           | "Singing Stones"      | -22.0         | :meadow
  lighthouse       | "Stranded Lighthouse" | -42.0         | :lake
  ribs             | "Giant's Ribs"        | -12.0         | :mud
  observatory      | "Blind Observatory"   | 54.0          | :scree
  north_spindle    | "North Spindle"       | 90.0          | :scree
  south_spindle    | "South Spindle"       | -90.0         | :scree
}

pub Landmark is Json

pub fn Landmark.is_pole(self) -> Bool { @latitude.abs() == 90.0 }

// What the atlas says of a landmark, once it's charted.
pub table note(landmark: Landmark) -> Str {
  :landfall      => "The ship that brought us. It stood still for one night."
  :bell          => "It rings once a year, as the ice closes round it."
  :kiln          => "Leave clay here at dusk, and it's pottery by the next."
  :stones        => "They hum as they cool, each on its own note."
  :lighthouse    => "Someone once expected ships."
  :ribs          => "Whatever it was, it was heading west too."
  :observatory   => "Built by people who wanted to see the stars. They saw them."
  :north_spindle => "The sun walks all round the horizon, and never sets."
  :south_spindle => "We could rest here forever, if only something grew."
}
