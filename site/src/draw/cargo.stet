// The loads and the buildings, as they stand on the crawler. The houses have the deck, so a load
// rides on a rack at the stern, and the buildings stand over the tracks and the bow.
import ../rules/hauls { Building, Haul, Hauls }
import ./blocks { Block, box, roof, room, tower }

const timber = 0x6a4630
const steel = 0xa8c0dc
const bronze = 0xc8801c
const clay = 0xc85a30
const bone = 0xfff8ec
const glass = 0x70f0ff

pub fn model_of(hauls: Hauls) -> List<Block> {
  var model = hauls.buildings().flat_map(building_model)
  if hauls.aboard() is some(haul) {
    model.push(box((-8.4, 0.0, 1.9), (5.6, 7.6, 0.6), timber))
    model.append(load_model(haul))
  }

  model
}

// Each has the color of what it builds, and a shape of its own.
fn load_model(haul: Haul) -> List<Block> {
  match haul {
    :plates => [0.0, 1.0, 2.0].map(level => {
      box(
        (-8.6 + 0.3 * level, 0.0, 2.5 + 0.9 * level),
        (4.4 - 0.6 * level, 7.0 - level, 0.6),
        steel,
      )
    })
    :bronze => [
      tower((-8.6, 0.0, 2.5), (4.6, 4.6, 3.6), bronze, 0.45),
      box((-8.6, 0.0, 6.1), (0.9, 0.9, 0.9), bronze),
    ]
    :jars => [-2.5, 0.0, 2.5].flat_map(y => [
      tower((-8.8, y, 2.5), (1.3, 1.3, 1.5), clay, 1.7),
      tower((-8.8, y, 4.0), (2.2, 2.2, 1.3), clay, 0.4),
    ])
    :bones => [-10.2, -8.6, -7.0].map(x => roof((x, 0.0, 2.5), (0.9, 10.0, 1.6), bone))
    :lenses => [-1.9, 1.9].flat_map(y => [
      tower((-8.6, y, 2.5), (0.6, 0.6, 1.2), glass, 5.5),
      tower((-8.6, y, 3.7), (3.3, 3.3, 0.8), glass, 0.4),
    ])
  }
}

fn building_model(building: Building) -> List<Block> {
  match building {
    :sunshade => [
      box((6.0, 3.6, 1.9), (0.5, 0.5, 6.1), timber),
      box((6.0, -3.6, 1.9), (0.5, 0.5, 6.1), timber),
      tower((7.6, 0.0, 8.0), (4.2, 12.0, 1.0), steel, 0.75),
    ]
    :stove => [
      room((2.0, -5.2, 3.0), (3.0, 3.0, 2.4), 0x3a2c30),
      tower((2.0, -5.2, 5.4), (3.4, 3.4, 1.5), bronze, 0.35),
      box((2.0, -5.2, 6.9), (1.1, 1.1, 2.2), bronze),
    ]
    :granary => [
      tower((2.0, 5.2, 3.0), (2.6, 2.6, 4.4), clay, 1.2),
      tower((2.0, 5.2, 7.4), (3.8, 3.8, 2.4), 0xf0d878, 0.0),
    ]
    :pontoons => [6.6, -6.6].map(y => tower((0.0, y, 0.0), (15.0, 2.4, 1.6), bone, 0.8))
    :sunroom => [
      box((-3.8, -5.2, 3.0), (3.6, 3.2, 1.6), glass),
      tower((-3.8, -5.2, 4.6), (3.6, 3.2, 1.8), glass, 0.2),
    ]
  }
}
