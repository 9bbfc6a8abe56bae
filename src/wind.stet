// The wind's force on a container's side.
import ./motion { Motion, Roll }
import ./shelter { Band, Shelter }
import ./stack { Column, Level }

// A force straight across the deck. It acts at `centre`, as a share of the container's height.
pub data Wind { starboard_kn: F64 = 0.0, centre: F64 = 0.0 }

// The wind blows toward the side that the ship is rolled to.
pub fn Wind.on(level: Level, column: Column, shelter: Shelter, motion: Motion, roll: Roll) -> Wind {
  if motion.wind_m_per_s == 0.0 { return Wind {} }
  sheltered = match roll {
    :upright => return Wind {}
    :to_port => shelter.starboard
    :to_starboard => shelter.port
  }

  side = Band {
    bottom_m: column.above_keel_m + level.base_m,
    top_m: column.top_above_keel_m(level),
  }

  full_kn = pressure_kn_per_m2(motion.wind_m_per_s) * column.length_m * level.container.height_m
  covered = side.overlap(sheltered)
  if covered.is_empty() {
    return Wind { starboard_kn: roll.sign * full_kn, centre: 0.5 }
  }

  // The wind may pass both under and over a neighbour. These are shares of the container's height.
  under = (covered.bottom_m - side.bottom_m) / level.container.height_m
  over = (side.top_m - covered.top_m) / level.container.height_m
  exposed = under + over
  if exposed == 0.0 { return Wind {} }

  centre = (under * under / 2.0 + over * (1.0 - over / 2.0)) / exposed
  Wind { starboard_kn: roll.sign * full_kn * exposed, centre }
}

fn pressure_kn_per_m2(m_per_s: F64) -> F64 { 0.0006125 * m_per_s * m_per_s }
