// The wind's force on a container's side.
import ./motion { Motion, Roll }
import ./stack { Column, Level }

// A force straight across the deck. It acts at `centre`, as a share of the container's height.
pub data Wind { starboard_kn: F64 = 0.0, centre: F64 = 0.0 }

// The wind blows toward the side that the ship is rolled to.
pub fn Wind.on(level: Level, column: Column, motion: Motion, roll: Roll) -> Wind {
  if roll is :upright or motion.wind_m_per_s == 0.0 { return Wind {} }

  kn = pressure_kn_per_m2(motion.wind_m_per_s) * column.length_m * level.container.height_m
  Wind { starboard_kn: roll.sign * kn, centre: 0.5 }
}

fn pressure_kn_per_m2(m_per_s: F64) -> F64 { 0.0006125 * m_per_s * m_per_s }
