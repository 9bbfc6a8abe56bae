// The wind's force on a container's side.
import ./motion { Motion, Roll }
import ./shelter { Band, Shelter }
import ./stack { Column, Level }

// A force straight across the deck. It acts at `centre`, as a share of the container's height.
pub data Wind { starboard_kn: F64 = 0.0, centre: F64 = 0.0 }

// The wind blows toward the side that the ship is rolled to.
pub fn Wind.on(level: Level, column: Column, shelter: Shelter, motion: Motion, roll: Roll) -> Wind {
  claim is_wind_on(result.starboard_kn.abs(), level, column, shelter, motion, roll)

  if motion.wind_m_per_s == 0.0 { return Wind {} }
  sheltered = match roll {
    :upright => return Wind {}
    :to_port => shelter.starboard
    :to_starboard => shelter.port
  }

  Exposure { height_m, centre } = Exposure.of(level, column, sheltered)
  kn = force_kn(motion.wind_m_per_s, column.length_m, height_m)
  proof force_is_near(
    motion.wind_m_per_s,
    column.length_m,
    height_m,
    exposed_m(level, column, sheltered),
  )
  Wind { starboard_kn: if roll is :to_port { -kn } else { kn }, centre }
}

fn force_kn(m_per_s: F64, length_m: F64, height_m: F64) -> F64 {
  0.0006125 * m_per_s * m_per_s * length_m * height_m
}

// The part of a container's side that isn't sheltered.
data Exposure { height_m: F64, centre: F64 }

fn Exposure.of(level: Level, column: Column, sheltered: Band) -> Exposure {
  claim if has_usual_sizes(level, column) { result.height_m >= 0.0 }
  claim if has_usual_sizes(level, column) {
    (result.height_m - exposed_m(level, column, sheltered)).abs() <= 1e-11
  }

  whole_m = level.container.height_m
  side = Band {
    bottom_m: column.above_keel_m + level.base_m,
    top_m: column.top_above_keel_m(level),
  }

  covered = side.overlap(sheltered)
  if covered.is_empty() { return Exposure { height_m: whole_m, centre: 0.5 } }

  // The wind may pass both under and over a neighbour.
  under_m = covered.bottom_m - side.bottom_m
  over_m = side.top_m - covered.top_m
  height_m = under_m + over_m
  prove if has_usual_sizes(level, column) {
    -1001.0 <= side.bottom_m <= covered.bottom_m < covered.top_m <= side.top_m <= 3001.0
  }

  prove if has_usual_sizes(level, column) {
    (height_m - (whole_m - (covered.top_m - covered.bottom_m))).abs() <= 1e-11
  }

  if height_m == 0.0 { return Exposure { height_m, centre: 0.5 } }

  centre_m = under_m / height_m * (under_m / 2.0) + over_m / height_m * (whole_m - over_m / 2.0)
  Exposure { height_m, centre: centre_m / whole_m }
}

// The definitions below are for claims.

pub spec fn is_wind_on(
  kn: F64,
  level: Level,
  column: Column,
  shelter: Shelter,
  motion: Motion,
  roll: Roll,
) -> Bool {
  opaque

  speed = motion.wind_m_per_s
  if speed == 0.0 or roll is :upright { return kn == 0.0 }
  spared = if roll is :to_starboard { shelter.port } else { shelter.starboard }
  if 0.0 <= speed <= 100.0 and has_usual_sizes(level, column) {
    (kn - 0.0006125 * speed * speed * column.length_m * exposed_m(level, column, spared)).abs()
      <= 1e-6
  }
}

// Rounding only has a limit if the numbers do.
pub spec fn has_usual_sizes(level: Level, column: Column) -> Bool {
  0.0 <= column.length_m <= 1000.0
    and -1000.0 <= column.above_keel_m <= 1000.0
    and 0.0 <= level.base_m <= 1000.0
    and 0.0 <= level.container.height_m <= 1000.0
}

// How much of the container's height is outside the band.
pub spec fn exposed_m(level: Level, column: Column, spared: Band) -> F64 {
  claim if has_usual_sizes(level, column) { result <= 1000.0 }

  whole_m = level.container.height_m
  from_m = max(column.above_keel_m + level.base_m, spared.bottom_m)
  to_m = min(column.above_keel_m + (level.base_m + whole_m), spared.top_m)
  if from_m < to_m { whole_m - (to_m - from_m) } else { whole_m }
}

proof fn force_is_near(speed: F64, length_m: F64, height_m: F64, exact_m: F64) {
  claim if 0.0 <= speed <= 100.0
      and 0.0 <= length_m <= 1000.0
      and 0.0 <= height_m
      and exact_m <= 1000.0
      and (height_m - exact_m).abs() <= 1e-11 {
    (
      force_kn(speed, length_m, height_m).abs() - 0.0006125 * speed * speed * length_m * exact_m
    ).abs() <= 1e-6
  }
}

// A band with no height in it spares a container nothing.
pub proof fn empty_band_is_no_shelter(
  kn: F64,
  level: Level,
  column: Column,
  shelter: Shelter,
  motion: Motion,
  roll: Roll,
) {
  spec spared = if roll is :to_starboard { shelter.port } else { shelter.starboard }

  claim if is_wind_on(kn, level, column, shelter, motion, roll)
      and (motion.wind_m_per_s == 0.0 or spared.is_empty()) {
    is_wind_on(kn, level, column, Shelter {}, motion, roll)
  }

  prove if spared.is_empty() {
    identical(exposed_m(level, column, spared), level.container.height_m)
  }

  prove identical(exposed_m(level, column, Band {}), level.container.height_m)
}
