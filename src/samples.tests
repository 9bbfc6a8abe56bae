// The ship and the containers that the tests share.
import csv
import ./motion { Motion, Swing }
import ./stack { Container, Stack }
import ./tables { Limits, Position, Rod, Tables }

const limits_csv: Str = embed "../demo/ship/limits.csv"
const positions_csv: Str = embed "../demo/ship/positions.csv"
const rods_csv: Str = embed "../demo/ship/rods.csv"

// Returns the demo's ship, with these rods as well as her own.
pub fn ship(more_rods: [Rod] = []) -> Tables {
  Tables.of(
    csv.decode<Limits>(limits_csv, ','),
    csv.decode<Position>(positions_csv, ',', csv.RecordOptions { allow_missing: ["lashings"] }),
    csv.decode<Rod>(rods_csv, ',') + more_rods,
  )
}

// Returns the demo's ship, with these positions in place of her own.
pub fn ship_with(positions: [Position]) -> Tables {
  Tables.of(csv.decode<Limits>(limits_csv, ','), positions, csv.decode<Rod>(rods_csv, ','))
}

pub fn box(tier: Int, weight_kg: Int = 20_000) -> Container {
  Container { id: "box {tier}", tier, weight_kg, height_m: 2.6 }
}

// Returns a stack on the centreline in bay 22.
pub fn amidships(lashing: Text?, containers: [Container]) -> Stack {
  Stack { bay: 22, row: 0, lashing, containers }
}

// The periods are so long that only gravity counts, which keeps sums by hand short.
pub fn leaning(roll_degrees: F64, pitch_degrees: F64) -> Motion {
  Motion {
    roll: Swing { degrees: roll_degrees, period_s: 1e9 },
    pitch: Swing { degrees: pitch_degrees, period_s: 1e9 },
    axis_m: 12.0,
  }
}
