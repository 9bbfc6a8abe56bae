// The ship, the seas and the stacks that the tests share.
import csv
import ../lashing { Container, Limits, Motion, Position, Report, Rod, Stack, Swing, Tables }

const limits_csv: Str = embed "../demo/ship/limits.csv"
const positions_csv: Str = embed "../demo/ship/positions.csv"
const rods_csv: Str = embed "../demo/ship/rods.csv"

// Returns the demo's ship, with these rods as well as her own.
pub fn ship(more_rods: [Rod] = []) -> Tables {
  Tables.of(
    csv.decode<Limits>(limits_csv, ','),
    csv.decode<Position>(positions_csv, ',', csv.RecordOptions { allow_missing: ["lashings"] }),
    csv.decode<Rod>(rods_csv, ',') + more_rods,
  )
}

// Returns the demo's ship, with these positions in place of her own.
pub fn ship_with(positions: [Position]) -> Tables {
  Tables.of(csv.decode<Limits>(limits_csv, ','), positions, csv.decode<Rod>(rods_csv, ','))
}

// Returns a row of bay 22 that's like the demo's own, but for where it is across the deck.
pub fn position(row: Int, starboard_m: F64) -> Position {
  Position {
    bay: 22,
    row,
    bottom_tier: 82,
    forward_m: 32.0,
    starboard_m,
    above_keel_m: 22.0,
    length_m: 11.985,
  }
}

// The demo's sea, which has no wind.
pub const sea = Motion {
  roll: Swing { degrees: 22.0, period_s: 24.0 },
  pitch: Swing { degrees: 4.0, period_s: 12.0 },
  axis_m: 13.0,
}

pub const gale = Motion { ..sea, wind_m_per_s: 40.0 }

// The periods are so long that only gravity counts, which keeps sums by hand short.
pub fn leaning(roll_degrees: F64, pitch_degrees: F64) -> Motion {
  Motion {
    roll: Swing { degrees: roll_degrees, period_s: 1e9 },
    pitch: Swing { degrees: pitch_degrees, period_s: 1e9 },
    axis_m: 12.0,
  }
}

// Its height is a round figure, for sums by hand.
pub fn box(tier: Int, weight_kg: Int = 20_000) -> Container {
  Container { id: "box {tier}", tier, weight_kg, height_m: 2.6 }
}

// Returns a stack on the centreline in bay 22.
pub fn amidships(lashing: Text?, containers: [Container]) -> Stack {
  Stack { bay: 22, row: 0, lashing, containers }
}

pub const high_cube_m = 2.896

// Returns a stack in bay 22 with boxes of these weights, from the bottom up.
pub fn stowed(
  row: Int,
  rods: Text?,
  weights_kg: [Int],
  height_m: F64 = 2.591,
  play_mm: F64 = 0.0,
  from_tier: Int = 82,
) -> Stack {
  containers = List.filled_by(weights_kg.size, i => {
    Container { ..box(from_tier + 2 * i, weights_kg[i]), height_m }
  })

  Stack { bay: 22, row, lashing: rods, containers, play_mm }
}

// Returns a stack of empty high cubes, on which the wind matters most.
pub fn empties(row: Int, rods: Text? = none, count: Int = 5, play_mm: F64 = 0.0) -> Stack {
  stowed(row, rods, List.filled(count, 4_000), high_cube_m, play_mm)
}

// Returns five boxes in row 1, which are close to their limits with `deck`.
pub fn laden(rods: Text, top_kg: Int = 13_000, play_mm: F64 = 0.0) -> Stack {
  stowed(1, rods, [26_000, 24_000, 22_000, 20_000, top_kg], play_mm: play_mm)
}

// Solves these stacks together, on the demo's ship.
pub fn solve_in(design: Motion, stacks: [Stack]) -> List<Report> {
  lashing.solve(ship(), design, stacks)
}

// Solves one stack by itself, in the demo's sea.
pub fn solve_alone(stack: Stack, tables: Tables = ship()) -> Report {
  [report] = lashing.solve(tables, sea, [stack]) else panic("one stack has one report")
  report
}
