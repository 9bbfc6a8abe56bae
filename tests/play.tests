// Stacks whose rods are loose, in bay 22 of the demo's ship.
import lashing { Container, Motion, Position, Reason, Report, Stack, Swing }
import ../src/samples { ship, ship_with }

const sea = Motion {
  roll: Swing { degrees: 22.0, period_s: 24.0 },
  pitch: Swing { degrees: 4.0, period_s: 12.0 },
  axis_m: 13.0,
}

fn stowed(row: Int, rods: Text?, tonnes: [Int], play_mm: F64, height_m: F64 = 2.591) -> Stack {
  containers = List.filled_by(tonnes.size, i => {
    Container { id: "{i}", tier: 82 + 2 * i, weight_kg: 1_000 * tonnes[i], height_m }
  })

  Stack { bay: 22, row, lashing: rods, containers, play_mm }
}

fn empties(row: Int, rods: Text?, play_mm: F64) -> Stack {
  stowed(row, rods, [4; 5], play_mm, 2.896)
}

fn solve(stacks: [Stack], design: Motion = sea) -> List<Report> {
  lashing.solve(ship(), design, stacks)
}

test "a play outside 0 to 50 mm is refused, even with no rods or no boxes" {
  play_mm = each(50.5, -1.0, 50.000_001, -1e-9, F64.nan(), F64.infinity())
  stack =
    each(empties(3, "bridge", play_mm), empties(3, none, play_mm), stowed(3, none, [], play_mm))
  expect solve([stack])[0].outcome == :unsolved(:bad_play)
}

test "a play at either end of its range is accepted" {
  expect solve([empties(3, "bridge", each(0.0, -0.0, 50.0))])[0].verdict() == :holds
}

test "any other fault comes before a bad play" {
  loose = empties(3, none, 50.5)
  (stack, design, reason) = each<(Stack, Motion, Reason)>(
    (loose, Motion { ..sea, axis_m: F64.nan() }, :bad_motion),
    (loose, Motion { ..sea, wind_m_per_s: -1.0 }, :bad_wind),
    (Stack { ..loose, row: 9 }, sea, :unknown_position),
    (Stack { ..loose, lashing: "tower" }, sea, :unknown_lashing("tower")),
    (Stack { ..loose, lashing: "bridge" }, sea, :lashing_not_for_row("bridge")),
    (stowed(3, none, [4, 4, 0, 4, 4], 50.5, 2.896), sea, :bad_weight(86)),
    (stowed(3, none, [4; 6], 50.5), sea, :no_limits(92)),
  )
  tables = ship_with([
    Position {
      bay: 22,
      row: 3,
      bottom_tier: 82,
      forward_m: 32.0,
      starboard_m: 5.0,
      above_keel_m: 22.0,
      length_m: 11.985,
      lashings: "deck",
    },
  ])
  expect lashing.solve(tables, design, [stack])[0].outcome == :unsolved(reason)
}
