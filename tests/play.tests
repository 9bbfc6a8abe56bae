// Stacks whose rods are loose, in bay 22 of the demo's ship.
import lashing { Container, End, Motion, Position, Reason, Report, Stack, Swing }
import ../src/results { containers_of, flagged, fore_and_aft_rods, post, uplift, worst }
import ../src/samples { ship, ship_with }

const sea = Motion {
  roll: Swing { degrees: 22.0, period_s: 24.0 },
  pitch: Swing { degrees: 4.0, period_s: 12.0 },
  axis_m: 13.0,
}

fn stowed(row: Int, rods: Text?, tonnes: [Int], play_mm: F64, height_m: F64 = 2.591) -> Stack {
  containers = List.filled_by(tonnes.size, i => {
    Container { id: "{i}", tier: 82 + 2 * i, weight_kg: 1_000 * tonnes[i], height_m }
  })

  Stack { bay: 22, row, lashing: rods, containers, play_mm }
}

fn empties(row: Int, rods: Text?, play_mm: F64) -> Stack {
  stowed(row, rods, [4; 5], play_mm, 2.896)
}

fn solve(stacks: [Stack], design: Motion = sea) -> List<Report> {
  lashing.solve(ship(), design, stacks)
}

// Counts the rods that are reported as slack, and with 0 kN, in one of the nine attitudes.
fn slack_count(report: Report, case: Int) -> Int {
  containers_of(report).sum(box => box.cases[case].loads.count(load => {
    load.part is :rod(name) and box.cases[case].slack_rods.has(name) and load.kn == 0.0
  }))
}

const heavy_tonnes = [26, 24, 22, 20, 13]

test "two millimetres of play overload a stack that holds without it" {
  [tight, loose] =
    solve([0.0, 2.0].map(mm => stowed(1, "deck", heavy_tonnes, mm))) else panic("two plans")
  expect tight.verdict() == :holds
    and fore_and_aft_rods(tight) == "73.4 115.5"
    and uplift(tight) == "229.1"
  expect loose.verdict() == :overloaded
  expect fore_and_aft_rods(loose) == "55.0 109.0" and uplift(loose) == "257.6"
  expect flagged(loose) == [(82, :twistlock(:fore_port)), (82, :twistlock(:fore_starboard))]
}

test "the same boxes hold from a bridge, whose loose rods are slack when the ship is upright" {
  report = solve([stowed(1, "bridge", heavy_tonnes, 2.0)])[0]
  expect report.verdict() == :holds and fore_and_aft_rods(report) == "71.6 106.3"
  expect uplift(report) == "125.0" and post(report) == "707.4"
  for case, forces in containers_of(report)[0].cases {
    expect slack_count(report, case) == if forces.attitude.roll is :upright { 8 } else { 4 }
  }
}

test "rods that never take up their play leave the stack on its twistlocks" {
  tonnes = [28, 26, 24, 20]
  [loose, bare] =
    solve([stowed(1, "deck", tonnes, 50.0), stowed(1, none, tonnes, 0.0)]) else panic("two plans")
  for case in 0..9 {
    expect slack_count(loose, case) == 8
    for i, box in containers_of(loose) {
      (own, unlashed) = (box.cases[case], containers_of(bare)[i].cases[case])
      expect own.loads.filter(load => load.part is not :rod(_)) == unlashed.loads
      expect own.feet == unlashed.feet
    }
  }

  expect loose.verdict() == :overloaded and uplift(loose) == "229.1"
  expect flagged(loose) == [(82, :end_frame(:fore)), (82, :end_frame(:aft))]
  for end in End.all {
    expect worst(loose, part => part == :end_frame(end)) == "167.4"
  }
}

test "play adds to the uplift in a gale" {
  gale = Motion { ..sea, wind_m_per_s: 40.0 }
  tight = solve([empties(3, "bridge", 0.0)], gale)[0]
  expect tight.verdict() == :holds and uplift(tight) == "213.0"

  loose = solve([empties(3, "bridge", 1.5)], gale)[0]
  expect loose.verdict() == :holds
    and fore_and_aft_rods(loose) == "42.1 72.1"
    and uplift(loose) == "244.1"
}

test "play has no effect on a stack with no rods fitted" {
  report = solve([empties(3, none, 20.0)])[0]
  expect report.verdict() == :holds and uplift(report) == "94.9"
  expect report == solve([empties(3, none, 0.0)])[0]

  // One box is too low for the bridge's rods.
  expect solve([stowed(3, "bridge", [20], 20.0)]) == solve([stowed(3, "bridge", [20], 0.0)])
}

test "a play outside 0 to 50 mm is refused, even with no rods or no boxes" {
  play_mm = each(50.5, -1.0, 50.000_001, -1e-9, F64.nan(), F64.infinity())
  stack =
    each(empties(3, "bridge", play_mm), empties(3, none, play_mm), stowed(3, none, [], play_mm))
  expect solve([stack])[0].outcome == :unsolved(:bad_play)
}

test "a play at either end of its range is accepted" {
  expect solve([empties(3, "bridge", each(0.0, -0.0, 50.0))])[0].verdict() == :holds
}

test "any other fault comes before a bad play" {
  loose = empties(3, none, 50.5)
  (stack, design, reason) = each<(Stack, Motion, Reason)>(
    (loose, Motion { ..sea, axis_m: F64.nan() }, :bad_motion),
    (loose, Motion { ..sea, wind_m_per_s: -1.0 }, :bad_wind),
    (Stack { ..loose, row: 9 }, sea, :unknown_position),
    (Stack { ..loose, lashing: "tower" }, sea, :unknown_lashing("tower")),
    (Stack { ..loose, lashing: "bridge" }, sea, :lashing_not_for_row("bridge")),
    (stowed(3, none, [4, 4, 0, 4, 4], 50.5, 2.896), sea, :bad_weight(86)),
    (stowed(3, none, [4; 6], 50.5), sea, :no_limits(92)),
    (Stack { ..loose, containers: loose.containers + loose.containers }, sea, :repeated_tier(82)),
    (Stack { ..loose, containers: loose.containers[1..] }, sea, :nothing_below(84)),
  )
  tables = ship_with([
    Position {
      bay: 22,
      row: 3,
      bottom_tier: 82,
      forward_m: 32.0,
      starboard_m: 5.0,
      above_keel_m: 22.0,
      length_m: 11.985,
      lashings: "deck",
    },
  ])
  expect lashing.solve(tables, design, [stack])[0].outcome == :unsolved(reason)
}

// Halving the gap ends at the very play that a rod is drawn out by, give or take rounding.
test "a search for the play at which the rods go slack is never refused" {
  (rods, tonnes) = (each("deck", "bridge"), List.filled(3, each(2..=12)))
  taut_count = each(2, 4)
  var low_mm = 0.0, high_mm = 50.0
  for _ in 0..64 {
    middle_mm = (low_mm + high_mm) / 2.0
    report = solve([stowed(1, rods, tonnes, middle_mm)])[0]
    expect report.verdict() == :holds
    if 8 - slack_count(report, 3) >= taut_count { low_mm = middle_mm } else { high_mm = middle_mm }
  }

  expect 0.0 < low_mm < 50.0
}
