// Stacks whose rods are loose, in bay 22 of the demo's ship.
import lashing { End, Motion, Position, Reason, Report, Stack }
import ../src/results { containers_of, flagged, fore_and_aft_rods, post, uplift, worst }
import ../src/samples {
  empties, gale, high_cube_m, laden, position, sea, ship_with, solve_alone, solve_in, stowed,
}

// Counts the rods that are reported as slack, and with 0 kN, in one of the nine attitudes.
fn slack_count(report: Report, case: Int) -> Int {
  containers_of(report).sum(box => box.cases[case].loads.count(load => {
    load.part is :rod(name) and box.cases[case].slack_rods.has(name) and load.kn == 0.0
  }))
}

test "two millimetres of play overload a stack that holds without it" {
  [tight, loose] =
    solve_in(sea, [laden("deck"), laden("deck", play_mm: 2.0)]) else panic("two plans")
  expect tight.verdict() == :holds
    and fore_and_aft_rods(tight) == "73.4 115.5"
    and uplift(tight) == "229.1"
  expect loose.verdict() == :overloaded
  expect fore_and_aft_rods(loose) == "55.0 109.0" and uplift(loose) == "257.6"
  expect flagged(loose) == [(82, :twistlock(:fore_port)), (82, :twistlock(:fore_starboard))]
}

test "the same boxes hold from a bridge, whose loose rods are slack when the ship is upright" {
  report = solve_alone(laden("bridge", play_mm: 2.0))
  expect report.verdict() == :holds and fore_and_aft_rods(report) == "71.6 106.3"
  expect uplift(report) == "125.0" and post(report) == "707.4"
  for case, forces in containers_of(report)[0].cases {
    expect slack_count(report, case) == if forces.attitude.roll is :upright { 8 } else { 4 }
  }
}

test "rods that never take up their play leave the stack on its twistlocks" {
  weights_kg = [28_000, 26_000, 24_000, 20_000]
  plans = [stowed(1, "deck", weights_kg, play_mm: 50.0), stowed(1, none, weights_kg)]
  [loose, bare] = solve_in(sea, plans) else panic("two plans")
  for case in 0..9 {
    expect slack_count(loose, case) == 8
    for i, box in containers_of(loose) {
      (own, unlashed) = (box.cases[case], containers_of(bare)[i].cases[case])
      expect own.loads.filter(load => load.part is not :rod(_)) == unlashed.loads
      expect own.feet == unlashed.feet
    }
  }

  expect loose.verdict() == :overloaded and uplift(loose) == "229.1"
  expect flagged(loose) == [(82, :end_frame(:fore)), (82, :end_frame(:aft))]
  for end in End.all {
    expect worst(loose, part => part == :end_frame(end)) == "167.4"
  }
}

test "play adds to the uplift in a gale" {
  tight = solve_in(gale, [empties(3, "bridge", play_mm: 0.0)])[0]
  expect tight.verdict() == :holds and uplift(tight) == "213.0"

  loose = solve_in(gale, [empties(3, "bridge", play_mm: 1.5)])[0]
  expect loose.verdict() == :holds
    and fore_and_aft_rods(loose) == "42.1 72.1"
    and uplift(loose) == "244.1"
}

test "in a gale and partly sheltered, the loose rods at the door end take the most" {
  (doors, rods, lifted, pressed) =
    each((End.aft, "37.3 87.0", "211.4", "510.2"), (End.fore, "87.0 37.3", "194.9", "509.5"))
  var loose = stowed(3, "deck", [20_000, 20_000, 10_000, 4_000], high_cube_m, play_mm: 2.0)
  for edit container in loose.containers { container.doors = doors }

  report = solve_in(gale, [stowed(1, "deck", [20_000; 3]), loose])[1]
  expect report.verdict() == :holds and fore_and_aft_rods(report) == rods
  expect uplift(report) == lifted and post(report) == pressed
}

test "play has no effect on a stack with no rods fitted" {
  report = solve_alone(empties(3, none, play_mm: 20.0))
  expect report.verdict() == :holds and uplift(report) == "94.9"
  expect report == solve_alone(empties(3, none, play_mm: 0.0))

  // One box is too low for the bridge's rods.
  low = stowed(3, "bridge", [20_000])
  expect solve_alone(Stack { ..low, play_mm: 20.0 }) == solve_alone(low)
}

test "a play outside 0 to 50 mm is refused, even with no rods or no boxes" {
  play_mm = each(50.5, -1.0, 50.000_001, -1e-9, F64.nan(), F64.infinity())
  stack = each(empties(3, "bridge"), empties(3, none), stowed(3, none, []))
  expect solve_alone(Stack { ..stack, play_mm }).outcome == :unsolved(:bad_play)
}

test "a play at either end of its range is accepted" {
  expect solve_alone(empties(3, "bridge", play_mm: each(0.0, -0.0, 50.0))).verdict() == :holds
}

test "any other fault comes before a bad play" {
  loose = empties(3, none, play_mm: 50.5)
  (stack, design, reason) = each<(Stack, Motion, Reason)>(
    (loose, Motion { ..sea, axis_m: F64.nan() }, :bad_motion),
    (loose, Motion { ..sea, wind_m_per_s: -1.0 }, :bad_wind),
    (Stack { ..loose, row: 9 }, sea, :unknown_position),
    (Stack { ..loose, lashing: "tower" }, sea, :unknown_lashing("tower")),
    (Stack { ..loose, lashing: "bridge" }, sea, :lashing_not_for_row("bridge")),
    (stowed(3, none, [4_000, 4_000, 0, 4_000, 4_000], high_cube_m, 50.5), sea, :bad_weight(86)),
    (stowed(3, none, [4_000; 6], play_mm: 50.5), sea, :no_limits(92)),
    (Stack { ..loose, containers: loose.containers + loose.containers }, sea, :repeated_tier(82)),
    (Stack { ..loose, containers: loose.containers[1..] }, sea, :nothing_below(84)),
  )
  tables = ship_with([Position { ..position(3, 5.0), lashings: "deck" }])
  expect lashing.solve(tables, design, [stack])[0].outcome == :unsolved(reason)
}

// Halving the gap ends at the very play that a rod is drawn out by, give or take rounding.
test "a search for the play at which the rods go slack is never refused" {
  (rods, weights_kg) = (each("deck", "bridge"), List.filled(3, 1_000 * each(2..=12)))
  taut_count = each(2, 4)
  var low_mm = 0.0, high_mm = 50.0
  for _ in 0..64 {
    middle_mm = (low_mm + high_mm) / 2.0
    report = solve_alone(stowed(1, rods, weights_kg, play_mm: middle_mm))
    expect report.verdict() == :holds
    if 8 - slack_count(report, 3) >= taut_count { low_mm = middle_mm } else { high_mm = middle_mm }
  }

  expect 0.0 < low_mm < 50.0
}
