// Stacks in a gale, in bay 22 of the demo's ship. From port to starboard, its rows are 4, 2, 0, 1
// and 3, and they're 2.5 m apart.
import lashing { Container, Motion, Position, Report, Roll, Stack, Swing }
import ../src/results { is_rod, is_twistlock, post, racking, uplift, winds, worst, worst_with_tier }
import ../src/samples {
  empties, gale, high_cube_m, position, sea, ship, ship_with, solve_alone, solve_in, stowed,
}

const bare = "34.0 34.0 34.0 34.0 34.0"
const spared = "0 0 0 0 0"

test "five empties that hold in the sea alone are overloaded in a gale" {
  still = solve_alone(empties(3))
  expect still.verdict() == :holds and uplift(still) == "94.9" and post(still) == "185.6"
  expect winds(still, each(Roll.all)) == spared

  report = solve_in(gale, [empties(3)])[0]
  expect winds(report, :to_port) == bare and winds(report, :to_starboard) == bare
  expect winds(report, :upright) == spared
  expect report.verdict() == :overloaded
  expect uplift(report) == "367.4" and post(report) == "458.2" and racking(report) == "113.2"
  expect worst_with_tier(report, is_twistlock) == "367.4 kN in tier 82"
}

test "the wind blows even if the roll is 0°" {
  level = Swing { degrees: 0.0, period_s: 12.0 }
  design = Motion { ..sea, roll: level, pitch: level, wind_m_per_s: 60.0 }
  report = solve_in(design, [empties(0, count: 1)])[0]
  expect winds(report, :to_port) == "76.5" and winds(report, :to_starboard) == "76.5"
  expect report.verdict() == :holds
  expect uplift(report) == "14.7" and post(report) == "34.3" and racking(report) == "19.1"
}

test "a stack between two as high takes no wind, but two rows away is no shelter" {
  report = solve_in(gale, [empties(0), empties(1), empties(3)])[1]
  expect winds(report, each(Roll.all)) == spared
  expect report.verdict() == :holds and uplift(report) == "94.6"
  expect report == solve_alone(empties(1))

  apart = solve_in(gale, [empties(0), empties(3), empties(4)])[0]
  expect winds(apart, :to_port) == bare and winds(apart, :to_starboard) == bare
  expect apart.verdict() == :overloaded and uplift(apart) == "366.8"
}

test "a lower neighbour shelters part of a box, on its own side alone" {
  report = solve_in(gale, [
    stowed(3, "deck", [20_000, 20_000, 10_000, 4_000], high_cube_m),
    stowed(1, "deck", [20_000, 20_000, 20_000]),
  ])[0]
  expect winds(report, :to_starboard) == "0 0 10.7 34.0"
  expect winds(report, :to_port) == "34.0 34.0 34.0 34.0"
  expect report.verdict() == :holds
  expect worst(report, is_rod) == "94.2" and post(report) == "509.9"
  expect uplift(report, [:port]) == "121.0" and uplift(report, [:starboard]) == "180.6"
}

test "of two plans for the next row, only what both cover counts, in any order" {
  (count, kns, lifted) = each((2, "0 0 34.0 34.0 34.0", "323.5"), (0, bare, "367.1"))
  var stacks = [empties(0), empties(1), empties(3), empties(3, count: count)]
  for i in 1..4 { stacks.swap(i, each(0..=i)) }

  report = solve_in(gale, stacks).first_where(each => each.row == 1) else panic("it was passed in")
  expect winds(report, :to_port) == kns and report.verdict() == :overloaded
  expect uplift(report, [:starboard]) == lifted and uplift(report, [:port]) == "93.9"
}

test "a neighbour that's refused for its boxes or its lashing covers nothing" {
  (refused, reason) = each<(Stack, lashing.Reason)>(
    (stowed(3, none, [4_000, 4_000, 0, 4_000, 4_000], high_cube_m), :bad_weight(86)),
    (stowed(3, none, [4_000, 4_000, 4_000, 4_000, 4], high_cube_m), :bad_weight(90)),
    (empties(3, "tower"), :unknown_lashing("tower")),
  )
  reports = solve_in(gale, [empties(0), empties(1), refused])
  expect reports[2].outcome == :unsolved(reason)
  expect winds(reports[1], :to_port) == bare and winds(reports[1], :to_starboard) == spared
  expect reports[1].verdict() == :overloaded and uplift(reports[1]) == "367.1"
}

test "a neighbour with loose rods shelters, unless it's refused for its play" {
  loose = empties(3, "bridge", play_mm: 1.5)
  sheltered = solve_in(gale, [empties(0), empties(1), loose])[1]
  expect winds(sheltered, each(Roll.all)) == spared
  expect sheltered.verdict() == :holds and uplift(sheltered) == "94.6"

  reports = solve_in(gale, [empties(0), empties(1), Stack { ..loose, play_mm: -1.0 }])
  expect reports[2].outcome == :unsolved(:bad_play)
  expect reports[1].verdict() == :overloaded and uplift(reports[1]) == "367.1"
}

test "a neighbour that's unsolved only by its forces still shelters" {
  reports = solve_in(gale, [empties(1), stowed(3, none, [4_000, 4_000], 1e308)])
  expect reports[1].outcome == :unsolved(:overflow)
  expect winds(reports[0], :to_port) == spared
}

test "the wind passes under a neighbour on a pedestal" {
  pedestal = Position { ..position(5, 7.5), bottom_tier: 84, above_keel_m: 24.6 }
  raised = Container { id: "raised", tier: 84, weight_kg: 4_000, height_m: 2.591 }
  report = lashing.solve(ship_with([position(1, 2.5), position(3, 5.0), pedestal]), gale, [
    empties(3, count: 3),
    empties(1, count: 3),
    Stack { ..empties(5), containers: [raised] },
  ])[0]
  expect winds(report, :to_port) == "30.5 7.1 34.0" and winds(report, :to_starboard) == "0 0 0"
  expect report.verdict() == :holds and post(report) == "147.7"
  expect uplift(report, [:starboard]) == "94.1" and uplift(report, [:port]) == "21.4"
}

test "the wind passes under and over a flat, and acts between the two strips" {
  flat = Stack {
    ..empties(5),
    containers: [Container { id: "flat", tier: 82, weight_kg: 4_000, height_m: 1.0 }],
  }

  tables = ship_with([position(3, 5.0), Position { ..position(5, 7.5), above_keel_m: 22.5 }])
  level = Swing { degrees: 0.0, period_s: 12.0 }
  report = lashing.solve(tables, Motion { ..gale, roll: level, pitch: level }, [
    stowed(3, none, [4_000], 3.0),
    flat,
  ])[0]

  // It's 11.745 kN on each metre: 0.5 m centred 0.25 m up, and 1.5 m centred 2.25 m up. So each
  // end tips by 11.745 × 3.5 / 2 / 2.259 = 9.10 kN, and each corner bears 9.81 kN of weight.
  expect winds(report, :to_port) == "23.5"
  expect worst(report, part => part == :corner_post(:aft_port)) == "18.9"
}

// Row 9 is clear ahead of the others, so it takes the shelter away just if it's a neighbour.
test "a neighbour is more than 0 m away, and needn't be abreast" {
  (starboard_m, kns) = each((1.4, spared), (1.401, bare))
  ahead = Position { ..position(9, starboard_m), forward_m: 44.5 }
  tables = ship_with([position(1, 1.4), position(3, 3.9), ahead])
  report = lashing.solve(tables, gale, [empties(1), empties(3), empties(9)])[0]
  expect winds(report, :to_port) == kns and winds(report, :to_starboard) == bare
}

test "a neighbour is at most 3 m away, and no shorter" {
  (other, kns) = each(
    (position(9, 3.659), spared),
    (position(9, 4.4), spared),  // The difference is rounded to more than 3.
    (position(9, 4.401), bare),
    (Position { ..position(9, 3.9), length_m: 11.984 }, bare),
    (Position { ..position(9, 3.9), length_m: 13.513 }, spared),
  )
  report = lashing.solve(ship_with([position(1, 1.4), other]), gale, [empties(1), empties(9)])[0]
  expect winds(report, :to_port) == kns and winds(report, :to_starboard) == bare
}

// Solves row 1, with five empties in it and in each of rows 0 and 3.
fn between_empties(row_1: Position, row_3: Position) -> Report {
  tables = ship_with([position(0, 0.0), row_1, row_3])
  lashing.solve(tables, gale, [empties(0), empties(1), empties(3)])[1]
}

test "a neighbour that's further forward or aft covers nothing" {
  shifted = Position { ..position(3, 5.0), forward_m: each(38.0, 26.0, 32.1) }
  report = between_empties(position(1, 2.5), shifted)
  expect winds(report, :to_port) == bare and winds(report, :to_starboard) == spared
  expect report.verdict() == :overloaded and uplift(report) == "367.1"
}

test "a short stack is sheltered until one of its ends sticks out" {
  (forward_m, kns, lifted) = each(
    (35.066, spared, "101.3"),
    (28.934, spared, "100.7"),
    (35.1, "16.6 16.6 16.6 16.6 16.6", "234.4"),
  )
  short = Position { ..position(1, 2.5), forward_m, length_m: 5.853 }
  report = between_empties(short, position(3, 5.0))
  expect winds(report, :to_port) == kns and winds(report, :to_starboard) == kns
  expect report.verdict() == :holds and uplift(report) == lifted
}

test "an end may stick out by a billionth of a metre, but a neighbour may be no shorter at all" {
  (row_3, way) = (position(3, 5.0), each(1.0, -1.0))
  (other, kns) = each(
    (Position { ..row_3, forward_m: 32.0 + way * 0.9e-9 }, spared),
    (Position { ..row_3, forward_m: 32.0 + way * 1.1e-9 }, bare),
    (Position { ..row_3, forward_m: way * F64.max_value() }, bare),
    (Position { ..row_3, length_m: 11.985 - 1e-10 }, bare),
  )
  expect winds(between_empties(position(1, 2.5), other), :to_port) == kns
}

test "a stack that's clear ahead of the next row still counts as a neighbour" {
  ahead = Position { ..position(5, 5.0), forward_m: 44.5 }
  tables = ship_with([position(1, 2.5), position(3, 5.0), ahead])
  expect winds(lashing.solve(tables, gale, [empties(1), empties(3)])[0], :to_port) == spared
  expect winds(lashing.solve(tables, gale, [empties(1), empties(3), empties(5)])[0], :to_port)
    == bare
}

test "two short stacks end to end give a long one no shelter, though it shelters them" {
  fore = Position { ..position(3, 5.0), forward_m: 35.066, length_m: 5.853 }
  aft = Position { ..fore, row: 5, forward_m: 28.934 }
  tables = ship_with([position(0, 0.0), position(1, 2.5), fore, aft])
  reports = lashing.solve(tables, gale, [empties(0), empties(1), empties(3), empties(5)])
  expect winds(reports[1], :to_port) == bare and winds(reports[1], :to_starboard) == spared
  expect reports[1].verdict() == :overloaded and uplift(reports[1]) == "367.1"

  (short, lifted) = each((reports[2], "234.7"), (reports[3], "234.1"))
  expect winds(short, :to_port) == "16.6 16.6 16.6 16.6 16.6"
  expect winds(short, :to_starboard) == spared
  expect short.verdict() == :holds and uplift(short) == lifted
}

test "an outboard row that's just clear of the next one is exposed" {
  tables = ship_with([position(0, 0.0), position(1, 2.5), position(3, 4.76)])
  report = lashing.solve(tables, gale, [empties(0), empties(1), empties(3)])[2]
  expect report.verdict() == :overloaded and uplift(report) == "367.4"
}

test "a neighbour covers nothing if its row may not use its lashing, or a rod has no length" {
  tables = ship_with([position(1, 2.5), Position { ..position(3, 5.0), lashings: "deck" }])
  reports = lashing.solve(tables, gale, [empties(1), empties(3, "bridge")])
  expect reports[1].outcome == :unsolved(:lashing_not_for_row("bridge"))
  expect winds(reports[0], :to_port) == bare

  stub = lashing.Rod {
    bay: 22,
    lashing: "stub",
    name: "short",
    tier: 82,
    casting: :bottom,
    corner: :aft_port,
    anchor_starboard_m: -2.259 / 2.0,
    anchor_up_m: 0.0,
    stiffness_kn: 50_000.0,
  }

  stubbed = lashing.solve(ship([stub]), gale, [empties(1), empties(3, "stub")])
  expect stubbed[1].outcome == :unsolved(:rod_has_no_length("short"))
  expect winds(stubbed[0], :to_port) == bare
}

test "a stack in another bay, or with no position, is no neighbour" {
  expect winds(solve_in(gale, [empties(0), Stack { ..empties(1, count: 4), bay: 2 }])[0], :to_port)
    == bare
  expect winds(solve_in(gale, [empties(0), empties(1), empties(9, count: 0)])[0], :to_port)
    == spared
}
