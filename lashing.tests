import ./src/results { checks_on, containers_of, flagged, is_rod, racking, uplift, worst }
import ./src/samples { amidships, box, sea, ship, ship_with, solve_alone, solve_in, stowed }

test "moving a heavy box lower, or adding a bridge, saves a stack" {
  reports = solve_in(sea, [
    stowed(0, "deck", [8_000, 12_000, 18_000, 22_000, 26_000]),
    stowed(0, "deck", [26_000, 22_000, 18_000, 12_000, 8_000]),
    stowed(0, "bridge", [8_000, 12_000, 18_000, 22_000, 26_000]),
  ])
  expect reports.map(each => each.verdict()) == [:overloaded, :holds, :holds]
}

test "a stack that can't be solved gets its reason, and the others get their forces" {
  stacks = [stowed(0, "deck", [20_000]), stowed(9, "deck", [20_000]), stowed(0, none, [])]
  reports = solve_in(sea, stacks)
  expect reports.map(each => each.verdict()) == [:holds, :unsolved, :holds]
  expect reports[1] == Report { bay: 22, row: 9, outcome: :unsolved(:unknown_position) }
  expect solve_in(sea, []).is_empty()
}

test "an impossible motion is every stack's reason" {
  design = each(
    Motion { ..sea, roll: Swing { degrees: 22.0, period_s: 0.0 } },
    Motion { ..sea, pitch: Swing { degrees: -4.0, period_s: 12.0 } },
    Motion { ..sea, axis_m: F64.nan() },
  )
  reports = solve_in(design, [stowed(0, "deck", [20_000]), stowed(0, none, [])])
  expect reports.map(each => each.outcome) == [:unsolved(:bad_motion), :unsolved(:bad_motion)]
}

test "a wind outside 0 to 100 m/s is every stack's reason, unless the motion is bad too" {
  stacks = [stowed(0, "deck", [20_000]), stowed(0, none, []), stowed(9, "tower", [0])]
  storm = Motion { ..sea, wind_m_per_s: each(100.5, -1.0, -1e-9, F64.nan(), F64.infinity()) }
  (design, reason) = each(
    (storm, Reason.bad_wind),
    (Motion { ..storm, roll: Swing { degrees: 91.0, period_s: 24.0 } }, Reason.bad_motion),
    (Motion { ..storm, pitch: Swing { degrees: 4.0, period_s: 0.0 } }, Reason.bad_motion),
    (Motion { ..storm, axis_m: F64.nan() }, Reason.bad_motion),
  )
  expect solve_in(design, stacks).count(each => each.outcome == :unsolved(reason)) == 3
}

test "a wind at either end of its range is accepted" {
  design = Motion { ..sea, wind_m_per_s: each(0.0, -0.0, 100.0) }
  expect solve_in(design, [stowed(0, "deck", [20_000])])[0].verdict() == :holds
}

test "a box's fault comes before an unknown lashing" {
  (top_kg, reason) = each((20, Reason.bad_weight(84)), (20_000, Reason.unknown_lashing("tower")))
  expect solve_alone(stowed(1, "tower", [26_000, top_kg])).outcome == :unsolved(reason)
}

test "the lowest box's fault comes first, and its weight comes before its height" {
  containers = [box(84, 20), Container { ..box(82, 26_000), height_m: 0.0 }]
  stack = Stack { bay: 22, row: 1, lashing: "deck", containers }
  expect solve_alone(stack).outcome == :unsolved(:bad_height(82))
  expect solve_alone(stowed(1, "deck", [20], 0.0)).outcome == :unsolved(:bad_weight(82))
}

test "a weight is judged by its own bay and tier, to the kilogram" {
  at_limit = [box(82, 5_000), box(84, 5_000), box(86, 5_000), box(88, 20_000)]
  over = at_limit[..3] + [box(88, 20_001)]
  expect not flagged(solve_alone(Stack { ..amidships("deck", at_limit), bay: 2 }))
    .has((88, :weight))
  expect flagged(solve_alone(Stack { ..amidships("deck", over), bay: 2 })).has((88, :weight))
  expect not flagged(solve_alone(amidships("deck", over))).has((88, :weight))
}

test "every post, twistlock, wall and fitted rod is checked" {
  found = containers_of(solve_alone(stowed(0, "deck", [20_000, 20_000, 20_000])))
  expect found.map(each => (each.id, each.checks.size, each.cases.size))
    == [("box 82", 17, 9), ("box 84", 17, 9), ("box 86", 13, 9)]
}

test "a roll slackens half of the cross rods, and each is taut on one side or the other" {
  bottom = containers_of(solve_alone(stowed(0, "deck", [20_000, 20_000])))[0]
  for forces in bottom.cases {
    expect forces.slack_rods == match forces.attitude.roll {
      :upright => []
      :to_port => ["fore starboard lower", "aft starboard lower"]
      :to_starboard => ["fore port lower", "aft port lower"]
    }
  }

  expect bottom.checks.count(check => check.part is :rod(_) and check.kn > 10.0) == 4
}

test "a rod is fitted even from an anchor above its casting" {
  bare = solve_alone(stowed(1, none, [28_000; 5], 0.65))
  expect bare.verdict() == :overloaded and racking(bare) == "246.6"

  lashed = solve_alone(stowed(1, "bridge", [28_000; 5], 0.65))
  expect lashed.verdict() == :holds
  expect worst(lashed, is_rod) == "121.8" and racking(lashed) == "136.3"
}

test "a vertical rod carries nothing, and eases no uplift" {
  rods = Corner.all.map(corner => Rod {
    bay: 22,
    lashing: "vertical",
    name: "{corner}",
    tier: 86,
    casting: :bottom,
    corner,
    anchor_starboard_m: corner.side.sign * 1.1295,
    anchor_up_m: 2.6,
    stiffness_kn: 68_000.0,
  })

  weights_kg = [20_000, 18_000, 16_000, 14_000]
  report = solve_alone(stowed(1, "vertical", weights_kg), ship(rods))
  expect checks_on(report, is_rod).map(((_, check)) => check.kn) == [0.0, 0.0, 0.0, 0.0]
  expect report.verdict() == :holds and uplift(report) == "156.6"
  expect uplift(solve_alone(stowed(1, none, weights_kg))) == "156.6"
}

test "the order of a stack's containers doesn't matter" {
  stack = stowed(0, "bridge", [28_000, 24_000, 20_000, 8_000])
  reversed = Stack { ..stack, containers: stack.containers.reversed() }
  expect containers_of(solve_alone(reversed)) == containers_of(solve_alone(stack))
}

// The demo's bay 2 has the lashing `deck`, and bay 22 has `bridge` as well.
data RowPlan { in_bay_2: Bool, is_raised: Bool, names_deck: Bool, names_bridge: Bool }

type RowPlans = List<RowPlan> where 1 <= it.size <= 5

fn RowPlan.names(self, name: Str) -> Bool {
  (name == "deck" and @names_deck) or (name == "bridge" and @names_bridge and not @in_bay_2)
}

fn RowPlan.position(self, row: Int) -> Position {
  Position {
    bay: if @in_bay_2 { 2 } else { 22 },
    row,
    bottom_tier: if @is_raised { 84 } else { 82 },
    forward_m: 32.0,
    starboard_m: 2.5 * F64(row),
    above_keel_m: if @is_raised { 24.6 } else { 22.0 },
    length_m: 11.985,
    lashings: ["deck", "bridge"].map(name => if @names(name) { " {name}" } else { "" }).join(";"),
  }
}

fn RowPlan.may_use(self, name: Str, rows: [RowPlan]) -> Bool {
  if @names("deck") or @names("bridge") { return @names(name) }
  not rows.any(other => other.in_bay_2 == @in_bay_2 and other.is_raised != @is_raised)
}

test "a row gets forces with just the lashings that it may use, and they're the same forces" (
  rows: RowPlans,
  is_empty: Bool,
) {
  tables = ship_with(List.filled_by(rows.size, row => rows[row].position(row)))
  for row, plan in rows {
    position = plan.position(row)
    alone = ship_with([Position { ..position, lashings: "" }])
    tiers: List<Int> = if is_empty { [] } else { [position.bottom_tier, position.bottom_tier + 2] }
    choices: List<Text?> = [none, "deck", "bridge", "tower"]
    for lashing in choices {
      stack = Stack { bay: position.bay, row, lashing, containers: tiers.map(tier => box(tier)) }
      outcome = solve_alone(stack, tables).outcome
      if lashing is some(name) and (name == "tower" or (name == "bridge" and plan.in_bay_2)) {
        expect outcome == :unsolved(:unknown_lashing(name))
      } else if lashing is some(name) and not plan.may_use(name, rows) {
        expect outcome == :unsolved(:lashing_not_for_row(name))
      } else {
        expect outcome == :solved(containers_of(solve_alone(stack, alone)))
      }
    }
  }
}
