import ./src/samples { amidships, box, ship }

const heavy_sea = Motion {
  roll: Swing { degrees: 22.0, period_s: 24.0 },
  pitch: Swing { degrees: 4.0, period_s: 12.0 },
  axis_m: 13.0,
}

fn stowed(lashing: Text?, tonnes: [Int]) -> Stack {
  amidships(lashing, List.filled_by(tonnes.size, i => box(82 + 2 * i, tonnes[i] * 1000)))
}

fn verdicts(stacks: [Stack], tables: Tables = ship()) -> List<Verdict> {
  solve(tables, heavy_sea, stacks).map(each => each.verdict())
}

fn containers(stack: Stack, tables: Tables = ship()) -> List<ContainerReport> {
  [Report { outcome: :solved(found), .. }] =
    solve(tables, heavy_sea, [stack]) else panic("unsolved")
  found
}

fn flagged(stack: Stack) -> List<(Int, Part)> {
  containers(stack).flat_map(each => {
    each.checks.filter(check => check.verdict is :over_limit).map(check => (each.tier, check.part))
  })
}

test "moving a heavy box lower, or adding a bridge, saves a stack" {
  expect verdicts([
    stowed("deck", [8, 12, 18, 22, 26]),
    stowed("deck", [26, 22, 18, 12, 8]),
    stowed("bridge", [8, 12, 18, 22, 26]),
  ]) == [:overloaded, :holds, :holds]
}

test "a stack that can't be solved gets its reason, and the others get their forces" {
  stacks = [stowed("deck", [20]), Stack { ..stowed("deck", [20]), row: 9 }, stowed(none, [])]
  reports = solve(ship(), heavy_sea, stacks)
  expect reports.map(each => each.verdict()) == [:holds, :unsolved, :holds]
  expect reports[1] == Report { bay: 22, row: 9, outcome: :unsolved(:unknown_position) }
  expect solve(ship(), heavy_sea, []).is_empty()
}

test "an impossible motion is every stack's reason" {
  design = each(
    Motion { ..heavy_sea, roll: Swing { degrees: 22.0, period_s: 0.0 } },
    Motion { ..heavy_sea, pitch: Swing { degrees: -4.0, period_s: 12.0 } },
    Motion { ..heavy_sea, axis_m: F64.nan() },
  )
  reports = solve(ship(), design, [stowed("deck", [20]), stowed(none, [])])
  expect reports.map(each => each.outcome) == [:unsolved(:bad_motion), :unsolved(:bad_motion)]
}

test "a weight is judged by its own bay and tier, to the kilogram" {
  at_limit = [box(82, 5_000), box(84, 5_000), box(86, 5_000), box(88, 20_000)]
  over = at_limit[..3] + [box(88, 20_001)]
  expect not flagged(Stack { ..amidships("deck", at_limit), bay: 2 }).has((88, :weight))
  expect flagged(Stack { ..amidships("deck", over), bay: 2 }).has((88, :weight))
  expect not flagged(amidships("deck", over)).has((88, :weight))
}

test "every post, twistlock, wall and fitted rod is checked" {
  found = containers(stowed("deck", [20, 20, 20]))
  expect found.map(each => (each.id, each.checks.size, each.cases.size))
    == [("box 82", 17, 9), ("box 84", 17, 9), ("box 86", 13, 9)]
}

test "a roll slackens half of the cross rods, and each is taut on one side or the other" {
  bottom = containers(stowed("deck", [20, 20]))[0]
  for forces in bottom.cases {
    expect forces.slack_rods == match forces.attitude.roll {
      :upright => []
      :to_port => ["fore starboard lower", "aft starboard lower"]
      :to_starboard => ["fore port lower", "aft port lower"]
    }
  }

  expect bottom.checks.count(check => check.part is :rod(_) and check.kn > 10.0) == 4
}

test "the order of a stack's containers doesn't matter" {
  stack = stowed("bridge", [28, 24, 20, 8])
  expect containers(Stack { ..stack, containers: stack.containers.reversed() }) == containers(stack)
}
