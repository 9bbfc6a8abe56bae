// Compares the package with the slow model, on the stacks that drawing.tests makes.
import lashing {
  Attitude, Container, ContainerReport, Corner, Forces, Limits, Motion, Outcome, Part, Position,
  Report, Rod, Stack, Swing, Tables,
}
import random
import ./drawing {
  Boxes, Percent, RodPlan, Rods, Rows, SeaPlan, abreast, all_aft, among, bent_at, in_wind, loosened,
  world,
}
import ./model { Push, World, expected_limit, joint, sides, width }

// Every limit of every tier is different.
fn limits(tier: Int) -> Limits {
  Limits {
    bay: 1,
    tier,
    rod_kn: 100.0 + F64(tier),
    twistlock_kn: 200.0 + F64(tier),
    corner_post_kn: 500.0 + F64(tier),
    end_racking_kn: 150.0 + F64(tier),
    side_racking_kn: 50.0 + F64(tier),
    weight_kg: 60_000.0 + F64(tier),
  }
}

fn World.tables(self) -> Tables {
  var positions: List<Position> = [@position]
  for other in @others { positions.push_unique(other.position) }
  tiers = [1, 2].flat_map(bay => List.filled_by(8, tier => Limits { ..limits(tier), bay }))
  Tables.of(tiers, positions, @rods)
}

// The stack that's modelled comes first.
fn World.stacks(self) -> List<Stack> {
  stack = Stack {
    bay: 1,
    row: 1,
    lashing: if @rods.is_empty() { none } else { "any" },
    containers: @boxes,
    play_mm: @play_mm,
  }

  [stack] + @others.map(other => Stack {
    bay: other.position.bay,
    row: other.position.row,
    lashing: other.lashing,
    containers: other.boxes,
  })
}

fn World.reports(self) -> List<Report> { lashing.solve(@tables(), @motion, @stacks()) }

fn World.outcome(self) -> Outcome { @reports()[0].outcome }

fn World.solve(self) -> List<ContainerReport> {
  outcome = @outcome()
  :solved(containers) = outcome else panic("a sound stack was refused: {outcome}")
  containers
}

fn tension(forces: Forces, rod: Rod) -> F64 {
  forces.loads.first_where(load => load.part == :rod(rod.name))?.kn else panic("it's fitted")
}

// Every force, limit and verdict in the reports is the model's.
fn expect_agreement(case: World, containers: [ContainerReport]) {
  var worst = Map<(Int, Part), F64>()
  for i in 0..9 {
    expected = case.expected(containers[0].cases[i].attitude)
    expect containers.sum(each => each.cases[i].loads.size) == expected.size
    for container in containers {
      wind = case.wind(container.cases[i].attitude, case.boxes[container.tier])
      expect container.cases[i].wind_kn.is_near(wind.sum(p => p.fy.abs()), 1e-6)
      for load in container.cases[i].loads {
        key = (container.tier, load.part)
        kn = expected.get(key) else panic("the model has no {key}")
        expect load.kn.is_near(kn, 1e-6)
        worst[key] = max(kn, worst.get(key) else 0.0)
      }
    }
  }

  expect containers.sum(each => each.checks.size) == worst.size
  for container in containers {
    for check in container.checks {
      expect worst.get((container.tier, check.part)) is some(kn) and check.kn.is_near(kn, 1e-6)
      expect check.limit_kn.is_near(expected_limit(container.tier, check.part), 1e-9)
      expect (check.verdict is :over_limit) == (check.kn > check.limit_kn)
    }
  }
}

fn expect_agreement_or_refusal(case: World) {
  match case.outcome() {
    :solved(containers) => expect_agreement(case, containers)
    :unsolved(reason) => expect reason is :dropped_rod_stretched(_) and case.is_thrown_both_ways()
  }
}

// In each attitude, the deck and the rods take all that's put on the boxes.
fn expect_balance(case: World, containers: [ContainerReport]) {
  for i, bottom in containers[0].cases {
    // The sums are of the forces along x, y and z, and of the moments about x, y and z.
    var sums = [0.0; 6]
    for push in case.pushes(bottom.attitude) { add_push(edit sums, 0.0, push, 1.0) }

    for rod in case.rods {
      x = sides(rod.corner).0 * case.position.length_m / 2.0
      add_push(edit sums, x, case.line(rod).0, tension(containers[rod.tier].cases[i], rod))
    }

    for corner in Corner.all {
      (end, side) = sides(corner)
      foot = bottom.feet[Int(corner)]
      push = Push {
        tier: 0,
        y: side * width / 2.0,
        z: 0.0,
        fx: foot.forward,
        fy: foot.starboard,
        fz: foot.up,
      }

      add_push(edit sums, end * case.position.length_m / 2.0, push, -1.0)
    }

    expect sums.all(sum => sum.abs() < 1e-6)
  }
}

// Adds a push, so many times over, to the sums of forces and moments. It acts `x` forward.
fn add_push(edit sums: [F64; 6], x: F64, p: Push, times: F64) {
  terms = [p.fx, p.fy, p.fz, p.y * p.fz - p.z * p.fy, p.z * p.fx - x * p.fz, x * p.fy - p.y * p.fx]
  for i, term in terms { sums[i] += term * times }
}

test "every force, limit and verdict agrees with the model" (
  sea: SeaPlan,
  boxes: Boxes,
  rods: Rods,
) {
  case = world(sea, boxes, rods)
  expect_agreement(case, case.solve())
}

test "the deck and the rods take all that the sea puts on a stack" (
  sea: SeaPlan,
  boxes: Boxes,
  rods: Rods,
) {
  case = world(sea, boxes, rods, each(25.0, 60.0))
  if case.is_thrown_both_ways() and case.outcome() is :unsolved(:dropped_rod_stretched(_)) {
    return
  }

  expect_balance(case, case.solve())
}

test "a rod is called slack just if the stack has swayed toward its anchor" (
  sea: SeaPlan,
  boxes: Boxes,
  rods: Rods,
) {
  case = world(sea, boxes, rods)
  for container in case.solve() {
    for forces in container.cases {
      sway = case.inertia(forces.attitude, case.boxes[0]).fy
      toward = case.rods.filter(rod => {
        rod.tier == container.tier and joint(rod) > 0 and case.line(rod).0.fy * sway > 0.0
      })

      // With its centre of gravity on the deck, a lone container doesn't sway at all.
      is_still = case.boxes is [only] and only.centre_of_gravity == 0.0
      expect forces.slack_rods == if is_still { [] } else { toward.map(rod => rod.name) }
      expect toward.all(rod => tension(forces, rod) == 0.0)
    }
  }
}

test "a stack that's thrown both ways gets the model's forces, or none" (
  sea: SeaPlan,
  boxes: Boxes,
  rods: [RodPlan; 5],
) {
  case = world(sea, boxes, all_aft(rods))
  expect_agreement_or_refusal(bent_at(case, each(40, 55, 70)))
}

// The stack stands 14 m below the axes, so a quick roll throws its foot one way and its top the
// other. A lower rod pushes while the upper ones are all in, and is stretched once one is dropped.
test "a rod that's stretched after it was dropped isn't said to carry nothing" {
  tonnes = [29, 25, 18, 24, 30]
  case = World {
    motion: Motion {
      roll: Swing { degrees: 30.0, period_s: 6.0 },
      pitch: Swing { degrees: 0.0, period_s: 12.0 },
      axis_m: 16.0,
    },
    position: Position {
      bay: 1,
      row: 1,
      bottom_tier: 0,
      forward_m: 0.0,
      starboard_m: 0.0,
      above_keel_m: 2.0,
      length_m: 11.985,
    },
    boxes: List.filled_by(tonnes.size, tier => {
      Container { id: "{tier}", tier, weight_kg: 1_000 * tonnes[tier], height_m: 2.6 }
    }),
    rods: [1, 2].flat_map(tier => [Corner.aft_port, :aft_starboard].map(corner => Rod {
      bay: 1,
      lashing: "any",
      name: "{corner} {tier}",
      tier,
      casting: :top,
      corner,
      anchor_starboard_m: -1.2 * sides(corner).1,
      anchor_up_m: 2.6 * F64(tier),
      stiffness_kn: 68_000.0,
    })),
  }

  at_rest = case.expected(Attitude { roll: :to_port, pitch: :level })
  expect at_rest.get((1, :rod("aft_port 1"))) is some(kn) and kn.is_near(9.31, 0.01)
  expect case.outcome() == :unsolved(:dropped_rod_stretched("aft_port 1"))
}

// With the axes high, the roll may throw a stack into the wind.
test "in wind, the forces agree with the model, and they balance" (
  sea: SeaPlan,
  boxes: Boxes,
  rods: Rods,
  speed: Percent,
  rows: Rows,
) {
  alone = in_wind(world(sea, boxes, rods, each(25.0, 60.0)), speed)
  case = among(alone, each(copy rows, abreast(rows)))
  if case.is_thrown_both_ways() and case.outcome() is :unsolved(:dropped_rod_stretched(_)) {
    return
  }

  containers = case.solve()
  expect_agreement(case, containers)
  expect_balance(case, containers)
}

test "the order of the stacks changes no answer" (
  sea: SeaPlan,
  boxes: Boxes,
  rows: Rows,
  seed: u64,
) {
  case = among(in_wind(world(sea, boxes, []), 60), each(copy rows, abreast(rows)))
  (stacks, reports) = (case.stacks(), case.reports())
  var order = List.filled_by(stacks.size, i => i), rng = random.new(seed)
  rng.shuffle(edit order)
  expect lashing.solve(case.tables(), case.motion, order.map(i => stacks[i]))
    == order.map(i => reports[i])
}

test "with no wind, the other stacks change nothing" (
  sea: SeaPlan,
  boxes: Boxes,
  rods: Rods,
  rows: Rows,
) {
  alone = world(sea, boxes, rods)
  expect among(alone, rows).outcome() == alone.outcome()
}

test "with play, a stack that's thrown one way gets the model's forces, and they balance" (
  sea: SeaPlan,
  boxes: Boxes,
  rods: Rods,
  play: Percent,
  speed: Percent,
) {
  case = in_wind(loosened(world(sea, boxes, each(copy rods, all_aft(rods))), play), speed)
  containers = case.solve()
  expect_agreement(case, containers)
  expect_balance(case, containers)
}

test "with play, a stack that's thrown both ways gets the model's forces, or none" (
  sea: SeaPlan,
  boxes: Boxes,
  rods: [RodPlan; 5],
  play: Percent,
) {
  case = bent_at(world(sea, boxes, all_aft(rods)), each(40, 55, 70))
  expect_agreement_or_refusal(loosened(case, play))
}

test "with play, a rod is called slack just if it carries nothing" (
  sea: SeaPlan,
  boxes: Boxes,
  rods: Rods,
  play: Percent,
) {
  case = loosened(world(sea, boxes, rods), play)
  for container in case.solve() {
    for forces in container.cases {
      idle = case.rods.filter(rod => rod.tier == container.tier and tension(forces, rod) == 0.0)
      expect forces.slack_rods == idle.map(rod => rod.name)
    }
  }
}

test "one stack's play changes no other stack's answer" (
  sea: SeaPlan,
  boxes: Boxes,
  rods: Rods,
  rows: Rows,
  play: Percent,
) {
  case = among(in_wind(world(sea, boxes, rods), 60), each(copy rows, abreast(rows)))
  expect loosened(case, play).reports()[1..] == case.reports()[1..]
}
