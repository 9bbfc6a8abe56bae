// Compares the package with a slow model, which shares none of its code. The model tries every set
// of taut rods until one is consistent, solves each by Gaussian elimination, and finds the corner
// forces by taking moments about each tier's base.
import lashing {
  Attitude, Container, ContainerReport, Corner, Forces, Limits, Motion, Outcome, Part, Pitch,
  Position, Report, Rod, Side, Stack, Swing, Tables,
}
import math { pi }
import random

type Percent = Int where 0 <= it <= 100

data BoxPlan {
  weight: Percent,
  height: Percent,
  centre: Percent,
  doors_fore: Bool,
  door_end: Percent,
  closed_end: Percent,
}

data RodPlan {
  level: Percent,
  at_top: Bool,
  corner: Corner,
  across: Percent,
  up: Percent,
  stiffness: Percent,
}

data SeaPlan {
  roll: Percent,
  roll_period: Percent,
  pitch: Percent,
  pitch_period: Percent,
  axis: Percent,
  forward: Percent,
  starboard: Percent,
  deck: Percent,
  length: Percent,
}

type Boxes = List<BoxPlan> where 1 <= it.size <= 8
type Rods = List<RodPlan> where it.size <= 8

// Another stack in the same call.
data Other { position: Position, boxes: List<Container>, lashing: Text?, is_refused: Bool }

data World {
  motion: Motion,
  position: Position,
  boxes: List<Container>,
  rods: List<Rod>,
  play_mm: F64 = 0.0,
  others: List<Other> = [],
}

fn between(low: F64, high: F64, share: Percent) -> F64 { low + (high - low) * F64(share) / 100.0 }

// Tiers are numbered from 0, so that a tier is also an index. By default, the axes are never so far
// above a container that the roll throws it the other way from the rest.
fn world(sea: SeaPlan, boxes: [BoxPlan], rods: [RodPlan], highest_axis_m: F64 = 25.0) -> World {
  World {
    motion: Motion {
      roll: Swing {
        degrees: between(35.0, 0.0, sea.roll),
        period_s: between(8.0, 35.0, sea.roll_period),
      },
      pitch: Swing {
        degrees: between(9.0, 0.0, sea.pitch),
        period_s: between(5.0, 20.0, sea.pitch_period),
      },
      axis_m: between(highest_axis_m, 2.0, sea.axis),
    },
    position: Position {
      bay: 1,
      row: 1,
      bottom_tier: 0,
      forward_m: between(-180.0, 180.0, sea.forward),
      starboard_m: between(-28.0, 28.0, sea.starboard),
      above_keel_m: between(35.0, 15.0, sea.deck),
      length_m: between(5.853, 13.513, sea.length),
    },
    boxes: List.filled_by(boxes.size, tier => Container {
      id: "{tier}",
      tier,
      weight_kg: 2_000 + 300 * boxes[tier].weight,
      height_m: between(2.9, 1.3, boxes[tier].height),
      centre_of_gravity: between(1.0, 0.0, boxes[tier].centre),
      doors: if boxes[tier].doors_fore { :fore } else { :aft },
      door_end_kn_per_m: between(1_000.0, 8_000.0, boxes[tier].door_end),
      closed_end_kn_per_m: between(20_000.0, 4_000.0, boxes[tier].closed_end),
    }),
    rods: List.filled_by(rods.size, i => Rod {
      bay: 1,
      lashing: "any",
      name: "{i}",
      tier: rods[i].level % boxes.size,
      casting: if rods[i].at_top { :top } else { :bottom },
      corner: rods[i].corner,
      anchor_starboard_m: between(-2.0, 2.0, rods[i].across),
      anchor_up_m: between(-0.5, 8.0, rods[i].up),
      stiffness_kn: between(90_000.0, 5_000.0, rods[i].stiffness),
    }),
  }
}

// Every limit of every tier is different.
fn limits(tier: Int) -> Limits {
  Limits {
    bay: 1,
    tier,
    rod_kn: 100.0 + F64(tier),
    twistlock_kn: 200.0 + F64(tier),
    corner_post_kn: 500.0 + F64(tier),
    end_racking_kn: 150.0 + F64(tier),
    side_racking_kn: 50.0 + F64(tier),
    weight_kg: 60_000.0 + F64(tier),
  }
}

fn World.tables(self) -> Tables {
  var positions: List<Position> = [@position]
  for other in @others { positions.push_unique(other.position) }
  tiers = [1, 2].flat_map(bay => List.filled_by(8, tier => Limits { ..limits(tier), bay }))
  Tables.of(tiers, positions, @rods)
}

// The stack that's modelled comes first.
fn World.stacks(self) -> List<Stack> {
  stack = Stack {
    bay: 1,
    row: 1,
    lashing: if @rods.is_empty() { none } else { "any" },
    containers: @boxes,
    play_mm: @play_mm,
  }

  [stack] + @others.map(other => Stack {
    bay: other.position.bay,
    row: other.position.row,
    lashing: other.lashing,
    containers: other.boxes,
  })
}

fn World.reports(self) -> List<Report> { lashing.solve(@tables(), @motion, @stacks()) }

fn World.outcome(self) -> Outcome { @reports()[0].outcome }

fn World.solve(self) -> List<ContainerReport> {
  outcome = @outcome()
  :solved(containers) = outcome else panic("a sound stack was refused: {outcome}")
  containers
}

// From here on, x is forward, y is to starboard and z is up, from the middle of the stack's base.
data Push { tier: Int, y: F64, z: F64, fx: F64, fy: F64, fz: F64 }

const width = 2.259

fn sides(corner: Corner) -> (F64, F64) {
  match corner {
    :fore_port => (1.0, -1.0)
    :fore_starboard => (1.0, 1.0)
    :aft_port => (-1.0, -1.0)
    :aft_starboard => (-1.0, 1.0)
  }
}

fn World.height_of(self, count: Int) -> F64 { @boxes[..count].sum(box => box.height_m) }

fn World.inertia(self, attitude: Attitude, box: Container) -> Push {
  roll = @motion.roll.degrees * pi / 180.0 * match attitude.roll {
    :to_port => -1.0
    :upright => 0.0
    :to_starboard => 1.0
  }

  pitch = @motion.pitch.degrees * pi / 180.0 * match attitude.pitch {
    :bow_up => -1.0
    :level => 0.0
    :bow_down => 1.0
  }

  roll_rate = roll * 4.0 * pi * pi / (@motion.roll.period_s * @motion.roll.period_s)
  pitch_rate = pitch * 4.0 * pi * pi / (@motion.pitch.period_s * @motion.pitch.period_s)
  z = @height_of(box.tier) + box.centre_of_gravity * box.height_m
  arm = @position.above_keel_m + z - @motion.axis_m
  tonnes = F64(box.weight_kg) / 1000.0
  heave = roll_rate * @position.starboard_m + pitch_rate * @position.forward_m
  Push {
    tier: box.tier,
    y: 0.0,
    z,
    fx: tonnes * (9.81 * pitch.sin() + pitch_rate * arm),
    fy: tonnes * (9.81 * pitch.cos() * roll.sin() + roll_rate * arm),
    fz: tonnes * (-9.81 * pitch.cos() * roll.cos() - heave),
  }
}

// Returns the heights of another stack's base and top.
fn World.extent(self, other: Other) -> (F64, F64) {
  base = other.position.above_keel_m - @position.above_keel_m
  (base, base + other.boxes.sum(box => box.height_m))
}

fn World.is_sheltered(self, leeward: F64, z: F64) -> Bool {
  neighbours = @others.filter(other => {
    millimetres = ((@position.starboard_m - other.position.starboard_m) * leeward * 1000.0).round()
    other.position.bay == @position.bay and 0.0 < millimetres <= 3000.0
  })

  not neighbours.is_empty() and neighbours.all(other => {
    (base, top) = @extent(other)
    base < z < top and not other.is_refused and @is_alongside(other.position)
  })
}

fn ends(position: Position) -> (F64, F64) {
  (position.forward_m - position.length_m / 2.0, position.forward_m + position.length_m / 2.0)
}

fn World.is_alongside(self, other: Position) -> Bool {
  (aft, fore) = ends(other)
  [ends(@position).0, ends(@position).1].all(x => aft - 1e-9 <= x <= fore + 1e-9)
}

// Cuts the box's side wherever another stack begins or ends, and pushes on each exposed strip.
fn World.wind(self, attitude: Attitude, box: Container) -> List<Push> {
  leeward = match attitude.roll {
    :to_port => -1.0
    :upright => return []
    :to_starboard => 1.0
  }

  kn_per_m = 0.98 * (@motion.wind_m_per_s / 40.0).powi(2) * @position.length_m
  (base, top) = (@height_of(box.tier), @height_of(box.tier + 1))
  edges = @others.flat_map(other => [@extent(other).0, @extent(other).1])
  cuts = (edges.filter(z => base < z < top) + [base, top]).sorted_by(z => z)

  var pushes = List<Push>()
  for i in 1..cuts.size {
    z = (cuts[i - 1] + cuts[i]) / 2.0
    if @is_sheltered(leeward, z) { continue }
    fy = leeward * kn_per_m * (cuts[i] - cuts[i - 1])
    pushes.push(Push { tier: box.tier, y: 0.0, z, fx: 0.0, fy, fz: 0.0 })
  }

  pushes
}

// Returns all that the sea and the wind put on the boxes.
fn World.pushes(self, attitude: Attitude) -> List<Push> {
  @boxes.flat_map(box => @wind(attitude, box) + [@inertia(attitude, box)])
}

// Returns the share of a push that its box takes at its top.
fn World.top_share(self, push: Push) -> F64 {
  (push.z - @height_of(push.tier)) / @boxes[push.tier].height_m
}

fn joint(rod: Rod) -> Int {
  rod.tier + if rod.casting is :top { 1 } else { 0 }
}

// Returns the force on the rod's casting for each kN of tension, and the rod's length.
fn World.line(self, rod: Rod) -> (Push, F64) {
  y = sides(rod.corner).1 * width / 2.0
  z = @height_of(joint(rod))
  length = ((rod.anchor_starboard_m - y).powi(2) + (rod.anchor_up_m - z).powi(2)).sqrt()
  fy = (rod.anchor_starboard_m - y) / length
  (Push { tier: rod.tier, y, z, fx: 0.0, fy, fz: (rod.anchor_up_m - z) / length }, length)
}

// Each row ends with its right-hand side.
fn eliminate(take equations: List<List<F64>>) -> List<F64> {
  var rows = equations
  for pivot in 0..rows.size {
    for other in 0..rows.size {
      if other == pivot { continue }
      factor = rows[other][pivot] / rows[pivot][pivot]
      for column in 0..=rows.size { rows[other][column] -= factor * rows[pivot][column] }
    }
  }

  List.filled_by(rows.size, i => rows[i][rows.size] / rows[i][i])
}

// Returns the tensions of the rods at one end, where `end` is 1 for fore and -1 for aft.
fn World.tensions(self, own: [Push], end: F64, rods: [Rod]) -> List<F64> {
  (n, play) = (@boxes.size, @play_mm * 0.001)
  for taut in 0..(1 << rods.size) {
    var rows = List.filled(n + 1, List.filled(n + 2, 0.0))
    for i, box in @boxes {
      frame = if (box.doors is :fore) == (end > 0.0) {
        box.door_end_kn_per_m
      } else {
        box.closed_end_kn_per_m
      }

      for (near, far) in [(i, i + 1), (i + 1, i)] {
        rows[near][near] += frame
        rows[near][far] -= frame
      }
    }

    for push in own {
      rows[push.tier][n + 1] += push.fy / 2.0 * (1.0 - @top_share(push))
      rows[push.tier + 1][n + 1] += push.fy / 2.0 * @top_share(push)
    }

    for i, rod in rods {
      (line, length) = @line(rod)
      if is_in(taut, i) {
        rows[joint(rod)][joint(rod)] += rod.stiffness_kn / length * line.fy * line.fy
        rows[joint(rod)][n + 1] -= rod.stiffness_kn / length * line.fy * play
      }
    }

    rows[0] = List.filled_by(n + 2, column => if column == 0 { 1.0 } else { 0.0 })
    sway = eliminate(rows)
    stretched = rods.map(rod => {
      (line, length) = @line(rod)
      drawn_out = -sway[joint(rod)] * line.fy
      (drawn_out - play) * rod.stiffness_kn / length
    })

    agrees = List.filled_by(rods.size, i => if is_in(taut, i) {
      stretched[i] >= -1e-9
    } else {
      stretched[i] <= 1e-9
    })

    if not agrees.has(false) { return stretched.map(kn => max(kn, 0.0)) }
  }

  panic("a stack of springs always has a position of rest")
}

fn is_in(set: Int, i: Int) -> Bool { ((set >> i) & 1) == 1 }

// Returns the upward force on one corner of the plane at height z, from the pushes above it.
fn World.lift(self, corner: Corner, z: F64, own: [Push], pulls: [Push]) -> F64 {
  (end, side) = sides(corner)
  rolling = own.sum(p => p.fy * (p.z - z)) / 2.0 + pulls.sum(p => p.fy * (p.z - z) - p.fz * p.y)
  pitching = own.sum(p => p.fx * (p.z - z)) / 2.0
  own.sum(p => p.fz) / 4.0
    + pulls.sum(p => p.fz) / 2.0
    - side * rolling / width
    - end * pitching / @position.length_m
}

// Returns the force on each part of each tier.
fn World.expected(self, attitude: Attitude) -> Map<(Int, Part), F64> {
  own = @pushes(attitude)
  var found = Map<(Int, Part), F64>()
  for corner in Corner.all {
    rods = @rods.filter(rod => rod.corner.end == corner.end)
    var pulls = List<Push>()
    for i, kn in @tensions(own, sides(corner).0, rods) {
      line = @line(rods[i]).0
      pulls.push(Push { ..line, fy: line.fy * kn, fz: line.fz * kn })
      found[(rods[i].tier, :rod(rods[i].name))] = kn
    }

    for tier in 0..@boxes.size {
      (base, top) = (@height_of(tier), @height_of(tier + 1))
      hooked = pulls.filter(pull => pull.tier >= tier)
      higher = hooked.filter(pull => pull.z > base)
      (here, above) = (own.filter(p => p.tier == tier), own.filter(p => p.tier > tier))
      at_top = @lift(corner, top, above, higher)
      at_base = @lift(corner, base, here + above, higher)
      swaying =
        above + here.map(p => Push { ..p, fx: p.fx * @top_share(p), fy: p.fy * @top_share(p) })

      found[(tier, :twistlock(corner))] = max(@lift(corner, base, here + above, hooked), 0.0)
      found[(tier, :corner_post(corner))] = max(-min(at_top, at_base), 0.0)
      found[(tier, :end_frame(corner.end))] =
        (swaying.sum(p => p.fy) / 2.0 + higher.sum(p => p.fy)).abs()
      found[(tier, :side_wall(corner.side))] = (swaying.sum(p => p.fx) / 2.0).abs()
      found[(tier, :weight)] = F64(@boxes[tier..].sum(each => each.weight_kg)) * 0.00981
    }
  }

  found
}

fn expected_limit(tier: Int, part: Part) -> F64 {
  match part {
    :rod(_) => 100.0 + F64(tier)
    :twistlock(_) => 200.0 + F64(tier)
    :corner_post(_) => 500.0 + F64(tier)
    :end_frame(_) => 150.0 + F64(tier)
    :side_wall(_) => 50.0 + F64(tier)
    :weight => (60_000.0 + F64(tier)) * 0.00981
  }
}

test "every force, limit and verdict agrees with the model" (
  sea: SeaPlan,
  boxes: Boxes,
  rods: Rods,
) {
  case = world(sea, boxes, rods)
  expect_agreement(case, case.solve())
}

// Moves the axes to where a roll throws what's below this share of the stack's height one way, and
// what's above it the other.
fn World.bent_at(self, share: Percent) -> World {
  roll = max(@motion.roll.degrees * pi / 180.0, 1e-9)
  drop_m = 9.81 * roll.sin() / roll * (@motion.roll.period_s / (2.0 * pi)).powi(2)
  still_m = @position.above_keel_m + between(0.0, @height_of(@boxes.size), share)
  World { ..self, motion: Motion { ..@motion, axis_m: still_m + drop_m } }
}

fn World.is_thrown_both_ways(self) -> Bool {
  Pitch.all.any(pitch => {
    pushes = @pushes(Attitude { roll: :to_starboard, pitch }).map(push => push.fy)
    pushes.any(fy => fy < 0.0) and pushes.any(fy => fy > 0.0)
  })
}

test "a stack that's thrown both ways gets the model's forces, or none" (
  sea: SeaPlan,
  boxes: Boxes,
  rods: [RodPlan; 5],
) {
  expect_agreement_or_refusal(world(sea, boxes, all_aft(rods)).bent_at(each(40, 55, 70)))
}

// Rods only affect each other at the same end.
fn all_aft(rods: [RodPlan]) -> List<RodPlan> {
  rods.map(rod => RodPlan {
    ..rod,
    corner: if sides(rod.corner).1 > 0.0 { :aft_starboard } else { :aft_port },
  })
}

fn expect_agreement_or_refusal(case: World) {
  match case.outcome() {
    :solved(containers) => expect_agreement(case, containers)
    :unsolved(reason) => expect reason is :dropped_rod_stretched(_) and case.is_thrown_both_ways()
  }
}

fn expect_agreement(case: World, containers: [ContainerReport]) {
  var worst = Map<(Int, Part), F64>()
  for i in 0..9 {
    expected = case.expected(containers[0].cases[i].attitude)
    expect containers.sum(each => each.cases[i].loads.size) == expected.size
    for container in containers {
      wind = case.wind(container.cases[i].attitude, case.boxes[container.tier])
      expect container.cases[i].wind_kn.is_near(wind.sum(p => p.fy.abs()), 1e-6)
      for load in container.cases[i].loads {
        key = (container.tier, load.part)
        kn = expected.get(key) else panic("the model has no {key}")
        expect load.kn.is_near(kn, 1e-6)
        worst[key] = max(kn, worst.get(key) else 0.0)
      }
    }
  }

  expect containers.sum(each => each.checks.size) == worst.size
  for container in containers {
    for check in container.checks {
      expect worst.get((container.tier, check.part)) is some(kn) and check.kn.is_near(kn, 1e-6)
      expect check.limit_kn.is_near(expected_limit(container.tier, check.part), 1e-9)
      expect (check.verdict is :over_limit) == (check.kn > check.limit_kn)
    }
  }
}

// The stack stands 14 m below the axes, so a quick roll throws its foot one way and its top the
// other. A lower rod pushes while the upper ones are all in, and is stretched once one is dropped.
test "a rod that's stretched after it was dropped isn't said to carry nothing" {
  tonnes = [29, 25, 18, 24, 30]
  case = World {
    motion: Motion {
      roll: Swing { degrees: 30.0, period_s: 6.0 },
      pitch: Swing { degrees: 0.0, period_s: 12.0 },
      axis_m: 16.0,
    },
    position: Position {
      bay: 1,
      row: 1,
      bottom_tier: 0,
      forward_m: 0.0,
      starboard_m: 0.0,
      above_keel_m: 2.0,
      length_m: 11.985,
    },
    boxes: List.filled_by(tonnes.size, tier => {
      Container { id: "{tier}", tier, weight_kg: 1_000 * tonnes[tier], height_m: 2.6 }
    }),
    rods: [1, 2].flat_map(tier => [Corner.aft_port, :aft_starboard].map(corner => Rod {
      bay: 1,
      lashing: "any",
      name: "{corner} {tier}",
      tier,
      casting: :top,
      corner,
      anchor_starboard_m: -1.2 * sides(corner).1,
      anchor_up_m: 2.6 * F64(tier),
      stiffness_kn: 68_000.0,
    })),
  }

  at_rest = case.expected(Attitude { roll: :to_port, pitch: :level })
  expect at_rest.get((1, :rod("aft_port 1"))) is some(kn) and kn.is_near(9.31, 0.01)
  expect case.outcome() == :unsolved(:dropped_rod_stretched("aft_port 1"))
}

fn tension(forces: Forces, rod: Rod) -> F64 {
  forces.loads.first_where(load => load.part == :rod(rod.name))?.kn else panic("it's fitted")
}

test "the deck and the rods take all that the sea puts on a stack" (
  sea: SeaPlan,
  boxes: Boxes,
  rods: Rods,
) {
  case = world(sea, boxes, rods, each(25.0, 60.0))
  if case.is_thrown_both_ways() and case.outcome() is :unsolved(:dropped_rod_stretched(_)) {
    return
  }

  expect_balance(case, case.solve())
}

fn expect_balance(case: World, containers: [ContainerReport]) {
  for i, bottom in containers[0].cases {
    // The sums are of the forces along x, y and z, and of the moments about x, y and z.
    var sums = [0.0; 6]
    for push in case.pushes(bottom.attitude) { add(edit sums, 0.0, push, 1.0) }

    for rod in case.rods {
      x = sides(rod.corner).0 * case.position.length_m / 2.0
      add(edit sums, x, case.line(rod).0, tension(containers[rod.tier].cases[i], rod))
    }

    for corner in Corner.all {
      (end, side) = sides(corner)
      foot = bottom.feet[Int(corner)]
      push = Push {
        tier: 0,
        y: side * width / 2.0,
        z: 0.0,
        fx: foot.forward,
        fy: foot.starboard,
        fz: foot.up,
      }

      add(edit sums, end * case.position.length_m / 2.0, push, -1.0)
    }

    expect sums.all(sum => sum.abs() < 1e-6)
  }
}

test "a rod is called slack just if the stack has swayed toward its anchor" (
  sea: SeaPlan,
  boxes: Boxes,
  rods: Rods,
) {
  case = world(sea, boxes, rods)
  for container in case.solve() {
    for forces in container.cases {
      sway = case.inertia(forces.attitude, case.boxes[0]).fy
      toward = case.rods.filter(rod => {
        rod.tier == container.tier and joint(rod) > 0 and case.line(rod).0.fy * sway > 0.0
      })

      // With its centre of gravity on the deck, a lone container doesn't sway at all.
      is_still = case.boxes is [only] and only.centre_of_gravity == 0.0
      expect forces.slack_rods == if is_still { [] } else { toward.map(rod => rod.name) }
      expect toward.all(rod => tension(forces, rod) == 0.0)
    }
  }
}

fn add(edit sums: [F64; 6], x: F64, p: Push, times: F64) {
  terms = [p.fx, p.fy, p.fz, p.y * p.fz - p.z * p.fy, p.z * p.fx - x * p.fz, x * p.fy - p.y * p.fx]
  for i, term in terms { sums[i] += term * times }
}

fn World.in_wind(self, speed: Percent) -> World {
  World { ..self, motion: Motion { ..@motion, wind_m_per_s: between(100.0, 0.0, speed) } }
}

// Most of these are within reach, and most plans are sound, so that there's often some shelter.
table Gap    | metres: F64 {
  usual      | 2.5
  closest    | 2.259
  narrow     | 0.4
  widest     | 3.0
  too_wide   | 3.01
  same_place | 0.0
}

type Tiers = List<Percent> where it.size <= 8

data OtherPlan { heights: Tiers, fault: Percent }

type OtherPlans = List<OtherPlan> where 1 <= it.size <= 3

// How a row's length and middle differ from the stack's. Most of these leave it alongside.
table Fit    | longer_m: F64 | forward_m: F64 {
  same       | 0.0           | 0.0
  longer     | 1.5           | 0.0
  off_centre | 6.1           | 2.0
  level_aft  | 1.5           | 0.75
  level_fore | 1.5           | -0.75
  open_aft   | 1.5           | 0.76
  open_fore  | 0.0           | -0.01
  shorter    | -0.01         | 0.0
}

data OtherRow { side: Side, gap: Gap, fit: Fit, raised: Percent?, bay: Percent, plans: OtherPlans }

type Rows = List<OtherRow> where it.size <= 4

fn overlap(a: Position, b: Position) -> Bool {
  a.bay == b.bay
    and ((a.starboard_m - b.starboard_m).abs() * 1000.0).round() < 2259.0
    and max(ends(a).0, ends(b).0) < min(ends(a).1, ends(b).1)
}

// A row that would overlap the stack's is moved ahead of all the others. One that would overlap
// another row gives its plans to that row.
fn World.among(self, rows: [OtherRow]) -> World {
  var others = List<Other>()
  for i, row in rows {
    var position = Position {
      ..@position,
      bay: if row.bay % 8 == 7 { 2 } else { 1 },
      row: i + 2,
      forward_m: @position.forward_m + row.fit.forward_m,
      starboard_m: @position.starboard_m + row.side.sign * row.gap.metres,
      above_keel_m: @position.above_keel_m
        + (row.raised.map(share => between(6.0, -3.0, share)) else 0.0),
      length_m: @position.length_m + row.fit.longer_m,
    }

    if overlap(position, @position) { position.forward_m += 25.0 * F64(i + 1) }
    if others.first_where(other => overlap(other.position, position)) is some(other) {
      position = other.position
    }

    for plan in row.plans {
      (is_weightless, is_mislashed) = (plan.fault % 16 == 14, plan.fault % 16 == 15)
      boxes = List.filled_by(plan.heights.size, tier => Container {
        id: "{tier}",
        tier,
        weight_kg: if is_weightless { 0 } else { 30_000 },
        height_m: between(2.9, 0.65, plan.heights[tier]),
      })

      rods: Text? = if is_mislashed { "unknown" } else { none }
      others.push(Other {
        position,
        boxes,
        lashing: rods,
        is_refused: is_weightless or is_mislashed,
      })
    }
  }

  World { ..self, others }
}

// Rows that are drawn freely seldom all give shelter, so tests try them like this too.
fn abreast(rows: [OtherRow]) -> List<OtherRow> {
  rows.map(row => OtherRow {
    ..row,
    fit: :same,
    gap: if row.gap is :narrow { :usual } else { row.gap },
  })
}

// With the axes high, the roll may throw a stack into the wind.
test "in wind, the forces agree with the model, and they balance" (
  sea: SeaPlan,
  boxes: Boxes,
  rods: Rods,
  speed: Percent,
  rows: Rows,
) {
  case =
    world(sea, boxes, rods, each(25.0, 60.0)).in_wind(speed).among(each(copy rows, abreast(rows)))
  if case.is_thrown_both_ways() and case.outcome() is :unsolved(:dropped_rod_stretched(_)) {
    return
  }

  containers = case.solve()
  expect_agreement(case, containers)
  expect_balance(case, containers)
}

test "the order of the stacks changes no answer" (
  sea: SeaPlan,
  boxes: Boxes,
  rows: Rows,
  seed: u64,
) {
  case = world(sea, boxes, []).in_wind(60).among(each(copy rows, abreast(rows)))
  (stacks, reports) = (case.stacks(), case.reports())
  var order = List.filled_by(stacks.size, i => i), rng = random.new(seed)
  rng.shuffle(edit order)
  expect lashing.solve(case.tables(), case.motion, order.map(i => stacks[i]))
    == order.map(i => reports[i])
}

test "with no wind, the other stacks change nothing" (
  sea: SeaPlan,
  boxes: Boxes,
  rods: Rods,
  rows: Rows,
) {
  alone = world(sea, boxes, rods)
  expect alone.among(rows).outcome() == alone.outcome()
}

// Half of these plays are under 7 mm, where some rods are taut and others aren't.
fn World.loosened(self, share: Percent) -> World {
  World { ..self, play_mm: 50.0 * between(0.02, 1.0, share).powi(3) }
}

test "with play, a stack that's thrown one way gets the model's forces, and they balance" (
  sea: SeaPlan,
  boxes: Boxes,
  rods: Rods,
  play: Percent,
  speed: Percent,
) {
  case = world(sea, boxes, each(copy rods, all_aft(rods))).loosened(play).in_wind(speed)
  containers = case.solve()
  expect_agreement(case, containers)
  expect_balance(case, containers)
}

test "with play, a stack that's thrown both ways gets the model's forces, or none" (
  sea: SeaPlan,
  boxes: Boxes,
  rods: [RodPlan; 5],
  play: Percent,
) {
  case = world(sea, boxes, all_aft(rods)).bent_at(each(40, 55, 70))
  expect_agreement_or_refusal(case.loosened(play))
}

test "with play, a rod is called slack just if it carries nothing" (
  sea: SeaPlan,
  boxes: Boxes,
  rods: Rods,
  play: Percent,
) {
  case = world(sea, boxes, rods).loosened(play)
  for container in case.solve() {
    for forces in container.cases {
      idle = case.rods.filter(rod => rod.tier == container.tier and tension(forces, rod) == 0.0)
      expect forces.slack_rods == idle.map(rod => rod.name)
    }
  }
}

test "one stack's play changes no other stack's answer" (
  sea: SeaPlan,
  boxes: Boxes,
  rods: Rods,
  rows: Rows,
  play: Percent,
) {
  case = world(sea, boxes, rods).in_wind(60).among(each(copy rows, abreast(rows)))
  expect case.loosened(play).reports()[1..] == case.reports()[1..]
}
