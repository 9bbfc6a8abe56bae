// A slow model of a stack, which shares none of the package's code. It tries every set of taut rods
// until one is consistent, solves each by Gaussian elimination, and finds the corner forces by
// taking moments about each tier's base. against_model.tests compares the package with it.
import lashing { Attitude, Container, Corner, Motion, Part, Pitch, Position, Rod }
import math { pi }

// Another stack in the same call.
pub data Other { position: Position, boxes: List<Container>, lashing: Text?, is_refused: Bool }

// One stack, and all that bears on it. Its tiers are numbered from 0, so a tier is also an index.
pub data World {
  motion: Motion,
  position: Position,
  boxes: List<Container>,
  rods: List<Rod>,
  play_mm: F64 = 0.0,
  others: List<Other> = [],
}

// From here on, x is forward, y is to starboard and z is up, from the middle of the stack's base.
pub data Push { tier: Int, y: F64, z: F64, fx: F64, fy: F64, fz: F64 }

pub const width = 2.259

pub fn sides(corner: Corner) -> (F64, F64) {
  match corner {
    :fore_port => (1.0, -1.0)
    :fore_starboard => (1.0, 1.0)
    :aft_port => (-1.0, -1.0)
    :aft_starboard => (-1.0, 1.0)
  }
}

pub fn World.height_of(self, count: Int) -> F64 { @boxes[..count].sum(box => box.height_m) }

pub fn World.inertia(self, attitude: Attitude, box: Container) -> Push {
  roll = @motion.roll.degrees * pi / 180.0 * match attitude.roll {
    :to_port => -1.0
    :upright => 0.0
    :to_starboard => 1.0
  }

  pitch = @motion.pitch.degrees * pi / 180.0 * match attitude.pitch {
    :bow_up => -1.0
    :level => 0.0
    :bow_down => 1.0
  }

  roll_rate = roll * 4.0 * pi * pi / (@motion.roll.period_s * @motion.roll.period_s)
  pitch_rate = pitch * 4.0 * pi * pi / (@motion.pitch.period_s * @motion.pitch.period_s)
  z = @height_of(box.tier) + box.centre_of_gravity * box.height_m
  arm = @position.above_keel_m + z - @motion.axis_m
  tonnes = F64(box.weight_kg) / 1000.0

  // Away from the axes, a swing also carries the box up and down.
  downward = roll_rate * @position.starboard_m + pitch_rate * @position.forward_m
  Push {
    tier: box.tier,
    y: 0.0,
    z,
    fx: tonnes * (9.81 * pitch.sin() + pitch_rate * arm),
    fy: tonnes * (9.81 * pitch.cos() * roll.sin() + roll_rate * arm),
    fz: tonnes * (-9.81 * pitch.cos() * roll.cos() - downward),
  }
}

// Returns the heights of another stack's base and top.
fn World.extent(self, other: Other) -> (F64, F64) {
  base = other.position.above_keel_m - @position.above_keel_m
  (base, base + other.boxes.sum(box => box.height_m))
}

fn World.is_sheltered(self, leeward: F64, z: F64) -> Bool {
  neighbours = @others.filter(other => {
    millimetres = ((@position.starboard_m - other.position.starboard_m) * leeward * 1000.0).round()
    other.position.bay == @position.bay and 0.0 < millimetres <= 3000.0
  })

  not neighbours.is_empty() and neighbours.all(other => {
    (base, top) = @extent(other)
    base < z < top and not other.is_refused and @is_alongside(other.position)
  })
}

pub fn ends(position: Position) -> (F64, F64) {
  (position.forward_m - position.length_m / 2.0, position.forward_m + position.length_m / 2.0)
}

fn World.is_alongside(self, other: Position) -> Bool {
  (aft, fore) = ends(other)
  [ends(@position).0, ends(@position).1].all(x => aft - 1e-9 <= x <= fore + 1e-9)
}

// Cuts the box's side wherever another stack begins or ends, and pushes on each exposed strip.
pub fn World.wind(self, attitude: Attitude, box: Container) -> List<Push> {
  leeward = match attitude.roll {
    :to_port => -1.0
    :upright => return []
    :to_starboard => 1.0
  }

  kn_per_m = 0.98 * (@motion.wind_m_per_s / 40.0).powi(2) * @position.length_m
  (base, top) = (@height_of(box.tier), @height_of(box.tier + 1))
  edges = @others.flat_map(other => [@extent(other).0, @extent(other).1])
  cuts = (edges.filter(z => base < z < top) + [base, top]).sorted_by(z => z)

  var pushes = List<Push>()
  for i in 1..cuts.size {
    z = (cuts[i - 1] + cuts[i]) / 2.0
    if @is_sheltered(leeward, z) { continue }
    fy = leeward * kn_per_m * (cuts[i] - cuts[i - 1])
    pushes.push(Push { tier: box.tier, y: 0.0, z, fx: 0.0, fy, fz: 0.0 })
  }

  pushes
}

// Returns all that the sea and the wind put on the boxes.
pub fn World.pushes(self, attitude: Attitude) -> List<Push> {
  @boxes.flat_map(box => @wind(attitude, box) + [@inertia(attitude, box)])
}

pub fn World.is_thrown_both_ways(self) -> Bool {
  Pitch.all.any(pitch => {
    pushes = @pushes(Attitude { roll: :to_starboard, pitch }).map(push => push.fy)
    pushes.any(fy => fy < 0.0) and pushes.any(fy => fy > 0.0)
  })
}

// Returns the share of a push that its box takes at its top.
fn World.top_share(self, push: Push) -> F64 {
  (push.z - @height_of(push.tier)) / @boxes[push.tier].height_m
}

pub fn joint(rod: Rod) -> Int {
  rod.tier + if rod.casting is :top { 1 } else { 0 }
}

// Returns the force on the rod's casting for each kN of tension, and the rod's length.
pub fn World.line(self, rod: Rod) -> (Push, F64) {
  y = sides(rod.corner).1 * width / 2.0
  z = @height_of(joint(rod))
  length = ((rod.anchor_starboard_m - y).powi(2) + (rod.anchor_up_m - z).powi(2)).sqrt()
  fy = (rod.anchor_starboard_m - y) / length
  (Push { tier: rod.tier, y, z, fx: 0.0, fy, fz: (rod.anchor_up_m - z) / length }, length)
}

// Each row ends with its right-hand side.
fn eliminate(take equations: List<List<F64>>) -> List<F64> {
  var rows = equations
  for pivot in 0..rows.size {
    for other in 0..rows.size {
      if other == pivot { continue }
      factor = rows[other][pivot] / rows[pivot][pivot]
      for column in 0..=rows.size { rows[other][column] -= factor * rows[pivot][column] }
    }
  }

  List.filled_by(rows.size, i => rows[i][rows.size] / rows[i][i])
}

// Returns the tensions of the rods at one end, where `end` is 1 for fore and -1 for aft.
fn World.tensions(self, own: [Push], end: F64, rods: [Rod]) -> List<F64> {
  (n, play) = (@boxes.size, @play_mm * 0.001)
  for taut in 0..(1 << rods.size) {
    var rows = List.filled(n + 1, List.filled(n + 2, 0.0))
    for i, box in @boxes {
      frame = if (box.doors is :fore) == (end > 0.0) {
        box.door_end_kn_per_m
      } else {
        box.closed_end_kn_per_m
      }

      for (near, far) in [(i, i + 1), (i + 1, i)] {
        rows[near][near] += frame
        rows[near][far] -= frame
      }
    }

    for push in own {
      rows[push.tier][n + 1] += push.fy / 2.0 * (1.0 - @top_share(push))
      rows[push.tier + 1][n + 1] += push.fy / 2.0 * @top_share(push)
    }

    for i, rod in rods {
      (line, length) = @line(rod)
      if is_in(taut, i) {
        rows[joint(rod)][joint(rod)] += rod.stiffness_kn / length * line.fy * line.fy
        rows[joint(rod)][n + 1] -= rod.stiffness_kn / length * line.fy * play
      }
    }

    rows[0] = List.filled_by(n + 2, column => if column == 0 { 1.0 } else { 0.0 })
    sway = eliminate(rows)
    stretched = rods.map(rod => {
      (line, length) = @line(rod)
      drawn_out = -sway[joint(rod)] * line.fy
      (drawn_out - play) * rod.stiffness_kn / length
    })

    agrees = List.filled_by(rods.size, i => if is_in(taut, i) {
      stretched[i] >= -1e-9
    } else {
      stretched[i] <= 1e-9
    })

    if not agrees.has(false) { return stretched.map(kn => max(kn, 0.0)) }
  }

  panic("a stack of springs always has a position of rest")
}

fn is_in(set: Int, i: Int) -> Bool { ((set >> i) & 1) == 1 }

// Returns the upward force on one corner of the plane at height z, from the pushes above it.
fn World.lift(self, corner: Corner, z: F64, own: [Push], pulls: [Push]) -> F64 {
  (end, side) = sides(corner)
  rolling = own.sum(p => p.fy * (p.z - z)) / 2.0 + pulls.sum(p => p.fy * (p.z - z) - p.fz * p.y)
  pitching = own.sum(p => p.fx * (p.z - z)) / 2.0
  own.sum(p => p.fz) / 4.0
    + pulls.sum(p => p.fz) / 2.0
    - side * rolling / width
    - end * pitching / @position.length_m
}

// Returns the force on each part of each tier.
pub fn World.expected(self, attitude: Attitude) -> Map<(Int, Part), F64> {
  own = @pushes(attitude)
  var found = Map<(Int, Part), F64>()
  for corner in Corner.all {
    rods = @rods.filter(rod => rod.corner.end == corner.end)
    var pulls = List<Push>()
    for i, kn in @tensions(own, sides(corner).0, rods) {
      line = @line(rods[i]).0
      pulls.push(Push { ..line, fy: line.fy * kn, fz: line.fz * kn })
      found[(rods[i].tier, :rod(rods[i].name))] = kn
    }

    for tier in 0..@boxes.size {
      (base, top) = (@height_of(tier), @height_of(tier + 1))
      hooked = pulls.filter(pull => pull.tier >= tier)
      higher = hooked.filter(pull => pull.z > base)
      (here, above) = (own.filter(p => p.tier == tier), own.filter(p => p.tier > tier))
      at_top = @lift(corner, top, above, higher)
      at_base = @lift(corner, base, here + above, higher)
      swaying =
        above + here.map(p => Push { ..p, fx: p.fx * @top_share(p), fy: p.fy * @top_share(p) })

      found[(tier, :twistlock(corner))] = max(@lift(corner, base, here + above, hooked), 0.0)
      found[(tier, :corner_post(corner))] = max(-min(at_top, at_base), 0.0)
      found[(tier, :end_frame(corner.end))] =
        (swaying.sum(p => p.fy) / 2.0 + higher.sum(p => p.fy)).abs()
      found[(tier, :side_wall(corner.side))] = (swaying.sum(p => p.fx) / 2.0).abs()
      found[(tier, :weight)] = F64(@boxes[tier..].sum(each => each.weight_kg)) * 0.00981
    }
  }

  found
}

pub fn expected_limit(tier: Int, part: Part) -> F64 {
  match part {
    :rod(_) => 100.0 + F64(tier)
    :twistlock(_) => 200.0 + F64(tier)
    :corner_post(_) => 500.0 + F64(tier)
    :end_frame(_) => 150.0 + F64(tier)
    :side_wall(_) => 50.0 + F64(tier)
    :weight => (60_000.0 + F64(tier)) * 0.00981
  }
}
