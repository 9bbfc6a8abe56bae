// Turns a test's generated values into a World for the model. Each plan gives its figures as shares
// of their ranges.
import lashing { Container, Corner, Motion, Position, Rod, Side, Swing }
import math { pi }
import ./model { Other, World, ends, sides }

pub type Percent = Int where 0 <= it <= 100

fn between(low: F64, high: F64, share: Percent) -> F64 { low + (high - low) * F64(share) / 100.0 }

pub data BoxPlan {
  weight: Percent,
  height: Percent,
  centre: Percent,
  doors_fore: Bool,
  door_end: Percent,
  closed_end: Percent,
}

pub data RodPlan {
  level: Percent,
  at_top: Bool,
  corner: Corner,
  across: Percent,
  up: Percent,
  stiffness: Percent,
}

pub data SeaPlan {
  roll: Percent,
  roll_period: Percent,
  pitch: Percent,
  pitch_period: Percent,
  axis: Percent,
  forward: Percent,
  starboard: Percent,
  deck: Percent,
  length: Percent,
}

pub type Boxes = List<BoxPlan> where 1 <= it.size <= 8
pub type Rods = List<RodPlan> where it.size <= 8

// Returns a stack that stands alone, with no wind and no play. By default, the axes are never so
// far above a container that the roll throws it the other way from the rest.
pub fn world(sea: SeaPlan, boxes: [BoxPlan], rods: [RodPlan], highest_axis_m: F64 = 25.0) -> World {
  World {
    motion: Motion {
      roll: Swing {
        degrees: between(35.0, 0.0, sea.roll),
        period_s: between(8.0, 35.0, sea.roll_period),
      },
      pitch: Swing {
        degrees: between(9.0, 0.0, sea.pitch),
        period_s: between(5.0, 20.0, sea.pitch_period),
      },
      axis_m: between(highest_axis_m, 2.0, sea.axis),
    },
    position: Position {
      bay: 1,
      row: 1,
      bottom_tier: 0,
      forward_m: between(-180.0, 180.0, sea.forward),
      starboard_m: between(-28.0, 28.0, sea.starboard),
      above_keel_m: between(35.0, 15.0, sea.deck),
      length_m: between(5.853, 13.513, sea.length),
    },
    boxes: List.filled_by(boxes.size, tier => Container {
      id: "{tier}",
      tier,
      weight_kg: 2_000 + 300 * boxes[tier].weight,
      height_m: between(2.9, 1.3, boxes[tier].height),
      centre_of_gravity: between(1.0, 0.0, boxes[tier].centre),
      doors: if boxes[tier].doors_fore { :fore } else { :aft },
      door_end_kn_per_m: between(1_000.0, 8_000.0, boxes[tier].door_end),
      closed_end_kn_per_m: between(20_000.0, 4_000.0, boxes[tier].closed_end),
    }),
    rods: List.filled_by(rods.size, i => Rod {
      bay: 1,
      lashing: "any",
      name: "{i}",
      tier: rods[i].level % boxes.size,
      casting: if rods[i].at_top { :top } else { :bottom },
      corner: rods[i].corner,
      anchor_starboard_m: between(-2.0, 2.0, rods[i].across),
      anchor_up_m: between(-0.5, 8.0, rods[i].up),
      stiffness_kn: between(90_000.0, 5_000.0, rods[i].stiffness),
    }),
  }
}

// Rods only affect each other at the same end.
pub fn all_aft(rods: [RodPlan]) -> List<RodPlan> {
  rods.map(rod => RodPlan {
    ..rod,
    corner: if sides(rod.corner).1 > 0.0 { :aft_starboard } else { :aft_port },
  })
}

// Moves the axes to where a roll throws what's below this share of the stack's height one way, and
// what's above it the other.
pub fn bent_at(case: World, share: Percent) -> World {
  roll = max(case.motion.roll.degrees * pi / 180.0, 1e-9)
  drop_m = 9.81 * roll.sin() / roll * (case.motion.roll.period_s / (2.0 * pi)).powi(2)
  still_m = case.position.above_keel_m + between(0.0, case.height_of(case.boxes.size), share)
  World { ..case, motion: Motion { ..case.motion, axis_m: still_m + drop_m } }
}

pub fn in_wind(case: World, speed: Percent) -> World {
  World { ..case, motion: Motion { ..case.motion, wind_m_per_s: between(100.0, 0.0, speed) } }
}

// Half of these plays are under 7 mm, where some rods are taut and others aren't.
pub fn loosened(case: World, share: Percent) -> World {
  World { ..case, play_mm: 50.0 * between(0.02, 1.0, share).powi(3) }
}

// Most of these are within reach, and most plans are sound, so that there's often some shelter.
table Gap    | metres: F64 {
  usual      | 2.5
  closest    | 2.259
  narrow     | 0.4
  widest     | 3.0
  too_wide   | 3.01
  same_place | 0.0
}

type Tiers = List<Percent> where it.size <= 8

data OtherPlan { heights: Tiers, fault: Percent }

type OtherPlans = List<OtherPlan> where 1 <= it.size <= 3

// How a row's length and middle differ from the stack's. Most of these leave it alongside.
table Fit    | longer_m: F64 | forward_m: F64 {
  same       | 0.0           | 0.0
  longer     | 1.5           | 0.0
  off_centre | 6.1           | 2.0
  level_aft  | 1.5           | 0.75
  level_fore | 1.5           | -0.75
  open_aft   | 1.5           | 0.76
  open_fore  | 0.0           | -0.01
  shorter    | -0.01         | 0.0
}

pub data OtherRow {
  side: Side,
  gap: Gap,
  fit: Fit,
  raised: Percent?,
  bay: Percent,
  plans: OtherPlans,
}

pub type Rows = List<OtherRow> where it.size <= 4

fn overlap(a: Position, b: Position) -> Bool {
  a.bay == b.bay
    and ((a.starboard_m - b.starboard_m).abs() * 1000.0).round() < 2259.0
    and max(ends(a).0, ends(b).0) < min(ends(a).1, ends(b).1)
}

// Returns the position that a row is drawn with, which may overlap others.
fn OtherRow.beside(self, own: Position, row: Int) -> Position {
  Position {
    ..own,
    bay: if @bay % 8 == 7 { 2 } else { 1 },
    row,
    forward_m: own.forward_m + @fit.forward_m,
    starboard_m: own.starboard_m + @side.sign * @gap.metres,
    above_keel_m: own.above_keel_m + (@raised.map(share => between(6.0, -3.0, share)) else 0.0),
    length_m: own.length_m + @fit.longer_m,
  }
}

// Tables with rows that overlap are refused. So a row that would overlap the stack's own is moved
// ahead, and one that would overlap an earlier row becomes that row.
fn made_clear(drawn: Position, own: Position, earlier: [Position]) -> Position {
  var position = drawn
  if overlap(position, own) { position.forward_m += 25.0 * F64(earlier.size + 1) }
  earlier.first_where(other => overlap(other, position)) else position
}

// Two in every 16 values of `fault` give a stack that's refused, for its weights or its lashing.
fn OtherPlan.stowed_at(self, position: Position) -> Other {
  (is_weightless, is_mislashed) = (@fault % 16 == 14, @fault % 16 == 15)
  Other {
    position,
    boxes: List.filled_by(@heights.size, tier => Container {
      id: "{tier}",
      tier,
      weight_kg: if is_weightless { 0 } else { 30_000 },
      height_m: between(2.9, 0.65, @heights[tier]),
    }),
    lashing: if is_mislashed { "unknown" } else { none },
    is_refused: is_weightless or is_mislashed,
  }
}

// Puts the stack in one call with every plan for these rows.
pub fn among(case: World, rows: [OtherRow]) -> World {
  var positions = List<Position>(), others = List<Other>()
  for i, row in rows {
    position = made_clear(row.beside(case.position, i + 2), case.position, positions)
    positions.push(position)
    for plan in row.plans { others.push(plan.stowed_at(position)) }
  }

  World { ..case, others }
}

// Rows that are drawn freely seldom all give shelter, so tests try them like this too.
pub fn abreast(rows: [OtherRow]) -> List<OtherRow> {
  rows.map(row => OtherRow {
    ..row,
    fit: :same,
    gap: if row.gap is :narrow { :usual } else { row.gap },
  })
}
