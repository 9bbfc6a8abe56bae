// A stack as the loading program gives it, and the same stack set up from the ship's tables.
import ./force { End }
import ./motion { Point }
import ./tables { Limits, Position, Rod, Tables }

// The distance across an ISO container, between the centres of its corner castings.
pub const width_m = 2.259

// The defaults are those that class rules commonly take for a steel box.
pub data Container {
  id: Text,
  tier: Int,
  weight_kg: Int,
  height_m: F64,
  doors: End = :aft,
  centre_of_gravity: F64 = 0.45,  // As a share of its height.
  door_end_kn_per_m: F64 = 3_700.0,
  closed_end_kn_per_m: F64 = 15_700.0,
}

// The containers may be in any order. A stack with no lashing stands on twistlocks alone.
pub data Stack { bay: Int, row: Int, lashing: Text?, containers: List<Container> }

// Why a stack couldn't be solved.
pub type Reason =
  | bad_motion
  | unknown_position
  | unknown_lashing(name: Text)
  | no_limits(tier: Int)
  | bad_weight(tier: Int)
  | bad_height(tier: Int)
  | bad_centre_of_gravity(tier: Int)
  | bad_stiffness(tier: Int)
  | below_base(tier: Int)
  | repeated_tier(tier: Int)
  | nothing_below(tier: Int)
  | rod_has_no_length(name: Text)
  | overflow

Reason is Shown {
  fn text(self) -> Text {
    match self {
      :bad_motion => "the motion needs angles of 0 to 90 degrees, periods above 0 and a finite axis"
      :unknown_position => "positions.csv doesn't have this bay and row"
      :unknown_lashing(name) => "rods.csv has no lashing called {name} in this bay"
      :no_limits(tier) => "limits.csv doesn't have tier {tier} of this bay"
      :bad_weight(tier) => "the container in tier {tier} needs a weight above 0"
      :bad_height(tier) => "the container in tier {tier} needs a height above 0"
      :bad_centre_of_gravity(tier) =>
        "the container in tier {tier} has its centre of gravity outside it"
      :bad_stiffness(tier) => "the container in tier {tier} needs a stiffness above 0 at each end"
      :below_base(tier) => "tier {tier} is below the base of this stack"
      :repeated_tier(tier) => "tier {tier} has more than one container"
      :nothing_below(tier) => "the container in tier {tier} has an empty slot below it"
      :rod_has_no_length(name) => "the rod {name} is anchored at its own casting"
      :overflow => "a force is too large to work out"
    }
  }
}

// A container in its place, with its own row of limits. `base_m` is from the base of the stack.
pub data Level { container: Container, limits: Limits, centre: Point, base_m: F64 }

pub spec fn Level.has_own_row(self, tables: Tables, bay: Int) -> Bool {
  identical(tables.limits_for(bay, @container.tier), some(@limits))
}

// A rod that's hooked to the container at `level`, where the lowest is 0. The two cosines give its
// direction from the casting to the anchor.
pub data FittedRod { rod: Rod, level: Size, kn_per_m: F64, to_starboard: F64, to_up: F64 }

// A stack that's ready to solve. Its levels run from the bottom up.
pub data Column { length_m: F64, levels: List<Level>, rods: List<FittedRod> }
  where rods.all(fitted => fitted.level < levels.size)

pub fn Column.of(tables: Tables, stack: Stack) -> Column fails Reason {
  claim if succeeds { result.levels.size == stack.containers.size }
  claim if succeeds {
    every level in result.levels { level.has_own_row(tables, stack.bay) }
  }

  claim if succeeds {
    every container in stack.containers {
      any level in result.levels { identical(level.container, container) }
    }
  }

  position = tables.position(stack.bay, stack.row) else fail :unknown_position
  rising = stack.containers.sorted_by(each => each.tier)
  levels = stow(tables, stack.bay, position, rising)

  prove every container in rising {
    any level in levels { identical(level.container, container) }
  }

  rods: List<Rod> = match stack.lashing {
    some(name) => tables.rods(stack.bay, name) else fail :unknown_lashing(name)
    none => []
  }

  Column { length_m: position.length_m, rods: fit_all(rods, levels), levels }
}

// Stands each container on the one before it.
fn stow(tables: Tables, bay: Int, position: Position, containers: [Container]) -> List<Level>
    fails Reason {
  var levels = List<Level>(), base_m = 0.0, free_tier: Int? = position.bottom_tier
  for i, container in containers {
    tier = container.tier
    limits = tables.limits_for(bay, tier) else fail :no_limits(tier)
    if container.flaw() is some(reason) { fail reason }
    if tier < position.bottom_tier { fail :below_base(tier) }
    if i > 0 and tier == containers[i - 1].tier { fail :repeated_tier(tier) }
    if free_tier != tier { fail :nothing_below(tier) }

    centre = Point {
      forward_m: position.forward_m,
      starboard_m: position.starboard_m,
      above_keel_m: position.above_keel_m + base_m + container.centre_m(),
    }

    levels.push(Level { container, limits, centre, base_m })
    base_m += container.height_m
    free_tier = tables.tier_above(bay, tier)
  }

  levels
}

fn fit_all(rods: [Rod], levels: [Level]) -> List<FittedRod> fails Reason {
  claim if succeeds {
    every fitted in result { fitted.level < levels.size }
  }

  rods.filter_map(rod => {
    // A short stack has nothing to hook the higher rods to.
    level = try levels.find_where(each => each.container.tier == rod.tier)
    fit(rod, level, levels[level])
  })
}

fn fit(rod: Rod, level: Size, hooked_to: Level) -> FittedRod fails Reason {
  casting_m = match rod.casting {
    :bottom => hooked_to.base_m
    :top => hooked_to.base_m + hooked_to.container.height_m
  }

  across_m = rod.anchor_starboard_m - rod.corner.side.sign * width_m / 2.0
  up_m = rod.anchor_up_m - casting_m
  length_m = across_m.hypot(up_m)

  // Heights are rounded as they're added up, so a rod of no length may come out as a tiny one.
  if length_m < 1e-9 { fail :rod_has_no_length(rod.name) }

  FittedRod {
    rod,
    level,
    kn_per_m: rod.stiffness_kn / length_m,
    to_starboard: across_m / length_m,
    to_up: up_m / length_m,
  }
}

fn Container.flaw(self) -> Reason? {
  if @weight_kg <= 0 { return :bad_weight(@tier) }
  if not is_positive(@height_m) { return :bad_height(@tier) }
  if not (0.0 <= @centre_of_gravity <= 1.0) { return :bad_centre_of_gravity(@tier) }
  if not End.all.all(end => is_positive(@racking_kn_per_m(end))) { return :bad_stiffness(@tier) }
  none
}

fn is_positive(number: F64) -> Bool { number > 0.0 and number.is_finite() }

// Returns how far its centre of gravity is above its base.
internal fn Container.centre_m(self) -> F64 { @centre_of_gravity * @height_m }

internal fn Container.racking_kn_per_m(self, end: End) -> F64 {
  if end == @doors { @door_end_kn_per_m } else { @closed_end_kn_per_m }
}
