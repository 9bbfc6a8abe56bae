// A stack as the loading program gives it, and the same stack set up from the ship's tables.
import ./force { End, rounding_m, width_m }
import ./motion { Point }
import ./tables { Tables }
import ./tables/rows { Limits, Position, Rod }

// No container is lighter, so a smaller weight is missing, or is in tonnes.
const least_weight_kg = 1_000

const least_play_mm = 0.0
const most_play_mm = 50.0

// The defaults are those that class rules commonly take for a steel box.
pub data Container {
  id: Text,
  tier: Int,
  weight_kg: Int,
  height_m: F64,
  doors: End = :aft,
  centre_of_gravity: F64 = 0.45,  // As a share of its height.
  door_end_kn_per_m: F64 = 3_700.0,
  closed_end_kn_per_m: F64 = 15_700.0,
}

// The containers may be in any order. A stack with no lashing stands on twistlocks alone.
pub data Stack {
  bay: Int,
  row: Int,
  lashing: Text?,
  containers: List<Container>,
  play_mm: F64 = 0.0,  // How far each of its rods is drawn out before it carries anything.
}

// Why a stack couldn't be solved.
pub type Reason =
  | bad_motion
  | bad_wind
  | unknown_position
  | unknown_lashing(name: Text)
  | lashing_not_for_row(name: Text)
  | no_limits(tier: Int)
  | bad_weight(tier: Int)
  | bad_height(tier: Int)
  | bad_centre_of_gravity(tier: Int)
  | bad_stiffness(tier: Int)
  | below_base(tier: Int)
  | repeated_tier(tier: Int)
  | nothing_below(tier: Int)
  | rod_has_no_length(name: Text)
  | bad_play
  | dropped_rod_stretched(name: Text)
  | overflow

Reason is Shown {
  fn text(self) -> Text {
    match self {
      :bad_motion => "the motion needs angles of 0 to 90 degrees, periods above 0 and a finite axis"
      :bad_wind => "the wind needs a speed of 0 to 100 m/s"
      :unknown_position => "positions.csv doesn't have this bay and row"
      :unknown_lashing(name) => "rods.csv has no lashing called {name} in this bay"
      :lashing_not_for_row(name) =>
        "the lashings column of positions.csv doesn't name {name} for this row"
      :no_limits(tier) => "limits.csv doesn't have tier {tier} of this bay"
      :bad_weight(tier) =>
        "the container in tier {tier} needs a weight of at least {least_weight_kg.with_commas()} kg"
      :bad_height(tier) => "the container in tier {tier} needs a height above 0"
      :bad_centre_of_gravity(tier) =>
        "the container in tier {tier} has its centre of gravity outside it"
      :bad_stiffness(tier) => "the container in tier {tier} needs a stiffness above 0 at each end"
      :below_base(tier) => "tier {tier} is below the base of this stack"
      :repeated_tier(tier) => "tier {tier} has more than one container"
      :nothing_below(tier) => "the container in tier {tier} has an empty slot below it"
      :rod_has_no_length(name) => "the rod {name} is anchored at its own casting"
      :bad_play => "the rods need a play of {least_play_mm} to {most_play_mm} mm"
      :dropped_rod_stretched(name) => "the roll throws the containers opposite ways, and stretches the rod {name} after it's dropped"
      :overflow => "a force is too large to work out"
    }
  }
}

// A container in its place, with its own row of limits. `base_m` is from the base of the stack.
pub data Level { container: Container, limits: Limits, centre: Point, base_m: F64 }

pub spec fn Level.has_own_row(self, tables: Tables, bay: Int) -> Bool {
  identical(tables.limits_for(bay, @container.tier), some(@limits))
}

// A rod that's hooked to the container at `level`, where the lowest is 0. The two cosines give its
// direction from the casting to the anchor.
pub data FittedRod { rod: Rod, level: Size, kn_per_m: F64, to_starboard: F64, to_up: F64 }

// A stack that's ready to solve. Its levels run from the bottom up.
pub data Column {
  length_m: F64,
  above_keel_m: F64,
  levels: List<Level>,
  rods: List<FittedRod>,
  play_m: F64,
} where rods.all(fitted => fitted.level < levels.size)

// A stack with several faults gets the first of these as its reason. Callers see which, so the
// steps below have to stay in this order.
// 1. The tables don't have its position.
// 2. Its bay has its lashing, but its row may not use it.
// 3. A container has a fault. The lowest comes first, and `stow` has the order within one.
// 4. Its bay doesn't have its lashing.
// 5. A rod has no length.
// 6. Its play is out of range.
pub fn Column.of(tables: Tables, stack: Stack) -> Column fails Reason {
  claim if succeeds { result.levels.size == stack.containers.size }
  claim if succeeds {
    every level in result.levels { level.has_own_row(tables, stack.bay) }
  }

  claim if succeeds {
    every container in stack.containers {
      any level in result.levels { identical(level.container, container) }
    }
  }

  claim if succeeds {
    every i, level in result.levels {
      every j in 0..i { result.levels[j].container.tier < level.container.tier }
    }
  }

  claim if succeeds { result.is_set_up_from(tables, stack) }
  claim if succeeds { stack.is_sound(tables) }
  claim if fails reason { reason.is_true_of(tables, stack) }

  position = tables.position(stack.bay, stack.row) else fail :unknown_position
  check_lashing_for_row(tables, position, stack)
  rising = stack.containers.sorted_by(each => each.tier)
  levels = stow(tables, stack.bay, position, rising)

  prove every tier: Int { is_filled(tier, rising) == is_filled(tier, stack.containers) }

  rods = find_rods(tables, stack)
  fitted = fit_all(rods, levels)
  if not (least_play_mm <= stack.play_mm <= most_play_mm) { fail :bad_play }

  Column {
    length_m: position.length_m,
    above_keel_m: position.above_keel_m,
    levels,
    rods: fitted,
    play_m: stack.play_mm / 1000.0,
  }
}

// The heights are added up as `stow` adds them, so one container's top is just the next one's base.
internal fn Column.top_above_keel_m(self, level: Level) -> F64 {
  @above_keel_m + (level.base_m + level.container.height_m)
}

// A lashing that the bay doesn't have gets past this, and is left to `find_rods`.
fn check_lashing_for_row(tables: Tables, position: Position, stack: Stack) fails Reason {
  proved require identical(tables.position(stack.bay, stack.row), some(position))

  name = stack.lashing else return
  if tables.has_lashing(stack.bay, name) and not tables.allows(position, name) {
    fail :lashing_not_for_row(name)
  }
}

// Stands each container on the one before it. A container with several faults gets the first that's
// looked for here.
fn stow(tables: Tables, bay: Int, position: Position, containers: [Container]) -> List<Level>
    fails Reason {
  proved require every i in 0..containers.size {
    every j in 0..i { containers[j].tier <= containers[i].tier }
  }

  claim if succeeds {
    every container in containers {
      container.is_sound() and container.stands(tables, bay, position, containers)
    }
  }

  claim if succeeds {
    every i in 0..containers.size {
      every j in 0..i { containers[j].tier < containers[i].tier }
    }
  }

  claim if succeeds {
    result.size == containers.size and every i, level in result {
      identical(level.container, containers[i]) and level.has_own_row(tables, bay)
    }
  }

  claim if succeeds { stand_at(result, position) }
  claim if fails reason {
    reason.is_about_a_container(tables, bay, position, containers)
  }

  var levels = List<Level>(), base_m = 0.0, free_tier: Int? = position.bottom_tier
  for i, container in containers {
    invariant levels.size == i and every k, level in levels {
      identical(level.container, containers[k]) and level.has_own_row(tables, bay)
    }

    invariant stand_at(levels, position) and identical(base_m, top_of(levels, i))
    invariant every each in containers[..i] {
      each.is_sound() and each.stands(tables, bay, position, containers)
    }

    invariant every k in 0..i {
      every j in 0..k { containers[j].tier < containers[k].tier }
    }

    invariant free_tier
      == if i == 0 {
        some(position.bottom_tier)
      } else {
        tables.tier_above(bay, containers[i - 1].tier)
      }

    tier = container.tier
    limits = tables.limits_for(bay, tier) else fail :no_limits(tier)
    if container.flaw() is some(reason) { fail reason }
    if tier < position.bottom_tier { fail :below_base(tier) }
    if i > 0 and tier == containers[i - 1].tier { fail :repeated_tier(tier) }

    // The containers are in order, so one that isn't in the free tier has left it empty.
    prove free_tier is some(free)
      and free <= tier
      and is_slot(free, tables, bay, position)
      and (free == tier or not is_filled(free, containers))
    if free_tier != tier { fail :nothing_below(tier) }

    centre = Point {
      forward_m: position.forward_m,
      starboard_m: position.starboard_m,
      above_keel_m: position.above_keel_m + base_m + container.centre_m(),
    }

    levels.push(Level { container, limits, centre, base_m })
    base_m += container.height_m
    free_tier = tables.tier_above(bay, tier)
  }

  levels
}

fn find_rods(tables: Tables, stack: Stack) -> List<Rod> fails Reason {
  name = stack.lashing else return []
  tables.rods(stack.bay, name) else fail :unknown_lashing(name)
}

fn fit_all(rods: [Rod], levels: [Level]) -> List<FittedRod> fails Reason {
  proved require every i, rod in rods {
    every j in 0..i { rods[j].name != rod.name }
  }

  claim if succeeds {
    every fitted in result { fitted.level < levels.size }
  }

  claim if succeeds { are_fitted(result, rods, levels) }

  claim if fails reason {
    reason is :rod_has_no_length(name) and rods.any(rod => rod.name == name)
  }

  rods.filter_map(rod => {
    // A short stack has nothing to hook the higher rods to.
    level = try levels.find_where(each => each.container.tier == rod.tier)
    fit(rod, level, levels[level])
  })
}

fn fit(rod: Rod, level: Size, hooked_to: Level) -> FittedRod fails Reason {
  casting_m = match rod.casting {
    :bottom => hooked_to.base_m
    :top => hooked_to.base_m + hooked_to.container.height_m
  }

  across_m = rod.anchor_starboard_m - rod.corner.side.sign * width_m / 2.0
  up_m = rod.anchor_up_m - casting_m
  length_m = across_m.hypot(up_m)

  // Heights are rounded as they're added up, so a rod of no length may come out as a tiny one.
  if length_m < rounding_m { fail :rod_has_no_length(rod.name) }

  FittedRod {
    rod,
    level,
    kn_per_m: rod.stiffness_kn / length_m,
    to_starboard: across_m / length_m,
    to_up: up_m / length_m,
  }
}

fn Container.flaw(self) -> Reason? {
  if @weight_kg < least_weight_kg { return :bad_weight(@tier) }
  if not is_positive(@height_m) { return :bad_height(@tier) }
  if not (0.0 <= @centre_of_gravity <= 1.0) { return :bad_centre_of_gravity(@tier) }
  if not End.all.all(end => is_positive(@racking_kn_per_m(end))) { return :bad_stiffness(@tier) }
  none
}

fn is_positive(number: F64) -> Bool { number > 0.0 and number.is_finite() }

// Returns how far its centre of gravity is above its base.
internal fn Container.centre_m(self) -> F64 { @centre_of_gravity * @height_m }

internal fn Container.racking_kn_per_m(self, end: End) -> F64 {
  if end == @doors { @door_end_kn_per_m } else { @closed_end_kn_per_m }
}

// The definitions below are for claims. They give each rule again, so that a slip above is caught.

spec fn is_above_0(number: F64) -> Bool { number.is_finite() and 0.0 < number }

spec fn Container.is_sound(self) -> Bool {
  @weight_kg >= 1_000
    and is_above_0(@height_m)
    and 0.0 <= @centre_of_gravity <= 1.0
    and is_above_0(@door_end_kn_per_m)
    and is_above_0(@closed_end_kn_per_m)
}

spec fn is_slot(tier: Int, tables: Tables, bay: Int, position: Position) -> Bool {
  tier == position.bottom_tier
    or (tier > position.bottom_tier and tables.limits_for(bay, tier) is not none)
}

spec fn is_filled(tier: Int, containers: [Container]) -> Bool {
  any container in containers { container.tier == tier }
}

// It's in a slot that has limits, and every slot below it is filled.
spec fn Container.stands(
  self,
  tables: Tables,
  bay: Int,
  position: Position,
  containers: [Container],
) -> Bool {
  tables.limits_for(bay, @tier) is not none and @tier >= position.bottom_tier and every lower: Int {
    if lower < @tier and is_slot(lower, tables, bay, position) { is_filled(lower, containers) }
  }
}

pub spec fn Stack.is_sound(self, tables: Tables) -> Bool {
  opaque

  @is_sound_but_for_play(tables) and @has_sound_play()
}

pub spec fn Stack.has_sound_play(self) -> Bool { @play_mm >= 0.0 and @play_mm <= 50.0 }

spec fn Stack.is_sound_but_for_play(self, tables: Tables) -> Bool {
  tables.position(@bay, @row) is some(position)
    and (if @lashing is some(name) {
      tables.rods(@bay, name) is not none and tables.may_use(position, name)
    })
    and every container in @containers {
      container.is_sound() and container.stands(tables, @bay, position, @containers)
    }
}

// The stack really has this fault. It takes arithmetic to tell that a rod has no length, so that
// one need only name a rod of the stack's own lashing.
pub spec fn Reason.is_true_of(self, tables: Tables, stack: Stack) -> Bool {
  match self {
    :unknown_position => tables.position(stack.bay, stack.row) is none
    :unknown_lashing(name) => stack.lashing == name and tables.rods(stack.bay, name) is none
    :lashing_not_for_row(name) => stack.lashing == name
      and tables.rods(stack.bay, name) is not none
      and tables.position(stack.bay, stack.row) is some(position)
      and not tables.may_use(position, name)
    :rod_has_no_length(name) => stack.lashing is some(lashing)
      and tables.rods(stack.bay, lashing) is some(rods)
      and rods.any(rod => rod.name == name)
    :bad_play => stack.is_sound_but_for_play(tables) and not stack.has_sound_play()
    else => tables.position(stack.bay, stack.row) is some(position)
      and @is_about_a_container(tables, stack.bay, position, stack.containers)
  }
}

// The reasons that solving can give for a column that's been set up.
internal spec fn Reason.is_from_solving(self, column: Column) -> Bool {
  match self {
    :overflow => true
    :dropped_rod_stretched(name) => any fitted in column.rods { fitted.rod.name == name }
    else => false
  }
}

spec fn Reason.is_about_a_container(
  self,
  tables: Tables,
  bay: Int,
  position: Position,
  containers: [Container],
) -> Bool {
  any box in containers {
    match self {
      :no_limits(tier) => box.tier == tier and tables.limits_for(bay, tier) is none
      :bad_weight(tier) => box.tier == tier and box.weight_kg < 1_000
      :bad_height(tier) => box.tier == tier and not is_above_0(box.height_m)
      :bad_centre_of_gravity(tier) => box.tier == tier and not (0.0 <= box.centre_of_gravity <= 1.0)
      :bad_stiffness(tier) => box.tier == tier
        and not (is_above_0(box.door_end_kn_per_m) and is_above_0(box.closed_end_kn_per_m))
      :below_base(tier) => box.tier == tier and tier < position.bottom_tier
      :repeated_tier(tier) => box.tier == tier and containers.count(each => each.tier == tier) > 1
      :nothing_below(tier) => box.tier == tier and any lower: Int {
        lower < tier and is_slot(lower, tables, bay, position) and not is_filled(lower, containers)
      }
      else => false
    }
  }
}

// Its place and its rods are those of the stack's own bay, row and lashing, with the stack's play.
pub spec fn Column.is_set_up_from(self, tables: Tables, stack: Stack) -> Bool {
  tables.position(stack.bay, stack.row) is some(position)
    and position.bay == stack.bay
    and position.row == stack.row
    and identical(@length_m, position.length_m)
    and identical(@above_keel_m, position.above_keel_m)
    and stand_at(@levels, position)
    and are_fitted(@rods, stack.own_rods(tables), @levels)
    and identical(@play_m, stack.play_mm / 1000.0)
}

// Returns one of the rows of the stack's bay. It's for proved.stet, which is outside src/ and so
// can't call `Tables.position`. Making that `pub` would hand it to the package's users too.
pub spec fn Stack.position_in_bay(self, tables: Tables, row: Int) -> Position? {
  tables.position(@bay, row)
}

pub spec fn Stack.own_rods(self, tables: Tables) -> [Rod] {
  claim every rod in result { rod.bay == @bay and @lashing == rod.lashing }

  if @lashing is some(name) and tables.rods(@bay, name) is some(rods) { rods } else { [] }
}

spec fn top_of(levels: [Level], count: Int) -> F64 {
  if 0 < count <= levels.size {
    levels[count - 1].base_m + levels[count - 1].container.height_m
  } else {
    0.0
  }
}

spec fn stand_at(levels: [Level], position: Position) -> Bool {
  every i, level in levels {
    identical(level.base_m, top_of(levels, i))
      and identical(level.centre.forward_m, position.forward_m)
      and identical(level.centre.starboard_m, position.starboard_m)
      and identical(
        level.centre.above_keel_m,
        position.above_keel_m
          + level.base_m
          + level.container.centre_of_gravity * level.container.height_m,
      )
  }
}

// Each of these rods whose tier has a container is hooked to that container, and no other rod is.
// None is hooked on twice, which would split its tension between the two.
spec fn are_fitted(fitted: [FittedRod], rods: [Rod], levels: [Level]) -> Bool {
  (every each in fitted {
    each.level < levels.size
      and levels[each.level].container.tier == each.rod.tier
      and any rod in rods { identical(rod, each.rod) }
  })
    and (every i, each in fitted {
      every j in 0..i { fitted[j].rod.name != each.rod.name }
    })
    and every rod in rods {
      if levels.any(level => level.container.tier == rod.tier) {
        any each in fitted { identical(each.rod, rod) }
      }
    }
}
