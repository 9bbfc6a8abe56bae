// Carries the forces down a stack from its top, once the rods' tensions are known.
import ./force { Corner, End, Force, Side, width_m }
import ./motion { Attitude, Motion, weight_kn }
import ./racking { Loading, Tension }
import ./shelter { Shelter }
import ./stack { Column, FittedRod, Level, Reason }
import ./tables/rows { Casting }
import ./wind { Wind, is_wind_on }

// What a force acts on. Each part belongs to one container.
pub type Part =
  | rod(name: Text)      // The tension in a rod that's hooked to it.
  | twistlock(Corner)    // The uplift on a twistlock under it.
  | corner_post(Corner)  // The compression at whichever end of the post has more.
  | end_frame(End)       // The racking across the ship.
  | side_wall(Side)      // The racking along the ship.
  | weight               // Its weight in still water, with that of all the containers above it.

Part is Shown {
  fn text(self) -> Text {
    match self {
      :rod(name) => "tension in rod {name}"
      :twistlock(corner) => "uplift on {corner.end} {corner.side} twistlock"
      :corner_post(corner) => "compression in {corner.end} {corner.side} post"
      :end_frame(end) => "racking of {end} end"
      :side_wall(side) => "racking of {side} side"
      :weight => "weight"
    }
  }
}

pub data Load { part: Part, kn: F64 }

// The forces on one container, with the ship in one attitude. `feet` has what each bottom corner
// puts on the twistlock under it, in the order of `Corner.all`. A slack rod's load is 0. `wind_kn`
// is the wind's force on its side, toward the side that the ship is rolled to, and has no limit.
pub data Forces {
  attitude: Attitude,
  loads: List<Load>,
  feet: Corners,
  slack_rods: List<Text>,
  wind_kn: F64,
}

pub type Corners = [Force; 4]

data Pull { fitted: FittedRod, tension: Tension }

pub spec fn Load.is_sound(self) -> Bool {
  @kn.is_finite() and if @part is :rod(_) { @kn >= 0.0 }
}

pub spec fn Forces.is_sound(self) -> Bool {
  @wind_kn.is_finite()
    and @wind_kn >= 0.0
    and (every load in @loads { load.is_sound() })
    and every foot in @feet {
      foot.forward.is_finite() and foot.starboard.is_finite() and foot.up.is_finite()
    }
}

pub spec fn has_load_on(loads: [Load], part: Part) -> Bool {
  any load in loads { load.part == part }
}

// Every container has all of the parts, apart from rods.
pub spec fn has_every_part(loads: [Load]) -> Bool {
  every part: Part { part is :rod(_) or has_load_on(loads, part) }
}

pub spec fn has_own_rods(loads: [Load], column: Column, level: Int) -> Bool {
  (every fitted in column.rods {
    if fitted.level == level { has_load_on(loads, :rod(fitted.rod.name)) }
  })
    and every load in loads {
      if load.part is :rod(name) {
        any fitted in column.rods { fitted.level == level and fitted.rod.name == name }
      }
    }
}

// Returns the forces on each of the column's containers, from the bottom up.
pub fn forces(
  column: Column,
  motion: Motion,
  attitude: Attitude,
  shelter: Shelter = Shelter {},
) -> List<Forces> fails Reason {
  claim if fails reason { reason.is_from_solving(column) }
  claim if succeeds { result.size == column.levels.size }
  claim if succeeds {
    every each in result {
      each.is_sound() and each.attitude == attitude and has_every_part(each.loads)
    }
  }

  claim if succeeds {
    every i, each in result { has_own_rods(each.loads, column, i) }
  }

  claim if succeeds {
    every i, each in result {
      is_wind_on(each.wind_kn, column.levels[i], column, shelter, motion, attitude.roll)
    }
  }

  loadings = column.levels.map(level => Loading {
    sea: motion.acceleration(attitude, level.centre) * (F64(level.container.weight_kg) / 1000.0),
    wind: Wind.on(level, column, shelter, motion, attitude.roll),
  })

  tensions = racking.tensions(column, loadings)
  pulls = List.filled_by(tensions.size, i => Pull { fitted: column.rods[i], tension: tensions[i] })

  var found = List<Forces>(), above: Corners = [Force {}; 4], carried_kg = 0.0
  for i, level in reverse column.levels {
    invariant every each in found { each.is_sound() and each.attitude == attitude }
    invariant every each in found { has_every_part(each.loads) }
    invariant every k, each in found {
      has_own_rods(each.loads, column, column.levels.size - 1 - k)
    }

    invariant every k, each in found {
      identical(each.wind_kn, loadings[column.levels.size - 1 - k].wind.starboard_kn.abs())
    }

    hooked = pulls.filter(pull => pull.fitted.level == i)
    body = carry(level, column.length_m, loadings[i], with_rods(above, hooked, :top))
    feet = with_rods(body.bottom, hooked, :bottom)
    carried_kg += F64(level.container.weight_kg)

    loads = list_loads(body, feet, hooked, carried_kg)
    prove every k, fitted in column.rods {
      if fitted.level == i {
        any pull in hooked { identical(pull, pulls[k]) }
      }
    }

    prove has_own_rods(loads, column, i)

    if not (feet.all(foot => foot.is_finite()) and loads.all(load => load.kn.is_finite())) {
      fail :overflow
    }

    wind_kn = loadings[i].wind.starboard_kn.abs()
    if not wind_kn.is_finite() { fail :overflow }

    slack_rods = hooked.filter(pull => pull.tension is :slack).map(pull => pull.fitted.rod.name)
    found.push(Forces { attitude, loads, feet, slack_rods, wind_kn })
    above = feet
  }

  found.reversed()
}

// Adds the pull of each rod that's hooked to these castings.
fn with_rods(corners: Corners, pulls: [Pull], casting: Casting) -> Corners {
  var total = corners
  for Pull { fitted, tension } in pulls {
    if fitted.rod.casting != casting { continue }
    direction = Force { starboard: fitted.to_starboard, up: fitted.to_up }
    total[Int(fitted.rod.corner)] += direction * tension.kn()
  }

  total
}

// The forces at both ends of a container's posts, and the racking of its two ends and two sides.
data Body { top: Corners, bottom: Corners, end_racking: [F64; 2], side_racking: [F64; 2] }

// Balances one container, given its own load and the forces on its top corners.
fn carry(level: Level, length_m: F64, loading: Loading, top: Corners) -> Body {
  var across = [0.0; 2], along = [0.0; 2]
  for corner in Corner.all {
    across[Int(corner.end)] += top[Int(corner)].starboard
    along[Int(corner.side)] += top[Int(corner)].forward
  }

  wind = Force { starboard: loading.wind.starboard_kn }
  own = loading.sea + wind

  // This is the share of its own load that acts at the top of each wall.
  raised =
    loading.sea * (level.container.centre_of_gravity / 2.0) + wind * (loading.wind.centre / 2.0)
  end_racking = [across[0] + raised.starboard, across[1] + raised.starboard]
  side_racking = [along[0] + raised.forward, along[1] + raised.forward]

  var bottom = top
  for corner in Corner.all {
    // A wall that's racked tips, which presses down on its leading corner and lifts the other.
    tipping = level.container.height_m * (
      corner.side.sign * end_racking[Int(corner.end)] / width_m
        + corner.end.sign * side_racking[Int(corner.side)] / length_m
    )

    // A wall's two corners share its shear equally.
    bottom[Int(corner)] = own / 4.0 + Force {
      forward: along[Int(corner.side)] / 2.0,
      starboard: across[Int(corner.end)] / 2.0,
      up: top[Int(corner)].up - tipping,
    }
  }

  Body { top, bottom, end_racking, side_racking }
}

fn list_loads(body: Body, feet: Corners, pulls: [Pull], carried_kg: F64) -> List<Load> {
  claim has_every_part(result)
  claim every pull in pulls { has_load_on(result, :rod(pull.fitted.rod.name)) }
  claim every load in result {
    if load.part is :rod(name) {
      any pull in pulls { pull.fitted.rod.name == name }
    }
  }

  claim if pulls.all(pull => pull.tension.kn() >= 0.0) {
    every load in result {
      if load.part is :rod(_) { load.kn >= 0.0 }
    }
  }

  rods = pulls.map(pull => Load { part: :rod(pull.fitted.rod.name), kn: pull.tension.kn() })
  twistlocks = Corner.all.map(corner => {
    Load { part: :twistlock(corner), kn: max(0.0, feet[Int(corner)].up) }
  })

  posts = Corner.all.map(corner => {
    compression = max(-body.top[Int(corner)].up, -body.bottom[Int(corner)].up)
    Load { part: :corner_post(corner), kn: max(0.0, compression) }
  })

  ends = End.all.map(end => Load { part: :end_frame(end), kn: body.end_racking[Int(end)].abs() })
  sides = Side.all.map(side => {
    Load { part: :side_wall(side), kn: body.side_racking[Int(side)].abs() }
  })

  weight = Load { part: :weight, kn: weight_kn(carried_kg) }
  loads = rods + twistlocks + posts + ends + sides + [weight]

  // These say where each part's load is in the list, and so that it's there.
  prove every corner: Corner { loads[pulls.size + Int(corner)].part == :twistlock(corner) }
  prove every corner: Corner {
    loads[pulls.size + 4 + Int(corner)].part == :corner_post(corner)
  }

  prove every end: End { loads[pulls.size + 8 + Int(end)].part == :end_frame(end) }
  prove every side: Side { loads[pulls.size + 10 + Int(side)].part == :side_wall(side) }
  prove loads[pulls.size + 12].part == :weight
  prove every corner: Corner { has_load_on(loads, :twistlock(corner)) }
  prove every corner: Corner { has_load_on(loads, :corner_post(corner)) }
  prove every end: End { has_load_on(loads, :end_frame(end)) }
  prove every side: Side { has_load_on(loads, :side_wall(side)) }

  loads
}
