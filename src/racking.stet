// Finds the rods' tensions.
//
// Each end of a stack is a chain of springs, since each container's end frame racks in proportion
// to the force across it. A rod is one more spring, from a joint of that chain to the ship. Joint 0
// is the deck, and joint n is the top of the nth container, and so the bottom of the next.
//
// The rods are first solved as if they were just tight, which drops those that the stack sways
// toward. Only then are the rest given their play. Otherwise those rods would hold the stack back,
// and one that's needed could seem slack and be dropped with them. If the loads all go one way, any
// rod that then pushes is adding to the sway, so dropping it can't stretch another.
import ./force { End, Force }
import ./stack { Column, FittedRod, Level, Reason }
import ./wind { Wind }

// A loose rod's tension is the difference of two forces, one of which draws it out by its play. If
// that's above this, rounding could cost 0.001 kN, and in the end all of the tension.
const largest_play_kn = 1e12

// What's put on one container. The sea's force acts at its centre of gravity.
pub data Loading { sea: Force, wind: Wind = Wind {} }

pub type Tension = taut(kn: F64) | slack

pub fn Tension.kn(self) -> F64 {
  claim match self {
    :taut(kn) => identical(result, kn)
    :slack => result == 0.0
  }

  if self is :taut(kn) { kn } else { 0.0 }
}

// Whether a rod takes part in a trial.
type RodState = kept | dropped

// Returns the tension in each of the column's rods, given the forces on each of its containers.
pub fn tensions(column: Column, loads: [Loading]) -> List<Tension> fails Reason {
  require loads.size == column.levels.size

  claim terminates
  claim if fails reason { reason.is_from_solving(column) }
  claim if succeeds { result.size == column.rods.size }
  claim if succeeds {
    every tension in result { tension.kn() >= 0.0 }
  }

  // Every rod is tried at first. Each later trial is without just those that were slack in the one
  // before, or pushed, so none is added back. The answer is the last trial's.
  claim before trial(_, _, tried, _) {
    if trial called {
      last trial returned earlier and follows_from(tried, earlier)
    } else {
      every rod in tried { rod is :kept }
    }
  }

  claim if succeeds { last trial returned answer and identical(answer, result) }

  // No answer is given with the rods tighter than they are.
  claim if succeeds {
    last trial(_, _, _, play_m) returned _ and identical(play_m, column.play_m)
  }

  var rods = List.filled(column.rods.size, RodState.kept)
  if column.play_m != 0.0 {
    tight = settle(column, loads, rods, 0.0)
    rods = left_after(tight)
  }

  settled = settle(column, loads, rods, column.play_m)
  check_slack(column, loads, settled)
  settled
}

// Drops the rods that push, and tries again, until none does.
fn settle(
  column: Column,
  loads: [Loading],
  take start: List<RodState>,
  play_m: F64,
) -> List<Tension> fails Reason {
  require loads.size == column.levels.size, start.size == column.rods.size

  claim if succeeds { result.size == column.rods.size }

  var rods = start
  loop {
    decreases rods.count(rod => rod is :kept)

    found = trial(column, loads, rods, play_m)
    if found.any(rod => not rod.kn().is_finite()) { fail :overflow }
    if found.all(rod => rod.kn() >= 0.0) { return found }
    rods = left_after(found)
  }
}

// If the containers are thrown opposite ways, dropping one rod can stretch another that was dropped
// already. That one can't be added back, and the forces would be wrong without it.
fn check_slack(column: Column, loads: [Loading], rods: [Tension]) fails Reason {
  require loads.size == column.levels.size, rods.size == column.rods.size

  claim if fails reason { reason.is_from_solving(column) }

  for i, kn in stretch_kn(column, loads, left_after(rods), column.play_m) {
    // A rod that's drawn out by just its play may be rounded to push, and then to pull once
    // dropped.
    rounding_kn = column.rods[i].kn_per_m * column.play_m * 1e-9
    if rods[i] is :slack and kn > rounding_kn {
      fail :dropped_rod_stretched(column.rods[i].rod.name)
    }
  }
}

// Returns the rods that a trial leaves. Any that pushed is dropped, and any that was dropped stays
// so.
fn left_after(rods: [Tension]) -> List<RodState> {
  claim result.size == rods.size
  claim every i, rod in rods { (result[i] is :dropped) == (rod is :slack or rod.kn() < 0.0) }

  rods.map(rod => if rod is :slack or rod.kn() < 0.0 { :dropped } else { :kept })
}

// Works out the tensions as if each rod that's kept could push as well as pull.
fn trial(column: Column, loads: [Loading], rods: [RodState], play_m: F64) -> List<Tension>
    fails Reason {
  require loads.size == column.levels.size, rods.size == column.rods.size

  claim if succeeds { result.size == rods.size }
  claim if succeeds {
    every i, rod in rods { (result[i] is :slack) == (rod is :dropped) }
  }

  kns = stretch_kn(column, loads, rods, play_m)
  List.filled_by(rods.size, i => if rods[i] is :dropped { :slack } else { :taut(kns[i]) })
}

// Sways the stack against the rods that are kept, and returns the tension that this would give each
// rod, whether it's kept or not.
fn stretch_kn(column: Column, loads: [Loading], rods: [RodState], play_m: F64) -> List<F64>
    fails Reason {
  require loads.size == column.levels.size, rods.size == column.rods.size

  claim if succeeds { result.size == rods.size }

  fore = sway(column, loads, rods, play_m, :fore)
  aft = sway(column, loads, rods, play_m, :aft)
  column.rods.map(fitted => {
    sways_m = match fitted.rod.corner.end {
      :fore => fore
      :aft => aft
    }

    // Swaying toward the anchor shortens the rod. Subtracting from 0 avoids a tension of -0.
    0.0
      - fitted.kn_per_m * fitted.to_starboard * sways_m[joint_of(fitted)]
      - fitted.kn_per_m * play_m
  })
}

// The force to starboard on one joint, and the stiffness of the springs that hold it to the ship.
data Joint { push_kn: F64 = 0.0, hold_kn_per_m: F64 = 0.0 }

// Returns how far each joint of one end moves to starboard, in metres.
fn sway(column: Column, loads: [Loading], rods: [RodState], play_m: F64, end: End) -> List<F64>
    fails Reason {
  require loads.size == column.levels.size, rods.size == column.rods.size

  claim if succeeds { result.size == column.levels.size + 1 }

  var joints = spread_loads(column.levels, loads)
  for i, fitted in column.rods {
    if fitted.rod.corner.end == end and rods[i] is :kept {
      joints[joint_of(fitted)].add_rod(fitted, play_m)
    }
  }

  sweep_down(edit joints, column.levels, end)
  sweep_up(joints, column.levels, end)
}

// Each end takes half of a container's load, and splits it between its top and its bottom.
fn spread_loads(levels: [Level], loads: [Loading]) -> List<Joint> {
  require loads.size == levels.size

  claim result.size == levels.size + 1

  var joints = List.filled(levels.size + 1, Joint {})
  for i, level in levels {
    Loading { sea, wind } = loads[i]
    for (kn, centre) in [
      (sea.starboard, level.container.centre_of_gravity),
      (wind.starboard_kn, wind.centre),
    ] {
      joints[i].push_kn += kn / 2.0 * (1.0 - centre)
      joints[i + 1].push_kn += kn / 2.0 * centre
    }
  }

  joints
}

// A loose rod pulls like a tight one, less the force that would draw it out by its play.
fn Joint.add_rod(edit self, fitted: FittedRod, play_m: F64) fails Reason {
  play_kn = fitted.kn_per_m * play_m
  if play_kn > largest_play_kn { fail :overflow }
  @hold_kn_per_m += fitted.kn_per_m * fitted.to_starboard * fitted.to_starboard
  @push_kn -= play_kn * fitted.to_starboard
}

// Going down, all that's above a joint is replaced by one more push and one more spring on it.
fn sweep_down(edit joints: [Joint], levels: [Level], end: End) fails Reason {
  require joints.size == levels.size + 1

  for i, level in reverse levels {
    frame = level.container.racking_kn_per_m(end)
    above = joints[i + 1]

    // Dividing by infinity would give a sway of 0, and so no tension in the stiffest rods.
    if not (frame + above.hold_kn_per_m).is_finite() { fail :overflow }
    passed_down = frame / (frame + above.hold_kn_per_m)
    joints[i].push_kn += above.push_kn * passed_down
    joints[i].hold_kn_per_m += above.hold_kn_per_m * passed_down
  }
}

// Going up, each joint's sway then follows from that of the one below.
fn sweep_up(joints: [Joint], levels: [Level], end: End) -> List<F64> {
  require joints.size == levels.size + 1

  claim result.size == joints.size

  var sways_m = List.filled(joints.size, 0.0)
  for i, level in levels {
    frame = level.container.racking_kn_per_m(end)
    top = joints[i + 1]
    sways_m[i + 1] = (top.push_kn + frame * sways_m[i]) / (frame + top.hold_kn_per_m)
  }

  sways_m
}

fn joint_of(fitted: FittedRod) -> Int {
  match fitted.rod.casting {
    :bottom => fitted.level
    :top => fitted.level + 1
  }
}

// The definition below is for claims.

// A trial leaves out just the rods that were slack in the one before it, or that pushed.
spec fn follows_from(later: [RodState], earlier: [Tension]) -> Bool {
  later.size == earlier.size and every i, rod in earlier {
    (later[i] is :dropped) == match rod {
      :slack => true
      :taut(kn) => kn < 0.0
    }
  }
}
