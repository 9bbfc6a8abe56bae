const heavy = Motion {
  roll: Swing { degrees: 30.0, period_s: 20.0 },
  pitch: Swing { degrees: 6.0, period_s: 10.0 },
  axis_m: 10.0,
}

const on_axis = Point { forward_m: 0.0, starboard_m: 0.0, above_keel_m: 10.0 }
const bow_wing = Point { forward_m: 100.0, starboard_m: 15.0, above_keel_m: 30.0 }

fn is_near(a: Force, b: Force) -> Bool {
  (a - b).forward.abs() + (a - b).starboard.abs() + (a - b).up.abs() < 0.002
}

test "a level ship feels only gravity" {
  level = Attitude { roll: :upright, pitch: :level }
  expect heavy.acceleration(level, bow_wing) == Force { up: -9.81 }
}

test "on the axis, gravity only changes its direction" {
  felt = heavy.acceleration(each(attitudes()), on_axis)
  expect felt.forward.hypot(felt.starboard).hypot(felt.up).is_near(9.81, 1e-12)
}

// The roll's angular acceleration is 0.5236 × (2π / 20)² = 0.05168 rad/s².
test "a roll throws a high box outward, and presses down on the low side" {
  expect is_near(
    heavy.acceleration(Attitude { roll: :to_starboard, pitch: :level }, bow_wing),
    Force { starboard: 4.905 + 1.034, up: -8.496 - 0.775 },
  )
  expect is_near(heavy.acceleration(Attitude { roll: :to_port, pitch: :level }, bow_wing), Force {
    starboard: -4.905 - 1.034,
    up: -8.496 + 0.775,
  })
}

// The pitch's angular acceleration is 0.1047 × (2π / 10)² = 0.04134 rad/s².
test "a box at the bow is heavy in the trough and light on the crest" {
  expect is_near(
    heavy.acceleration(Attitude { roll: :upright, pitch: :bow_down }, bow_wing),
    Force { forward: 1.025 + 0.827, up: -9.756 - 4.134 },
  )
  expect is_near(heavy.acceleration(Attitude { roll: :upright, pitch: :bow_up }, bow_wing), Force {
    forward: -1.025 - 0.827,
    up: -9.756 + 4.134,
  })
}

expect Set.of(attitudes()).size == 9

test Swing.is_valid {
  Swing { degrees: 0.0, period_s: 10.0 }            => true
  Swing { degrees: 90.0, period_s: 10.0 }           => true
  Swing { degrees: 90.1, period_s: 10.0 }           => false
  Swing { degrees: -1.0, period_s: 10.0 }           => false
  Swing { degrees: F64.nan(), period_s: 10.0 }      => false
  Swing { degrees: 20.0, period_s: 0.0 }            => false
  Swing { degrees: 20.0, period_s: F64.infinity() } => false
}
