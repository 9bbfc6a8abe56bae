// The ship's roll and pitch, and the acceleration that they give a container.
import math { tau }
import ./force { Force }

const gravity = 9.81  // m/s²

pub fn weight_kn(kg: F64) -> F64 {
  // The claims on limits call this too, so they'd share a slip in it.
  claim if 0.0 <= kg <= 1e9 { (result - kg * 0.00981).abs() <= 1e-8 }

  kg / 1000.0 * gravity
}

// A harmonic swing, to this many degrees on either side of level.
pub data Swing { degrees: F64, period_s: F64 }

// The design roll and pitch. The ship rolls about her centreline and pitches about the point that
// the tables measure `forward_m` from, both at `axis_m` above the keel. The wind blows from
// abeam, on whichever side the roll lifts.
pub data Motion { roll: Swing, pitch: Swing, axis_m: F64, wind_m_per_s: F64 = 0.0 }

pub data Point { forward_m: F64, starboard_m: F64, above_keel_m: F64 }

pub table Roll | sign: F64 {
  upright      | 0.0
  to_port      | -1.0
  to_starboard | 1.0
}

pub table Pitch | sign: F64 {
  level         | 0.0
  bow_down      | 1.0
  bow_up        | -1.0
}

// Where the ship is in her roll and her pitch: level, or at the very end of a swing.
pub data Attitude { roll: Roll, pitch: Pitch }

pub fn attitudes() -> List<Attitude> {
  claim result.size == 9
  claim every attitude: Attitude { result.has(attitude) }

  Roll.all.flat_map(roll => Pitch.all.map(pitch => Attitude { roll, pitch }))
}

// Past 90 degrees the ship has capsized, and a larger angle would give a smaller force.
pub fn Swing.is_valid(self) -> Bool {
  0.0 <= @degrees <= 90.0 and @period_s > 0.0 and @period_s.is_finite()
}

pub fn Motion.is_valid(self) -> Bool {
  claim result == @is_sound()

  @roll.is_valid() and @pitch.is_valid() and @axis_m.is_finite()
}

pub fn Motion.has_valid_wind(self) -> Bool {
  claim result == @has_sound_wind()

  0.0 <= @wind_m_per_s <= 100.0
}

// Returns what gravity and inertia together do to a mass at this point. The ship is still for an
// instant at the end of a swing, so there's no centrifugal force.
internal fn Motion.acceleration(self, attitude: Attitude, at: Point) -> Force {
  roll = attitude.roll.sign * @roll.degrees.to_radians()
  pitch = attitude.pitch.sign * @pitch.degrees.to_radians()
  height = at.above_keel_m - @axis_m

  down = Force {
    forward: pitch.sin(),
    starboard: pitch.cos() * roll.sin(),
    up: -pitch.cos() * roll.cos(),
  }

  rolling = Force { starboard: height, up: -at.starboard_m } * roll * @roll.frequency_squared()
  pitching = Force { forward: height, up: -at.forward_m } * pitch * @pitch.frequency_squared()
  down * gravity + rolling + pitching
}

fn Swing.frequency_squared(self) -> F64 { (tau / @period_s).powi(2) }

// The definitions below are for claims. They give the ranges again, so that a slip above is caught.

pub spec fn Motion.is_sound(self) -> Bool {
  0.0 <= @roll.degrees <= 90.0
    and 0.0 <= @pitch.degrees <= 90.0
    and @roll.period_s > 0.0
    and @roll.period_s.is_finite()
    and @pitch.period_s > 0.0
    and @pitch.period_s.is_finite()
    and @axis_m.is_finite()
}

pub spec fn Motion.has_sound_wind(self) -> Bool { @wind_m_per_s >= 0.0 and @wind_m_per_s <= 100.0 }
