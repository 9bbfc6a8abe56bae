// Forces in the ship's own axes, and the names and spacing of a container's corners.

// A force in kN, or an acceleration in m/s², which is the force in kN on one tonne.
pub data Force { forward: F64 = 0.0, starboard: F64 = 0.0, up: F64 = 0.0 }
pub Force is vector

pub fn Force.is_finite(self) -> Bool {
  @forward.is_finite() and @starboard.is_finite() and @up.is_finite()
}

// The distance across an ISO container, between the centres of its corner castings.
pub const width_m = 2.259

// Lengths are rounded as they're added and subtracted, so two that should be equal may differ by a
// little. A comparison of lengths allows this much for that.
pub const rounding_m = 1e-9

// The sign says which way each end or side lies from the middle of the container.
pub table End | sign: F64 {
  fore        | 1.0
  aft         | -1.0
}

pub table Side | sign: F64 {
  port         | -1.0
  starboard    | 1.0
}

pub table Corner | end: End | side: Side {
  fore_port      | :fore    | :port
  fore_starboard | :fore    | :starboard
  aft_port       | :aft     | :port
  aft_starboard  | :aft     | :starboard
}
