// Compares a container's forces with its row of limits.
import ./motion { Attitude, weight_kn }
import ./tables/rows { Limits }
import ./tipping { Forces, Load, Part }

pub type CheckVerdict = within_limit | over_limit

// The largest force on one part, and the first attitude that gives it.
pub data Check { part: Part, kn: F64, limit_kn: F64, verdict: CheckVerdict, attitude: Attitude }

// Returns one check for each part that the forces act on.
pub fn judge(row: Limits, cases: [Forces]) -> List<Check> {
  proved require every forces in cases { forces.is_sound() }

  claim every check in result { check.is_judged_by(row) }
  claim covers(result, cases)
  claim every check in result { check.is_drawn_from(cases) }

  var worst = List<Check>()
  for forces in cases {
    for load in forces.loads {
      invariant every check in worst { check.is_judged_by(row) }

      keep_worst(edit worst, compare(row, load, forces.attitude))
    }
  }

  worst
}

fn compare(row: Limits, load: Load, attitude: Attitude) -> Check {
  limit_kn = limit_on(load.part, row)
  verdict: CheckVerdict = if load.kn <= limit_kn { :within_limit } else { :over_limit }
  Check { part: load.part, kn: load.kn, limit_kn, verdict, attitude }
}

fn limit_on(part: Part, row: Limits) -> F64 {
  match part {
    :rod(_) => row.rod_kn
    :twistlock(_) => row.twistlock_kn
    :corner_post(_) => row.corner_post_kn
    :end_frame(_) => row.end_racking_kn
    :side_wall(_) => row.side_racking_kn
    :weight => weight_kn(row.weight_kg)
  }
}

fn keep_worst(edit worst: List<Check>, take next: Check) {
  match worst.find_where(kept => kept.part == next.part) {
    some(at) => if next.kn > worst[at].kn { worst[at] = next }
    none => worst.push(next)
  }
}

// The definitions below are for claims. They name the columns again, so that a slip in `limit_on`
// is caught.

pub spec fn is_limit_of(row: Limits, part: Part, limit_kn: F64) -> Bool {
  match part {
    :rod(_) => limit_kn == row.rod_kn
    :twistlock(_) => limit_kn == row.twistlock_kn
    :corner_post(_) => limit_kn == row.corner_post_kn
    :end_frame(_) => limit_kn == row.end_racking_kn
    :side_wall(_) => limit_kn == row.side_racking_kn
    :weight => limit_kn == weight_kn(row.weight_kg)
  }
}

pub spec fn Check.is_judged_by(self, row: Limits) -> Bool {
  is_limit_of(row, @part, @limit_kn)
    and (@verdict is :over_limit) == (@kn > @limit_kn)
    and Load { part: @part, kn: @kn }.is_sound()
}

pub spec fn has_check_for(checks: [Check], load: Load) -> Bool {
  any check in checks { check.part == load.part and check.kn >= load.kn }
}

// No force in any attitude is left out, or is larger than the one that's checked.
pub spec fn covers(checks: [Check], cases: [Forces]) -> Bool {
  every forces in cases {
    every load in forces.loads { has_check_for(checks, load) }
  }
}

// The force really occurs, and in the attitude that the check names.
pub spec fn Check.is_drawn_from(self, cases: [Forces]) -> Bool {
  any forces in cases {
    forces.attitude == @attitude
      and any load in forces.loads { load.part == @part and load.kn == @kn }
  }
}
