// The harms that must never happen, stated of the package's own calls. This file is only here for
// its proofs.
import ./lashing { ContainerReport, Motion, Stack, Tables, solve }
import ./src/motion { Attitude, weight_kn }
import ./src/tables { Limits }
import ./src/tipping { Load, Part }

spec fn is_permitted(load: Load, row: Limits) -> Bool {
  match load.part {
    :rod(_) => load.kn <= row.rod_kn
    :twistlock(_) => load.kn <= row.twistlock_kn
    :corner_post(_) => load.kn <= row.corner_post_kn
    :end_frame(_) => load.kn <= row.end_racking_kn
    :side_wall(_) => load.kn <= row.side_racking_kn
    :weight => load.kn <= weight_kn(row.weight_kg)
  }
}

// If a stack is said to hold, no force in any attitude is above the limit for its bay and tier.
pub proof fn nothing_overloaded_holds(ship: Tables, design: Motion, stacks: [Stack]) {
  claim every i, report in solve(ship, design, stacks) {
    if report.verdict() is :holds {
      report.outcome is :solved(containers) and every container in containers {
        ship.limits_for(stacks[i].bay, container.tier) is some(row)
          and every forces in container.cases {
            every load in forces.loads { is_permitted(load, row) }
          }
      }
    }
  }
}

spec fn is_cleared(
  container: ContainerReport,
  row: Limits,
  attitude: Attitude,
  part: Part,
) -> Bool {
  any forces in container.cases {
    forces.attitude == attitude
      and any load in forces.loads { load.part == part and is_permitted(load, row) }
  }
}

// A stack can't be said to hold because some part, or some attitude, was never looked at.
pub proof fn nothing_unchecked_holds(
  ship: Tables,
  design: Motion,
  stacks: [Stack],
  attitude: Attitude,
  part: Part,
) {
  require part is not :rod(_)

  claim every i, report in solve(ship, design, stacks) {
    if report.verdict() is :holds {
      report.outcome is :solved(containers) and every container in containers {
        ship.limits_for(stacks[i].bay, container.tier) is some(row)
          and is_cleared(container, row, attitude, part)
      }
    }
  }

  nothing_overloaded_holds(ship, design, stacks)
}

pub proof fn no_rod_pushes(ship: Tables, design: Motion, stacks: [Stack]) {
  claim every report in solve(ship, design, stacks) {
    if report.outcome is :solved(containers) {
      every container in containers {
        (every check in container.checks {
          if check.part is :rod(_) { check.kn >= 0.0 }
        })
          and every forces in container.cases {
            every load in forces.loads {
              if load.part is :rod(_) { load.kn >= 0.0 }
            }
          }
      }
    }
  }
}
