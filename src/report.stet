// Solves one stack in every attitude, and gives it a verdict.
import ./checks { Check }
import ./motion { Motion, attitudes }
import ./stack { Column, Level, Reason, Stack }
import ./tables { Tables }
import ./tipping { Forces }

// `checks` has the worst force on each of the container's parts. They're drawn from `cases`, which
// has all of its forces in each attitude.
pub data ContainerReport { id: Text, tier: Int, checks: List<Check>, cases: List<Forces> }

// A solved stack's containers run from the bottom up.
pub type Outcome = solved(List<ContainerReport>) | unsolved(Reason)

pub data Report { bay: Int, row: Int, outcome: Outcome }

pub type Verdict = holds | overloaded | unsolved

pub fn Report.verdict(self) -> Verdict {
  :solved(containers) = @outcome else return :unsolved
  is_over = containers.any(each => each.checks.any(check => check.verdict is :over_limit))
  if is_over { :overloaded } else { :holds }
}

pub fn solve_stack(tables: Tables, motion: Motion, stack: Stack) -> Report {
  containers = solve_containers(tables, motion, stack) catch reason {
    return Report { bay: stack.bay, row: stack.row, outcome: :unsolved(reason) }
  }

  Report { bay: stack.bay, row: stack.row, outcome: :solved(containers) }
}

fn solve_containers(tables: Tables, motion: Motion, stack: Stack) -> List<ContainerReport>
    fails Reason {
  if not motion.is_valid() { fail :bad_motion }
  column = Column.of(tables, stack)
  by_attitude = attitudes().map(attitude => tipping.forces(column, motion, attitude))

  List.filled_by(column.levels.size, i => {
    Level { container, limits, .. } = column.levels[i]
    cases = by_attitude.map(forces => forces[i])
    ContainerReport {
      id: container.id,
      tier: container.tier,
      checks: checks.judge(limits, cases),
      cases,
    }
  })
}
