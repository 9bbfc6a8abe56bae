// Solves one stack in every attitude, and gives it a verdict.
import ./checks { Check }
import ./motion { Attitude, Motion, attitudes }
import ./stack { Column, Level, Reason, Stack }
import ./tables { Tables }
import ./tipping { Forces, has_every_part }

// `checks` has the worst force on each of the container's parts. They're drawn from `cases`, which
// has all of its forces in each attitude.
pub data ContainerReport { id: Text, tier: Int, checks: List<Check>, cases: List<Forces> }

// A solved stack's containers run from the bottom up.
pub type Outcome = solved(List<ContainerReport>) | unsolved(Reason)

pub data Report { bay: Int, row: Int, outcome: Outcome }

pub type Verdict = holds | overloaded | unsolved

pub fn Report.verdict(self) -> Verdict {
  claim (result is :unsolved) == (@outcome is :unsolved(_))
  claim (result is :holds)
    == (@outcome is :solved(found) and every each in found {
      every check in each.checks { check.verdict is :within_limit }
    })

  :solved(containers) = @outcome else return :unsolved
  is_over = containers.any(each => each.checks.any(check => check.verdict is :over_limit))
  if is_over { :overloaded } else { :holds }
}

pub fn solve_stack(tables: Tables, motion: Motion, stack: Stack) -> Report {
  claim result.answers(tables, stack)

  containers = solve_containers(tables, motion, stack) catch reason {
    return Report { bay: stack.bay, row: stack.row, outcome: :unsolved(reason) }
  }

  Report { bay: stack.bay, row: stack.row, outcome: :solved(containers) }
}

fn solve_containers(tables: Tables, motion: Motion, stack: Stack) -> List<ContainerReport>
    fails Reason {
  claim if succeeds { accounts_for(result, stack) }
  claim if succeeds {
    every each in result { each.is_judged_in(tables, stack.bay) }
  }

  if not motion.is_valid() { fail :bad_motion }
  column = Column.of(tables, stack)
  by_attitude = attitudes().map(attitude => tipping.forces(column, motion, attitude))

  List.filled_by(column.levels.size, i => {
    Level { container, limits, .. } = column.levels[i]
    cases = by_attitude.map(forces => forces[i])
    ContainerReport {
      id: container.id,
      tier: container.tier,
      checks: checks.judge(limits, cases),
      cases,
    }
  })
}

// The definitions below are for claims.

pub spec fn Report.answers(self, tables: Tables, stack: Stack) -> Bool {
  @bay == stack.bay
    and @row == stack.row
    and if @outcome is :solved(found) {
      accounts_for(found, stack) and every each in found { each.is_judged_in(tables, stack.bay) }
    }
}

spec fn accounts_for(found: [ContainerReport], stack: Stack) -> Bool {
  found.size == stack.containers.size and every container in stack.containers {
    any each in found { each.id == container.id and each.tier == container.tier }
  }
}

spec fn ContainerReport.is_judged_in(self, tables: Tables, bay: Int) -> Bool {
  tables.limits_for(bay, @tier) is some(row)
    and (every check in @checks { check.is_judged_by(row) and check.is_drawn_from(@cases) })
    and @cases.size == 9
    and (every attitude: Attitude {
      any forces in @cases { forces.attitude == attitude }
    })
    and (every forces in @cases { forces.is_sound() and has_every_part(forces.loads) })
    and checks.covers(@checks, @cases)
}
