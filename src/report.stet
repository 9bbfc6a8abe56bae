// Solves one stack in every attitude, and gives it a verdict.
import ./checks { Check }
import ./motion { Attitude, Motion, attitudes }
import ./stack { Column, Level, Reason, Stack }
import ./tables { Limits, Tables }
import ./tipping { Forces, has_every_part }

// `checks` has the worst force on each of the container's parts. They're drawn from `cases`, which
// has all of its forces in each attitude.
pub data ContainerReport { id: Text, tier: Int, checks: List<Check>, cases: List<Forces> }

// A solved stack's containers run from the bottom up.
pub type Outcome = solved(List<ContainerReport>) | unsolved(Reason)

pub data Report { bay: Int, row: Int, outcome: Outcome }

pub type Verdict = holds | overloaded | unsolved

pub fn Report.verdict(self) -> Verdict {
  claim (result is :unsolved) == (@outcome is :unsolved(_))
  claim (result is :holds)
    == (@outcome is :solved(found) and every each in found {
      every check in each.checks { check.verdict is :within_limit }
    })

  :solved(containers) = @outcome else return :unsolved
  is_over = containers.any(each => each.checks.any(check => check.verdict is :over_limit))
  if is_over { :overloaded } else { :holds }
}

pub fn solve_stack(tables: Tables, motion: Motion, stack: Stack) -> Report {
  claim result.answers(tables, motion, stack)

  containers = solve_containers(tables, motion, stack) catch reason {
    return Report { bay: stack.bay, row: stack.row, outcome: :unsolved(reason) }
  }

  Report { bay: stack.bay, row: stack.row, outcome: :solved(containers) }
}

fn solve_containers(tables: Tables, motion: Motion, stack: Stack) -> List<ContainerReport>
    fails Reason {
  claim if fails reason { is_fault(reason, tables, motion, stack) }
  claim if succeeds { motion.is_sound() and stack.is_sound(tables) }
  claim if succeeds { accounts_for(result, stack) }
  claim if succeeds {
    every each in result { each.is_judged_in(tables, stack.bay) }
  }

  if not motion.is_valid() { fail :bad_motion }
  solve_column(Column.of(tables, stack), motion)
}

fn solve_column(column: Column, motion: Motion) -> List<ContainerReport> fails Reason {
  claim if fails { fails :overflow }
  claim if succeeds { result.size == column.levels.size }
  claim if succeeds {
    every i, level in column.levels {
      result[i].id == level.container.id
        and result[i].tier == level.container.tier
        and result[i].is_judged_by(level.limits)
    }
  }

  by_attitude = attitudes().map(attitude => tipping.forces(column, motion, attitude))

  List.filled_by(column.levels.size, i => {
    Level { container, limits, .. } = column.levels[i]
    cases = by_attitude.map(forces => forces[i])
    prove every k, attitude in attitudes() { cases[k].attitude == attitude }
    prove every forces in cases { forces.is_sound() and has_every_part(forces.loads) }
    prove has_every_attitude(cases)

    ContainerReport {
      id: container.id,
      tier: container.tier,
      checks: checks.judge(limits, cases),
      cases,
    }
  })
}

// The definitions below are for claims.

pub spec fn Report.answers(self, tables: Tables, motion: Motion, stack: Stack) -> Bool {
  @bay == stack.bay and @row == stack.row and match @outcome {
    :unsolved(reason) => is_fault(reason, tables, motion, stack)
    :solved(found) => motion.is_sound()
      and stack.is_sound(tables)
      and accounts_for(found, stack)
      and every each in found { each.is_judged_in(tables, stack.bay) }
  }
}

// It's only tested that `:overflow` isn't given for ordinary numbers.
spec fn is_fault(reason: Reason, tables: Tables, motion: Motion, stack: Stack) -> Bool {
  match reason {
    :bad_motion => not motion.is_sound()
    :overflow => motion.is_sound() and stack.is_sound(tables)
    else => reason.is_true_of(tables, stack)
  }
}

spec fn accounts_for(found: [ContainerReport], stack: Stack) -> Bool {
  found.size == stack.containers.size
    and (every i in 1..found.size { found[i - 1].tier < found[i].tier })
    and every container in stack.containers {
      any each in found { each.id == container.id and each.tier == container.tier }
    }
}

spec fn ContainerReport.is_judged_in(self, tables: Tables, bay: Int) -> Bool {
  tables.limits_for(bay, @tier) is some(row) and @is_judged_by(row)
}

spec fn ContainerReport.is_judged_by(self, row: Limits) -> Bool {
  (every check in @checks { check.is_judged_by(row) and check.is_drawn_from(@cases) })
    and @cases.size == 9
    and has_every_attitude(@cases)
    and (every forces in @cases { forces.is_sound() and has_every_part(forces.loads) })
    and checks.covers(@checks, @cases)
}

spec fn has_every_attitude(cases: [Forces]) -> Bool {
  every attitude: Attitude {
    any forces in cases { forces.attitude == attitude }
  }
}
