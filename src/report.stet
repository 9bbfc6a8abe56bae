// Solves one stack in every attitude, and gives it a verdict.
import ./checks { Check }
import ./motion { Attitude, Motion, attitudes }
import ./shelter { Shelter }
import ./stack { Column, Level, Reason, Stack }
import ./tables { Tables }
import ./tables/rows { Limits, Rod }
import ./tipping { Forces, has_every_part, has_load_on, has_own_rods }
import ./wind { is_wind_on }

// `checks` has the worst force on each of the container's parts. They're drawn from `cases`, which
// has all of its forces in each attitude.
pub data ContainerReport { id: Text, tier: Int, checks: List<Check>, cases: List<Forces> }

// A solved stack's containers run from the bottom up.
pub type Outcome = solved(List<ContainerReport>) | unsolved(Reason)

pub data Report { bay: Int, row: Int, outcome: Outcome }

pub type Verdict = holds | overloaded | unsolved

pub fn Report.verdict(self) -> Verdict {
  claim (result is :unsolved) == (@outcome is :unsolved(_))
  claim (result is :holds)
    == (@outcome is :solved(found) and every each in found {
      every check in each.checks { check.verdict is :within_limit }
    })

  :solved(containers) = @outcome else return :unsolved
  is_over = containers.any(each => each.checks.any(check => check.verdict is :over_limit))
  if is_over { :overloaded } else { :holds }
}

pub fn solve_stack(tables: Tables, motion: Motion, stack: Stack, shelter: Shelter) -> Report {
  claim answers(result, tables, motion, stack, shelter)

  containers = solve_containers(tables, motion, stack, shelter) catch reason {
    return Report { bay: stack.bay, row: stack.row, outcome: :unsolved(reason) }
  }

  Report { bay: stack.bay, row: stack.row, outcome: :solved(containers) }
}

fn solve_containers(
  tables: Tables,
  motion: Motion,
  stack: Stack,
  shelter: Shelter,
) -> List<ContainerReport> fails Reason {
  claim if fails reason { is_fault(reason, tables, motion, stack) }
  claim if succeeds {
    motion.is_sound() and motion.has_sound_wind() and stack.is_sound(tables)
  }

  claim if succeeds { accounts_for(result, stack) }
  claim if succeeds {
    every each in result { each.is_judged_in(tables, stack.bay) }
  }

  claim if succeeds { is_worked_out_from(result, tables, motion, stack, shelter) }
  claim if succeeds {
    every each in result { each.has_rods(stack.own_rods(tables)) }
  }

  claim if succeeds { take_wind(result, tables, motion, stack, shelter) }

  if not motion.is_valid() { fail :bad_motion }
  if not motion.has_valid_wind() { fail :bad_wind }
  solve_column(Column.of(tables, stack), motion, shelter)
}

fn solve_column(column: Column, motion: Motion, shelter: Shelter) -> List<ContainerReport>
    fails Reason {
  claim if fails reason { reason.is_from_solving(column) }
  claim if succeeds { result.size == column.levels.size }
  claim if succeeds {
    every i, level in column.levels {
      result[i].id == level.container.id
        and result[i].tier == level.container.tier
        and result[i].is_judged_by(level.limits)
    }
  }

  claim if succeeds {
    every i, each in result {
      every forces in each.cases { has_own_rods(forces.loads, column, i) }
    }
  }

  claim if succeeds {
    every i, each in result { are_forces_on(each.cases, column, motion, shelter, i) }
  }

  claim if succeeds {
    every i, each in result {
      has_wind(each.cases, column.levels[i], column, motion, shelter)
    }
  }

  by_attitude = attitudes().map(attitude => tipping.forces(column, motion, attitude, shelter))

  List.filled_by(column.levels.size, i => {
    Level { container, limits, .. } = column.levels[i]
    cases = by_attitude.map(forces => forces[i])

    // What `tipping.forces` claims for each attitude is true of this container's share of it.
    prove every k, attitude in attitudes() { cases[k].attitude == attitude }
    prove has_every_attitude(cases)
    prove every forces in cases { forces.is_sound() and has_every_part(forces.loads) }
    prove every forces in cases { has_own_rods(forces.loads, column, i) }
    prove are_forces_on(cases, column, motion, shelter, i)
    prove has_wind(cases, column.levels[i], column, motion, shelter)

    ContainerReport {
      id: container.id,
      tier: container.tier,
      checks: checks.judge(limits, cases),
      cases,
    }
  })
}

// The definitions below are for claims.

pub spec fn answers(
  report: Report,
  tables: Tables,
  motion: Motion,
  stack: Stack,
  shelter: Shelter,
) -> Bool {
  report.bay == stack.bay and report.row == stack.row and match report.outcome {
    :unsolved(reason) => is_fault(reason, tables, motion, stack)
    :solved(found) => motion.is_sound()
      and motion.has_sound_wind()
      and stack.is_sound(tables)
      and accounts_for(found, stack)
      and is_worked_out_from(found, tables, motion, stack, shelter)
      and take_wind(found, tables, motion, stack, shelter)
      and (every each in found { each.has_rods(stack.own_rods(tables)) })
      and every each in found { each.is_judged_in(tables, stack.bay) }
  }
}

// It's only tested that `:overflow` and `:dropped_rod_stretched` aren't given for ordinary numbers.
spec fn is_fault(reason: Reason, tables: Tables, motion: Motion, stack: Stack) -> Bool {
  opaque

  if not motion.is_sound() { return reason is :bad_motion }
  if not motion.has_sound_wind() { return reason is :bad_wind }
  match reason {
    :bad_motion | :bad_wind => false
    :overflow => stack.is_sound(tables)
    :dropped_rod_stretched(name) => stack.is_sound(tables)
      and any rod in stack.own_rods(tables) { rod.name == name }
    else => reason.is_true_of(tables, stack)
  }
}

spec fn accounts_for(found: [ContainerReport], stack: Stack) -> Bool {
  found.size == stack.containers.size
    and (every i in 1..found.size { found[i - 1].tier < found[i].tier })
    and every container in stack.containers {
      any each in found { each.id == container.id and each.tier == container.tier }
    }
}

spec fn ContainerReport.is_judged_in(self, tables: Tables, bay: Int) -> Bool {
  tables.limits_for(bay, @tier) is some(row) and @is_judged_by(row)
}

spec fn ContainerReport.is_judged_by(self, row: Limits) -> Bool {
  (every check in @checks { check.is_judged_by(row) and check.is_drawn_from(@cases) })
    and @cases.size == 9
    and has_every_attitude(@cases)
    and (every forces in @cases { forces.is_sound() and has_every_part(forces.loads) })
    and checks.covers(@checks, @cases)
}

spec fn has_every_attitude(cases: [Forces]) -> Bool {
  every attitude: Attitude {
    any forces in cases { forces.attitude == attitude }
  }
}

// Each case has a force for each of these rods that's in the container's tier, and for no other.
spec fn ContainerReport.has_rods(self, rods: [Rod]) -> Bool {
  every forces in @cases {
    (every rod in rods {
      if rod.tier == @tier { has_load_on(forces.loads, :rod(rod.name)) }
    })
      and every load in forces.loads {
        if load.part is :rod(name) {
          any rod in rods { rod.tier == @tier and rod.name == name }
        }
      }
  }
}

// A report doesn't show the stack's position, so this says where its forces came from.
spec fn is_worked_out_from(
  found: [ContainerReport],
  tables: Tables,
  motion: Motion,
  stack: Stack,
  shelter: Shelter,
) -> Bool {
  opaque

  Column.of(tables, stack) returns column
    and column.is_set_up_from(tables, stack)
    and every i, each in found { are_forces_on(each.cases, column, motion, shelter, i) }
}

spec fn are_forces_on(
  cases: [Forces],
  column: Column,
  motion: Motion,
  shelter: Shelter,
  level: Int,
) -> Bool {
  every each in cases {
    tipping.forces(column, motion, each.attitude, shelter) returns all
      and 0 <= level < all.size
      and identical(each, all[level])
  }
}

// In each case, each container reports the wind on what this shelter leaves of its side.
pub spec fn take_wind(
  found: [ContainerReport],
  tables: Tables,
  motion: Motion,
  stack: Stack,
  shelter: Shelter,
) -> Bool {
  opaque

  Column.of(tables, stack) returns column
    and column.levels.size == found.size
    and every i, each in found {
      has_wind(each.cases, column.levels[i], column, motion, shelter)
    }
}

spec fn has_wind(
  cases: [Forces],
  level: Level,
  column: Column,
  motion: Motion,
  shelter: Shelter,
) -> Bool {
  every each in cases {
    is_wind_on(each.wind_kn, level, column, shelter, motion, each.attitude.roll)
  }
}
