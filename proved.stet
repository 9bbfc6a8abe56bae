// The harms that must never happen, stated of the package's own calls. This file is only here for
// its proofs.
import ./lashing { ContainerReport, Motion, Report, Side, Stack, Tables, solve }
import ./src/motion { Attitude, Roll, weight_kn }
import ./src/report { answers, take_wind }
import ./src/shelter {
  Shelter, is_sheltered, shelters, span_covers_ends, spans_by_ends_spec, spans_spec,
}
import ./src/stack { Column }
import ./src/tables/rows { Limits }
import ./src/tipping { Load, Part, has_load_on }
import ./src/wind { empty_band_is_no_shelter, is_wind_on }

spec fn is_permitted(load: Load, row: Limits) -> Bool {
  match load.part {
    :rod(_) => load.kn <= row.rod_kn
    :twistlock(_) => load.kn <= row.twistlock_kn
    :corner_post(_) => load.kn <= row.corner_post_kn
    :end_frame(_) => load.kn <= row.end_racking_kn
    :side_wall(_) => load.kn <= row.side_racking_kn
    :weight => load.kn <= weight_kn(row.weight_kg)
  }
}

// If a stack is said to hold, no force in any attitude is above the limit for its bay and tier.
pub proof fn nothing_overloaded_holds(ship: Tables, design: Motion, stacks: [Stack]) {
  claim every i, report in solve(ship, design, stacks) {
    if report.verdict() is :holds {
      report.outcome is :solved(containers) and every container in containers {
        ship.limits_for(stacks[i].bay, container.tier) is some(row)
          and every forces in container.cases {
            every load in forces.loads { is_permitted(load, row) }
          }
      }
    }
  } by {
    permits_each(report, ship, design, stacks[i], shelters(ship, design, stacks)[i])
  }
}

proof fn permits_each(
  report: Report,
  ship: Tables,
  design: Motion,
  stack: Stack,
  shelter: Shelter,
) {
  require answers(report, ship, design, stack, shelter), report.verdict() is :holds

  claim report.outcome is :solved(containers) and every container in containers {
    ship.limits_for(stack.bay, container.tier) is some(row) and every forces in container.cases {
      every load in forces.loads { is_permitted(load, row) }
    }
  }
}

// A container has every part but the rods, and of those it has the ones in its stack's lashing.
spec fn has_part(ship: Tables, stack: Stack, tier: Int, part: Part) -> Bool {
  if part is :rod(name) {
    any rod in stack.own_rods(ship) { rod.tier == tier and rod.name == name }
  }
}

spec fn is_cleared(
  container: ContainerReport,
  row: Limits,
  attitude: Attitude,
  part: Part,
) -> Bool {
  any forces in container.cases {
    forces.attitude == attitude
      and any load in forces.loads { load.part == part and is_permitted(load, row) }
  }
}

// A stack can't be said to hold because some part, or some attitude, was never looked at.
pub proof fn nothing_unchecked_holds(
  ship: Tables,
  design: Motion,
  stacks: [Stack],
  attitude: Attitude,
  part: Part,
) {
  claim every i, report in solve(ship, design, stacks) {
    if report.verdict() is :holds {
      report.outcome is :solved(containers) and every container in containers {
        ship.limits_for(stacks[i].bay, container.tier) is some(row)
          and if has_part(ship, stacks[i], container.tier, part) {
            is_cleared(container, row, attitude, part)
          }
      }
    }
  } by {
    clears_each(report, ship, design, stacks[i], shelters(ship, design, stacks)[i], attitude, part)
  }
}

proof fn clears_each(
  report: Report,
  ship: Tables,
  design: Motion,
  stack: Stack,
  shelter: Shelter,
  attitude: Attitude,
  part: Part,
) {
  require answers(report, ship, design, stack, shelter), report.verdict() is :holds

  claim report.outcome is :solved(containers) and every container in containers {
    ship.limits_for(stack.bay, container.tier) is some(row)
      and if has_part(ship, stack, container.tier, part) {
        is_cleared(container, row, attitude, part)
      }
  }

  permits_each(report, ship, design, stack, shelter)
  :solved(found) = report.outcome else return
  prove every container in found {
    if has_part(ship, stack, container.tier, part) {
      every forces in container.cases { has_load_on(forces.loads, part) }
    }
  }

  prove every container in found {
    any forces in container.cases { forces.attitude == attitude }
  }
}

pub proof fn no_rod_pushes(ship: Tables, design: Motion, stacks: [Stack]) {
  claim every report in solve(ship, design, stacks) {
    if report.outcome is :solved(containers) {
      every container in containers {
        (every check in container.checks {
          if check.part is :rod(_) { check.kn >= 0.0 }
        })
          and every forces in container.cases {
            every load in forces.loads {
              if load.part is :rod(_) { load.kn >= 0.0 }
            }
          }
      }
    }
  }
}

// A stack with forces never has a lashing that its row leaves out of its list. And if any other row
// of the bay starts at another tier, the stack's own row has to have named it.
pub proof fn no_lashing_is_borrowed(ship: Tables, design: Motion, stacks: [Stack], other_row: Int) {
  claim every i, report in solve(ship, design, stacks) {
    if report.outcome is :solved(_) and stacks[i].lashing is some(name) {
      stacks[i].position_in_bay(ship, stacks[i].row) is some(own)
        and (own.named_lashings().has(name) or own.named_lashings().is_empty())
        and if stacks[i].position_in_bay(ship, other_row) is some(other) {
          own.named_lashings().has(name) or other.bottom_tier == own.bottom_tier
        }
    }
  }
}

// No container weighs under a tonne, so the forces from such a weight would be too small.
pub proof fn no_light_box_gets_forces(ship: Tables, design: Motion, stacks: [Stack]) {
  claim every i, report in solve(ship, design, stacks) {
    if report.outcome is :solved(_) {
      every container in stacks[i].containers { container.weight_kg >= 1_000 }
    }
  }
}

// With no wind, a stack gets just the report that it gets alone.
pub proof fn no_wind_no_neighbours(ship: Tables, design: Motion, stacks: [Stack]) {
  require design.wind_m_per_s == 0.0

  claim every i, report in solve(ship, design, stacks) {
    identical(report, solve(ship, design, [stacks[i]])[0])
  }
}

// A box takes the wind on all of its side, but for the heights at which there's a neighbour to
// windward and every one covers it.
pub proof fn no_box_is_wrongly_spared(ship: Tables, design: Motion, stacks: [Stack]) {
  claim every i, report in solve(ship, design, stacks) {
    if report.outcome is :solved(containers) {
      any shelter: Shelter {
        (design.wind_m_per_s == 0.0 or shelter.is_right(ship, stacks, stacks[i]))
          and take_wind(containers, ship, design, stacks[i], shelter)
      }
    }
  }
}

// One of the stack's ends is out in the open, past a stack that's at most 3 m away on this side.
spec fn has_open_end(ship: Tables, stacks: [Stack], own: Stack, windward: Side) -> Bool {
  any other in stacks {
    other.bay == own.bay
      and own.position_in_bay(ship, own.row) is some(here)
      and own.position_in_bay(ship, other.row) is some(there)
      and match windward {
        :port => -3.0 <= there.starboard_m - here.starboard_m < 0.0
        :starboard => 0.0 < there.starboard_m - here.starboard_m <= 3.0
      }
      and not spans_by_ends_spec(there, here)
  }
}

// The ship is rolled away from the side that the wind comes from.
spec fn rolled_by(windward: Side) -> Roll {
  if windward is :port { :to_starboard } else { :to_port }
}

// With the wind from this side, each container takes all that it would with no shelter.
spec fn take_full_wind(
  containers: [ContainerReport],
  ship: Tables,
  design: Motion,
  stack: Stack,
  windward: Side,
) -> Bool {
  roll = rolled_by(windward)
  Column.of(ship, stack) returns column
    and column.levels.size == containers.size
    and every i, container in containers {
      every forces in container.cases {
        if forces.attitude.roll == roll {
          is_wind_on(forces.wind_kn, column.levels[i], column, Shelter {}, design, roll)
        }
      }
    }
}

// A stack with an end in the open on one side is spared none of the wind from that side.
pub proof fn no_open_end_is_spared(ship: Tables, design: Motion, stacks: [Stack], windward: Side) {
  claim every i, report in solve(ship, design, stacks) {
    if report.outcome is :solved(containers) and has_open_end(ship, stacks, stacks[i], windward) {
      take_full_wind(containers, ship, design, stacks[i], windward)
    }
  } by {
    exposes_each(
      report,
      ship,
      design,
      stacks,
      stacks[i],
      shelters(ship, design, stacks)[i],
      windward,
    )
  }
}

proof fn exposes_each(
  report: Report,
  ship: Tables,
  design: Motion,
  stacks: [Stack],
  own: Stack,
  shelter: Shelter,
  windward: Side,
) {
  require answers(report, ship, design, own, shelter)
  require design.wind_m_per_s == 0.0 or shelter.is_right(ship, stacks, own)

  claim if report.outcome is :solved(containers) and has_open_end(ship, stacks, own, windward) {
    take_full_wind(containers, ship, design, own, windward)
  }

  :solved(found) = report.outcome else return
  if not has_open_end(ship, stacks, own, windward) { return }

  // A band that isn't empty has its own bottom in it.
  band = if windward is :port { shelter.port } else { shelter.starboard }
  open_end_has_no_shelter(ship, stacks, own, windward, band.bottom_m)
  prove design.wind_m_per_s == 0.0 or band.is_empty()

  if Column.of(ship, own) returns column {
    prove every i, container in found {
      every forces in container.cases {
        if forces.attitude.roll == rolled_by(windward) {
          is_wind_on(
            forces.wind_kn,
            column.levels[i],
            column,
            Shelter {},
            design,
            forces.attitude.roll,
          )
        }
      }
    } by {
      empty_band_is_no_shelter(
        forces.wind_kn,
        column.levels[i],
        column,
        shelter,
        design,
        forces.attitude.roll,
      )
    }
  }
}

proof fn open_end_has_no_shelter(
  ship: Tables,
  stacks: [Stack],
  own: Stack,
  windward: Side,
  height_m: F64,
) {
  claim if is_sheltered(ship, stacks, own, windward, height_m) {
    not has_open_end(ship, stacks, own, windward)
  }

  // Shelter only comes from a row that spans the stack's own, and such a row covers both its ends.
  prove every other in stacks {
    if own.position_in_bay(ship, own.row) is some(here)
        and own.position_in_bay(ship, other.row) is some(there)
        and spans_spec(there, here) {
      spans_by_ends_spec(there, here)
    }
  } by {
    if own.position_in_bay(ship, own.row) is some(here)
        and own.position_in_bay(ship, other.row) is some(there) {
      span_covers_ends(there, here)
    }
  }
}

pub proof fn no_wind_is_negative(ship: Tables, design: Motion, stacks: [Stack]) {
  claim every report in solve(ship, design, stacks) {
    if report.outcome is :solved(containers) {
      every container in containers {
        every forces in container.cases { forces.wind_kn >= 0.0 }
      }
    }
  }
}
