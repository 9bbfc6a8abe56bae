// Reads a large ship's tables from a real folder, and solves her whole deck of 28,800 containers,
// with and without wind and play. It then solves thousands of plans for two neighbouring rows.
import grants
import io
import lashing { Container, Corner, Motion, Report, Stack, Swing, Tables, Verdict }

const bays = 100
const rows = 24
const tiers = 12

const design = Motion {
  roll: Swing { degrees: 22.0, period_s: 24.0 },
  pitch: Swing { degrees: 4.0, period_s: 12.0 },
  axis_m: 13.0,
}

// An odd bay's twistlocks can take almost nothing, and all other limits are out of reach.
fn limits_csv() -> Text {
  var text =
    "bay,tier,rod_kn,twistlock_kn,corner_post_kn,end_racking_kn,side_racking_kn,weight_kg\n"
  for bay in 0..bays {
    twistlock_kn = if bay % 2 == 1 { 1 } else { 99_999 }
    for tier in 0..tiers {
      text.add("{bay},{tier},99999,{twistlock_kn},99999,99999,99999,999999\n")
    }
  }

  text
}

fn positions_csv() -> Text {
  var text = "bay,row,bottom_tier,forward_m,starboard_m,above_keel_m,length_m\n"
  for bay in 0..bays {
    for row in 0..rows {
      text.add("{bay},{row},0,{3 * bay - 150},{2.5 * F64(row) - 28.75},30,11.985\n")
    }
  }

  text
}

fn rods_csv() -> Text {
  var text = "bay,lashing,name,tier,casting,corner,anchor_starboard_m,anchor_up_m,stiffness_kn\n"
  for bay in 0..bays {
    for corner in Corner.all {
      anchor = -1.2 * corner.side.sign
      text.add("{bay},bridge,{corner} lower,3,top,{corner},{anchor},7.8,68000\n")
      text.add("{bay},bridge,{corner} upper,4,bottom,{corner},{anchor},7.8,68000\n")
    }
  }

  text
}

fn stack(bay: Int, row: Int, play_mm: F64 = 0.0) -> Stack {
  containers = List.filled_by(tiers, tier => {
    Container { id: "{bay} {row} {tier}", tier, weight_kg: 26_000 - 2_000 * tier, height_m: 2.591 }
  })

  Stack { bay, row, lashing: "bridge", containers, play_mm }
}

// Each container has 13 parts of its own, and the stack has 8 rods.
fn is_right(report: Report) -> Bool {
  :solved(containers) = report.outcome else return false
  expected: Verdict = if report.bay % 2 == 1 { :overloaded } else { :holds }
  report.verdict() == expected and containers.sum(each => each.checks.size) == 13 * tiers + 8
}

// The stacks are all as high, so only those in the first and last rows take any wind.
fn has_right_wind(report: Report, last_row: Int, exposed_kn: F64) -> Bool {
  :solved(containers) = report.outcome else return false
  containers.all(each => each.cases.all(forces => {
    is_exposed = match forces.attitude.roll {
      :upright => false
      :to_starboard => report.row == 0
      :to_port => report.row == last_row
    }

    forces.wind_kn.is_near(if is_exposed { exposed_kn } else { 0.0 }, 1e-9)
  }))
}

fn solves_rightly(tables: Tables, wind_m_per_s: F64, stacks: [Stack], last_row: Int) -> Bool {
  exposed_kn = 0.0006125 * wind_m_per_s.powi(2) * 11.985 * 2.591
  reports = lashing.solve(tables, Motion { ..design, wind_m_per_s }, stacks)
  right = reports.count(each => is_right(each) and has_right_wind(each, last_row, exposed_kn))
  Console.print("{right} of {stacks.size} stacks got the right answer at {wind_m_per_s} m/s")
  right == stacks.size
}

fn main() -> u8 {
  io.make_folders("tmp/full_deck")
  io.save("tmp/full_deck/limits.csv", limits_csv())
  io.save("tmp/full_deck/positions.csv", positions_csv())
  io.save("tmp/full_deck/rods.csv", rods_csv())

  tables = lashing.read_tables(grants.readable("tmp/full_deck"))
  deck = List.filled_by(bays * rows, i => stack(i / rows, i % rows))
  loose = List.filled_by(bays * rows, i => stack(i / rows, i % rows, F64(i % 51)))
  plans = List.filled_by(4_000, i => stack(0, i % 2))
  is_passed = solves_rightly(tables, 0.0, deck, rows - 1)
    and solves_rightly(tables, 40.0, deck, rows - 1)
    and solves_rightly(tables, 40.0, loose, rows - 1)
    and solves_rightly(tables, 40.0, plans, 1)
  if is_passed { 0 } else { 1 }
}
