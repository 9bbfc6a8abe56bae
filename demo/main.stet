// A small loading program. It checks some plans against the tables in the folder that it's given.
import grants
import lashing { Container, Motion, Report, Stack, Swing }

const design = Motion {
  roll: Swing { degrees: 22.0, period_s: 24.0 },
  pitch: Swing { degrees: 4.0, period_s: 12.0 },
  axis_m: 13.0,
}

// Stacks high cubes in bay 22, from the deck up.
fn stack(row: Int, rods: Text?, weights_kg: [Int]) -> Stack {
  containers = List.filled_by(weights_kg.size, i => {
    Container { id: "BOX-{row}{i}", tier: 82 + 2 * i, weight_kg: weights_kg[i], height_m: 2.896 }
  })

  Stack { bay: 22, row, lashing: rods, containers }
}

fn print_report(report: Report) {
  Console.print("Bay {report.bay}, row {report.row}: {report.verdict()}")
  match report.outcome {
    :unsolved(reason) => Console.print("  {reason}")
    :solved(containers) => for container in containers {
      for check in container.checks {
        if check.verdict is :within_limit { continue }
        forces = "{check.kn.to_fixed(1)} kN, limit {check.limit_kn.to_fixed(1)} kN"
        Console.print("  {container.id} in tier {container.tier}: {check.part} is {forces}")
      }
    }
  }
}

fn print_wind(report: Report) {
  :solved(containers) = report.outcome else return
  kns = containers.map(
    each => (each.cases.map(forces => forces.wind_kn).max() else 0.0).to_fixed(1)
  )
  Console.print("  wind on each box, from the deck up: {kns.join(", ")} kN")
}

fn main() -> u8 {
  [folder] = Env.args() else {
    Log.line("give the folder of the ship's lashing tables, such as demo/ship")
    return 2
  }

  tables = lashing.read_tables(grants.readable("{folder}"))
  top_heavy = [8_000, 12_000, 14_000, 16_000, 18_000]
  plans = [
    stack(0, "deck", top_heavy),
    stack(1, "deck", top_heavy.reversed()),  // The same boxes, with the heavy ones lower.
    stack(2, "bridge", top_heavy),           // The same stack, lashed from a bridge.
    stack(3, "deck", [24_000, 0]),           // One weight is missing.
  ]

  for report in lashing.solve(tables, design, plans) { print_report(report) }

  // The whole bay goes in one call, so that its stacks shelter each other. From port to starboard,
  // these are rows 0, 1 and 3.
  bay = [
    stack(0, "bridge", [4_000; 5]),
    stack(1, none, [4_000; 5]),  // It's sheltered on both sides.
    stack(3, none, [4_000; 5]),  // The same stack, with nothing outboard of it.
  ]

  gale = Motion { ..design, wind_m_per_s: 40.0 }
  Console.print("Empty boxes, in a wind of {gale.wind_m_per_s} m/s:")
  for report in lashing.solve(tables, gale, bay) {
    print_report(report)
    print_wind(report)
  }

  0
}
