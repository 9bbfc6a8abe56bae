// Stacks in a gale, in bay 22 of the demo's ship. From port to starboard, its rows are 4, 2, 0, 1
// and 3, and they're 2.5 m apart.
import lashing { Container, ContainerReport, Motion, Part, Report, Roll, Side, Stack, Swing }
import ../src/samples { ship }

const gale = Motion {
  roll: Swing { degrees: 22.0, period_s: 24.0 },
  pitch: Swing { degrees: 4.0, period_s: 12.0 },
  axis_m: 13.0,
  wind_m_per_s: 40.0,
}

const calm = Motion { ..gale, wind_m_per_s: 0.0 }

fn stowed(row: Int, weights_kg: [Int], height_m: F64 = 2.896, rods: Text? = none) -> Stack {
  containers = List.filled_by(weights_kg.size, i => {
    Container { id: "{i}", tier: 82 + 2 * i, weight_kg: weights_kg[i], height_m }
  })

  Stack { bay: 22, row, lashing: rods, containers }
}

fn empties(row: Int, count: Int = 5) -> Stack { stowed(row, List.filled(count, 4_000)) }

fn solve(stacks: [Stack], design: Motion = gale) -> List<Report> {
  lashing.solve(ship(), design, stacks)
}

fn boxes(report: Report) -> List<ContainerReport> {
  :solved(containers) = report.outcome else panic("{report.outcome}")
  containers
}

// Lists the wind's force on each box from the bottom up. It mustn't depend on the pitch.
fn winds(report: Report, roll: Roll) -> Text {
  boxes(report)
    .map(box => {
      kns = box.cases.filter(each => each.attitude.roll == roll).map(each => each.wind_kn)
      expect kns == [kns[0], kns[0], kns[0]]
      if kns[0] == 0.0 { "{kns[0]}" } else { kns[0].to_fixed(1) }
    })
    .join(" ")
}

fn worst(containers: [ContainerReport], is_wanted: fn(Part) -> Bool) -> Text {
  checks = containers.flat_map(box => box.checks.filter(check => is_wanted(check.part)))
  (checks.map(check => check.kn).max() else panic("no such part")).to_fixed(1)
}

fn uplift(report: Report, sides: [Side] = Side.all) -> Text {
  worst(boxes(report), part => part is :twistlock(corner) and sides.has(corner.side))
}

fn post(report: Report) -> Text { worst(boxes(report), part => part is :corner_post(_)) }

fn racking(report: Report) -> Text { worst(boxes(report), part => part is :end_frame(_)) }

test "five empties that hold in the sea alone are overloaded in a gale" {
  still = solve([empties(3)], calm)[0]
  expect still.verdict() == :holds and uplift(still) == "94.9" and post(still) == "185.6"
  expect winds(still, each(Roll.all)) == "0 0 0 0 0"

  report = solve([empties(3)])[0]
  expect winds(report, :to_port) == "34.0 34.0 34.0 34.0 34.0"
  expect winds(report, :to_starboard) == "34.0 34.0 34.0 34.0 34.0"
  expect winds(report, :upright) == "0 0 0 0 0"
  expect report.verdict() == :overloaded
  expect uplift(report) == "367.4" and post(report) == "458.2" and racking(report) == "113.2"
  expect worst(boxes(report)[..1], part => part is :twistlock(_)) == "367.4"
}

test "the wind blows even if the roll is 0°" {
  level = Swing { degrees: 0.0, period_s: 12.0 }
  report =
    solve([empties(0, 1)], Motion { ..gale, roll: level, pitch: level, wind_m_per_s: 60.0 })[0]
  expect winds(report, :to_port) == "76.5" and winds(report, :to_starboard) == "76.5"
  expect report.verdict() == :holds
  expect uplift(report) == "14.7" and post(report) == "34.3" and racking(report) == "19.1"
}
