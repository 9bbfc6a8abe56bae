// What the tests read from a solved stack's report. A force is given as text, to 0.1 kN.
import ../lashing { Check, ContainerReport, End, Part, Report, Roll, Side }

pub fn containers_of(report: Report) -> List<ContainerReport> {
  :solved(containers) = report.outcome else panic("{report.outcome}")
  containers
}

// Returns the checks on one kind of part, each with its tier.
pub fn checks_on(report: Report, is_wanted: fn(Part) -> Bool) -> List<(Int, Check)> {
  containers_of(report).flat_map(each => {
    each.checks.filter(check => is_wanted(check.part)).map(check => (each.tier, check))
  })
}

pub fn is_rod(part: Part) -> Bool { part is :rod(_) }

pub fn is_twistlock(part: Part) -> Bool { part is :twistlock(_) }

pub fn is_post(part: Part) -> Bool { part is :corner_post(_) }

// Returns each part that's over its limit, with its tier.
pub fn flagged(report: Report) -> List<(Int, Part)> {
  checks_on(report, _ => true)
    .filter(((_, check)) => check.verdict is :over_limit)
    .map(((tier, check)) => (tier, check.part))
}

fn worst_check(report: Report, is_wanted: fn(Part) -> Bool) -> (Int, Check) {
  checks_on(report, is_wanted).max_by(((_, check)) => check.kn) else panic("no such part")
}

// Returns the largest force on one kind of part.
pub fn worst(report: Report, is_wanted: fn(Part) -> Bool) -> Text {
  worst_check(report, is_wanted).1.kn.to_fixed(1)
}

// Returns that force and where it is, as in "12.1 kN in tier 84".
pub fn worst_with_tier(report: Report, is_wanted: fn(Part) -> Bool) -> Text {
  "{worst(report, is_wanted)} kN in tier {worst_check(report, is_wanted).0}"
}

pub fn uplift(report: Report, sides: [Side] = Side.all) -> Text {
  worst(report, part => part is :twistlock(corner) and sides.has(corner.side))
}

pub fn post(report: Report) -> Text { worst(report, is_post) }

pub fn racking(report: Report) -> Text { worst(report, part => part is :end_frame(_)) }

// Returns the largest tension in a fore rod, and in an aft one, going by the demo's names for them.
pub fn fore_and_aft_rods(report: Report) -> Text {
  End.all
    .map(end => worst(report, part => part is :rod(name) and name.starts_with(end.name)))
    .join(" ")
}

// Lists the wind's force on each box from the bottom up. It mustn't depend on the pitch.
pub fn winds(report: Report, roll: Roll) -> Text {
  containers_of(report)
    .map(box => {
      kns = box.cases.filter(each => each.attitude.roll == roll).map(each => each.wind_kn)
      expect kns == [kns[0], kns[0], kns[0]]
      if kns[0] == 0.0 { "{kns[0]}" } else { kns[0].to_fixed(1) }
    })
    .join(" ")
}
