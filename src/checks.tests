import ./force { Force }

const row = Limits {
  bay: 22,
  tier: 82,
  rod_kn: 230.0,
  twistlock_kn: 250.0,
  corner_post_kn: 848.0,
  end_racking_kn: 150.0,
  side_racking_kn: 125.0,
  weight_kg: 100_000.0,
}

const to_port = Attitude { roll: :to_port, pitch: :level }
const to_starboard = Attitude { roll: :to_starboard, pitch: :level }

fn acting(attitude: Attitude, loads: [(Part, F64)]) -> Forces {
  Forces {
    attitude,
    loads: loads.map(((part, kn)) => Load { part, kn }),
    feet: [Force {}; 4],
    slack_rods: [],
    wind_kn: 0.0,
  }
}

test "a force at its limit passes, and the least bit more is flagged" {
  (part, limit_kn) = each(
    (Part.rod("a"), 230.0),
    (Part.twistlock(:aft_port), 250.0),
    (Part.corner_post(:fore_port), 848.0),
    (Part.end_frame(:aft), 150.0),
    (Part.side_wall(:port), 125.0),
    (Part.weight, 981.0),
  )
  (kn, verdict) =
    each((limit_kn, CheckVerdict.within_limit), (limit_kn.nextafter(1e9), CheckVerdict.over_limit))
  expect judge(row, [acting(to_port, [(part, kn)])])
    == [Check { part, kn, limit_kn, verdict, attitude: to_port }]
}

test "each part is checked in the attitude that's worst for it" {
  checks = judge(row, [
    acting(to_port, [(:rod("a"), 300.0), (:rod("b"), 0.0), (:weight, 50.0)]),
    acting(to_starboard, [(:rod("a"), 0.0), (:rod("b"), 100.0), (:weight, 50.0)]),
  ])
  expect checks.map(check => (check.kn, check.attitude, check.verdict)) == [
    (300.0, to_port, :over_limit),
    (100.0, to_starboard, :within_limit),
    (50.0, to_port, :within_limit),
  ]
}
