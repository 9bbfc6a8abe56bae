import ./samples { amidships, box, leaning, ship }
import ./stack { Container }
import ./tables/rows { Rod }

const to_starboard = Attitude { roll: :to_starboard, pitch: :level }

fn Forces.has(self, part: Part, kn: F64) -> Bool {
  @loads.count(load => load.part == part and load.kn.is_near(kn, 0.01)) == 1
}

test "in still water, each post takes a quarter of the weight" {
  column = Column.of(ship(), amidships("deck", [box(82, 30_000), box(84, 10_000)]))
  found = forces(column, leaning(0.0, 0.0), to_starboard)
  corner = each(Corner.all)
  expect found[0].has(:corner_post(corner), 98.1) and found[1].has(:corner_post(corner), 24.525)
  expect found[0].has(:twistlock(corner), 0.0) and found[0].has(:end_frame(corner.end), 0.0)
  expect found[0].has(:weight, 392.4) and found[1].has(:weight, 98.1)
}

// At 30°, a 20 t box pushes 98.1 kN across and 169.91 kN down. The three centres of gravity are
// 1.17 m, 3.77 m and 6.37 m up, so each end tips by 49.05 × 11.31 / 2.259 = 245.58 kN, and each
// corner bears 127.44 kN of weight.
test "an unlashed stack lifts its high side and crushes its low side" {
  column = Column.of(ship(), amidships(none, [box(82), box(84), box(86)]))
  bottom = forces(column, leaning(30.0, 0.0), to_starboard)[0]
  expect bottom.has(:twistlock(:aft_port), 118.14) and bottom.has(:twistlock(:aft_starboard), 0.0)
  expect bottom.has(:corner_post(:fore_starboard), 373.01)
  expect bottom.has(:end_frame(:aft), 49.05 * 2.45) and bottom.has(:side_wall(:port), 0.0)
  expect bottom.feet.sum(foot => foot.starboard).is_near(294.3, 0.01)
  expect bottom.feet.all(foot => foot.starboard.is_near(294.3 / 4.0, 0.01))
}

// Each side tips by 49.05 × 1.17 / 11.985 = 4.79 kN, and each corner bears 42.48 kN of weight.
test "a pitch racks the sides, and loads the leading end" {
  column = Column.of(ship(), amidships("deck", [box(82)]))
  only = forces(column, leaning(0.0, 30.0), Attitude { roll: :upright, pitch: :bow_down })[0]
  expect only.has(:side_wall(each(Side.all)), 49.05 * 0.45)
  expect only.has(:corner_post(:fore_port), 47.27) and only.has(:corner_post(:aft_port), 37.69)
}

// The rod is 5 m long, 3 m across and 4 m down, so it's 3,600 kN/m across the ship. Of the 71.12 kN
// at the joint it takes 35.07 kN, so its tension is 58.46 kN, of which 46.77 kN pulls down.
test "a rod eases the racking, and pulls down on its own casting" {
  (tier, casting) = each((82, Casting.top), (84, Casting.bottom))
  rod = Rod {
    bay: 22,
    lashing: "test",
    name: "cross",
    tier,
    casting,
    corner: :aft_starboard,
    anchor_starboard_m: width_m / 2.0 - 3.0,
    anchor_up_m: -1.4,
    stiffness_kn: 50_000.0,
  }

  column = Column.of(ship([rod]), amidships("test", [box(82), box(84)]))
  found = forces(column, leaning(30.0, 0.0), to_starboard)
  expect found[(tier - 82) / 2].has(:rod("cross"), 58.46)
  expect found[0].has(:end_frame(:aft), 36.05) and found[0].has(:end_frame(:fore), 71.12)
  expect found[0].has(:corner_post(:aft_starboard), 84.96 + 25.40 + 46.77 + 36.05 * 2.6 / 2.259)
  expect found[1].has(:corner_post(:aft_starboard), 42.48 + 25.40)

  back = forces(column, leaning(30.0, 0.0), Attitude { roll: :to_port, pitch: :level })
  expect back[(tier - 82) / 2].slack_rods == ["cross"]
    and back[(tier - 82) / 2].has(:rod("cross"), 0.0)
}

test "a force that's too large for a float is refused" {
  column = Column.of(ship(), amidships(none, [box(82), Container { ..box(84), height_m: 1e308 }]))
  expect forces(column, leaning(30.0, 0.0), to_starboard) fails :overflow
}

fn wording(part: Part) -> Text { "{part}" }

test wording {
  :rod("upper")                 => "tension in rod upper"
  :twistlock(:aft_port)         => "uplift on aft port twistlock"
  :corner_post(:fore_starboard) => "compression in fore starboard post"
  :end_frame(:aft)              => "racking of aft end"
  :side_wall(:port)             => "racking of port side"
  :weight                       => "weight"
}
