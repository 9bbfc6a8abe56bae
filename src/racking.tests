import ./force { Corner, width_m }
import ./samples { amidships, box, ship }
import ./stack { Stack }
import ./tables/rows { Rod }

// Returns a 5 m rod from the top of a tier, whose anchor is 3 m across and 4 m down. Its stiffness
// is 10,000 kN/m along its length, which is 3,600 kN/m across the ship.
fn cross_rod(tier: Int, corner: Corner) -> Rod {
  Rod {
    bay: 22,
    lashing: "test",
    name: "{corner} {tier}",
    tier,
    casting: :top,
    corner,
    anchor_starboard_m: corner.side.sign * (width_m / 2.0 - 3.0),
    anchor_up_m: F64(tier - 80) * 1.3 - 4.0,
    stiffness_kn: 50_000.0,
  }
}

fn thrown(kns: [F64]) -> List<Loading> { kns.map(kn => Loading { sea: Force { starboard: kn } }) }

// Pushes each container to starboard by so many kN.
fn pushed(rods: [Rod], kns: [F64], play_mm: F64 = 0.0) -> List<Tension> {
  stack = amidships("test", List.filled_by(kns.size, i => box(82 + 2 * i)))
  tensions(Column.of(ship(rods), Stack { ..stack, play_mm }), thrown(kns))
}

test "the rod that would push is dropped, and the other takes its share" {
  cross = [cross_rod(82, :aft_port), cross_rod(82, :aft_starboard)]

  // 45 kN reaches the top of the door end, where the frame and one rod share it.
  pull = 45.0 * 3_600.0 / (3_600.0 + 3_700.0) / 0.6
  expect pushed(cross, [200.0]) is [:slack, :taut(kn)] and kn.is_near(pull, 1e-9)
  expect pushed(cross, [-200.0]) is [:taut(kn), :slack] and kn.is_near(pull, 1e-9)
}

test "the stiffer, closed end leaves less to its rod" {
  pull = 45.0 * 3_600.0 / (3_600.0 + 15_700.0) / 0.6
  expect pushed([cross_rod(82, :fore_starboard)], [200.0])[0].kn().is_near(pull, 1e-9)
}

test "a rod on the second tier is stretched by the racking of both" {
  // With no rod, the frames would carry 145 kN and 45 kN.
  free_sway = (145.0 + 45.0) / 3_700.0
  pull = free_sway / (2.0 / 3_700.0 + 1.0 / 3_600.0) / 0.6
  expect pushed([cross_rod(84, :aft_starboard)], [200.0, 200.0])[0].kn().is_near(pull, 1e-9)
}

test "dropping one rod can slacken another" {
  // The upper rod pushes, which at first keeps the lower joint to starboard.
  rods = [cross_rod(82, :aft_starboard), cross_rod(84, :aft_starboard)]
  column = Column.of(ship(rods), amidships("test", [box(82), box(84)]))
  loads = thrown([400.0, -220.0])
  first = trial(column, loads, [:kept, :kept], 0.0)
  expect first[0].kn() > 0.0 and first[1].kn() < 0.0
  expect tensions(column, loads) == [:slack, :slack]
}

test "a rod that nothing stretches has no tension" {
  rod = cross_rod(82, each(Corner.all))
  expect "{pushed([rod], [0.0])[0].kn()}" == "0"
  expect pushed([Rod { ..rod, casting: :bottom }], [200.0]) == [:taut(0.0)]
}

test "a load that isn't finite is never taken for a slack rod" {
  kn = each(F64.nan(), F64.infinity(), -F64.infinity())
  expect pushed([cross_rod(82, :aft_port)], [kn]) fails :overflow
}

test "rods whose stiffnesses add up to more than a float holds aren't said to carry nothing" {
  level = Rod { ..cross_rod(82, :aft_port), anchor_starboard_m: 0.0, anchor_up_m: 2.6 }
  rods = ["a", "b", "c"].map(name => Rod { ..level, name, stiffness_kn: 1e308 })
  expect pushed(rods, [-200.0]) fails :overflow

  // One alone is rigid, and takes all that reaches the top of its end.
  expect pushed(rods[..1], [-200.0])[0].kn().is_near(45.0, 1e-9)
}

test "a hundred thin rods share what one thick rod would take" {
  thick = cross_rod(84, :aft_starboard)
  thin = List.filled_by(100, i => Rod { ..thick, name: "{i}", stiffness_kn: 500.0 })
  whole = pushed([thick], [200.0, 200.0])[0].kn()
  expect pushed(thin, [200.0, 200.0]).count(rod => rod.kn().is_near(whole / 100.0, 1e-9)) == 100
}

test "a loose rod carries only what's left once its play is taken up" {
  cross = [cross_rod(82, :aft_port), cross_rod(82, :aft_starboard)]

  // With no rod, the frame would rack far enough to draw one out by 7.3 mm. Against both rods it's
  // only 2.5 mm, so with more play than that they'd both seem to be slack.
  play_mm = each(1.0, 3.0, 7.2)
  pull = (45.0 / 3_700.0 - play_mm / 1000.0 / 0.6) / (1.0 / 3_700.0 + 1.0 / 3_600.0) / 0.6
  expect pushed(cross, [200.0], play_mm) is [:slack, :taut(kn)] and kn.is_near(pull, 1e-9)
  expect pushed(cross, [-200.0], play_mm) is [:taut(kn), :slack] and kn.is_near(pull, 1e-9)
  expect pushed(cross, [200.0], 7.3) == [:slack, :slack]
}

test "a loose rod that nothing stretches is slack" {
  rod = cross_rod(82, each(Corner.all))
  expect pushed([rod], [0.0], 0.001) == [:slack]
  expect pushed([Rod { ..rod, casting: :bottom }], [200.0], 0.001) == [:slack]
}

test "a loose rod that's all but rigid gets its tension or none, and isn't said to carry nothing" {
  power = each(12..=308)
  rod = Rod { ..cross_rod(82, :aft_starboard), stiffness_kn: 10.0.powi(power) }
  if power > 15 {
    expect pushed([rod], [200.0], 3.0) fails :overflow
  } else {
    // The frame racks by 5 mm to take up the play, and the rod takes the rest of the 45 kN.
    pull = (45.0 - 3_700.0 * 0.005) / 0.6
    expect pushed([rod], [200.0], 3.0)[0].kn().is_near(pull, 0.001)
  }
}
