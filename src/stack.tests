import ./samples { amidships, box, position, ship, ship_with }

test "containers stand in order of their tiers, each with its own limits" {
  high_cube = Container { ..box(84), height_m: 2.9 }
  column = Column.of(ship(), amidships(none, [box(86), box(82), high_cube]))
  expect column.levels.map(level => level.container.tier) == [82, 84, 86]
  expect column.levels.map(level => level.limits.weight_kg) == [140_000.0, 115_000.0, 90_000.0]
  expect column.levels[2].centre.above_keel_m.is_near(22.0 + 2.6 + 2.9 + 0.45 * 2.6, 1e-9)
  expect column.rods.is_empty()
}

test "a rod's length and slope come from the heights of the containers" {
  rod = Rod {
    bay: 22,
    lashing: "3-4-5",
    name: "long",
    tier: 84,
    casting: :top,
    corner: :aft_port,
    anchor_starboard_m: 3.0 - width_m / 2.0,
    anchor_up_m: 1.2,
    stiffness_kn: 50_000.0,
  }

  [fitted] =
    Column.of(ship([rod]), amidships("3-4-5", [box(82), box(84)])).rods else panic("one rod")
  expect fitted.level == 1 and fitted.kn_per_m.is_near(10_000.0, 1e-6)
  expect fitted.to_starboard.is_near(0.6, 1e-9) and fitted.to_up.is_near(-0.8, 1e-9)

  stub = Rod { ..rod, anchor_starboard_m: -width_m / 2.0, anchor_up_m: 5.2 }
  expect Column.of(ship([stub]), amidships("3-4-5", [box(82), box(84)])) fails :rod_has_no_length(
    "long"
  )
}

test "a rod anchored at its own casting is refused, even if the heights don't add up exactly" {
  stub = Rod {
    bay: 22,
    lashing: "stub",
    name: "short",
    tier: 84,
    casting: :top,
    corner: :fore_starboard,
    anchor_starboard_m: width_m / 2.0,
    anchor_up_m: 5.3,
    stiffness_kn: 50_000.0,
  }

  expect 2.6 + 2.7 != 5.3
  stack = amidships("stub", [box(82), Container { ..box(84), height_m: 2.7 }])
  expect reason_for(stack, ship([stub])) == :rod_has_no_length("short")
  expect reason_for(Stack { ..stack, play_mm: -1.0 }, ship([stub])) == :rod_has_no_length("short")
  expect reason_for(stack, ship([Rod { ..stub, anchor_up_m: 5.299 }])) is none
}

test "a rod is only fitted if its tier has a container" {
  (containers, rods) = each((0, 0), (1, 0), (2, 4), (3, 8))
  stack = amidships("bridge", List.filled_by(containers, i => box(82 + 2 * i)))
  expect Column.of(ship(), stack).rods.size == rods
}

fn reason_for(stack: Stack, tables: Tables = ship()) -> Reason? {
  _ = Column.of(tables, stack) catch reason { return reason }
  none
}

test reason_for {
  Stack { ..amidships(none, [box(82)]), row: 9 }     => :unknown_position
  Stack { ..amidships("bridge", [box(82)]), bay: 2 } => :unknown_lashing("bridge")
  amidships(none, [box(82), box(83)])                => :no_limits(83)
  amidships(none, [box(82), box(84), box(84)])       => :repeated_tier(84)
  amidships(none, [box(82), box(86)])                => :nothing_below(86)
  amidships(none, [box(84)])                         => :nothing_below(84)
  amidships(none, [box(82, 0)])                      => :bad_weight(82)
  amidships(none, [box(82), box(84, -1)])            => :bad_weight(84)
  amidships(none, [])                                => none
}

test "a stack with several faults gets the first in order, until each is mended" {
  stub = Rod {
    bay: 22,
    lashing: "stub",
    name: "short",
    tier: 82,
    casting: :bottom,
    corner: :aft_port,
    anchor_starboard_m: -width_m / 2.0,
    anchor_up_m: 0.0,
    stiffness_kn: 50_000.0,
  }

  tables = Tables.of(
    [ship().limits_for(22, 82) else panic("the demo has it")],
    [Position { ..position(0, 0.0), lashings: "stub" }],
    [stub, Rod { ..stub, lashing: "other" }],
  )

  var stack = Stack { bay: 22, row: 9, lashing: "other", containers: [box(82, 0)], play_mm: -1.0 }
  expect reason_for(stack, tables) == :unknown_position
  stack.row = 0
  expect reason_for(stack, tables) == :lashing_not_for_row("other")
  stack.lashing = "tower"
  expect reason_for(stack, tables) == :bad_weight(82)
  stack.containers = [box(82)]
  expect reason_for(stack, tables) == :unknown_lashing("tower")
  stack.lashing = "stub"
  expect reason_for(stack, tables) == :rod_has_no_length("short")
  stack.lashing = none
  expect reason_for(stack, tables) == :bad_play
}

test "a container's own numbers are judged in order, after its limits and before its slot" {
  (tier, below, slot_fault) = each<(Int, List<Container>, Reason)>(
    (82, [], :below_base(82)),
    (84, [box(84)], :repeated_tier(84)),
    (86, [], :nothing_below(86)),
  )
  tables = ship_with([Position { ..position(0, 0.0), bottom_tier: 84 }])
  limp = Container { ..box(tier), door_end_kn_per_m: 0.0 }
  off_centre = Container { ..limp, centre_of_gravity: 2.0 }
  flat = Container { ..off_centre, height_m: 0.0 }
  light = Container { ..flat, weight_kg: 0 }
  (container, reason) = each<(Container, Reason)>(
    (Container { ..light, tier: 85 }, :no_limits(85)),
    (light, :bad_weight(tier)),
    (flat, :bad_height(tier)),
    (off_centre, :bad_centre_of_gravity(tier)),
    (limp, :bad_stiffness(tier)),
    (box(tier), slot_fault),
  )
  expect reason_for(amidships(none, below + [container]), tables) == reason
}

test "a container with an impossible number is refused" {
  bad = each(-1.0, F64.nan(), F64.infinity())
  (container, reason) = each(
    (Container { ..box(82), height_m: bad }, Reason.bad_height(82)),
    (Container { ..box(82), height_m: 0.0 }, Reason.bad_height(82)),
    (Container { ..box(82), centre_of_gravity: bad }, Reason.bad_centre_of_gravity(82)),
    (Container { ..box(82), door_end_kn_per_m: bad }, Reason.bad_stiffness(82)),
    (Container { ..box(82), closed_end_kn_per_m: bad }, Reason.bad_stiffness(82)),
  )
  expect reason_for(amidships(none, [container])) == reason
}

test "a container is accepted up to the very edge of each range, and no further" {
  (container, reason) = each<(Container, Reason?)>(
    (Container { ..box(82), centre_of_gravity: 0.0 }, none),
    (Container { ..box(82), centre_of_gravity: 1.0 }, none),
    (Container { ..box(82), centre_of_gravity: -1e-9 }, :bad_centre_of_gravity(82)),
    (Container { ..box(82), centre_of_gravity: 1.0 + 1e-9 }, :bad_centre_of_gravity(82)),
    (Container { ..box(82), door_end_kn_per_m: 1e-9, closed_end_kn_per_m: 1e-9 }, none),
    (Container { ..box(82), door_end_kn_per_m: 0.0 }, :bad_stiffness(82)),
    (Container { ..box(82), closed_end_kn_per_m: 0.0 }, :bad_stiffness(82)),
    (Container { ..box(82), weight_kg: 1_000, height_m: 1e-9 }, none),
    (box(82, 999), :bad_weight(82)),
  )
  expect reason_for(amidships(none, [container])) == reason
}

test "a stack on a pedestal starts at its own bottom tier" {
  demo = ship()
  limits = [82, 84].filter_map(tier => demo.limits_for(22, tier))
  centreline = demo.position(22, 0) else panic("the demo has it")
  tables = Tables.of(limits, [Position { ..centreline, bottom_tier: 84 }], [])
  expect reason_for(amidships(none, [box(84)]), tables) is none
  expect reason_for(amidships(none, [box(82), box(84)]), tables) == :below_base(82)
}

fn wording(reason: Reason) -> Text { "{reason}" }

test wording {
  :bad_motion                     => "the motion needs angles of 0 to 90 degrees, periods above 0 and a finite axis"
  :bad_wind                       => "the wind needs a speed of 0 to 100 m/s"
  :unknown_position               => "positions.csv doesn't have this bay and row"
  :unknown_lashing("bridge")      => "rods.csv has no lashing called bridge in this bay"
  :lashing_not_for_row("bridge")  => "the lashings column of positions.csv doesn't name bridge for this row"
  :no_limits(84)                  => "limits.csv doesn't have tier 84 of this bay"
  :bad_weight(84)                 => "the container in tier 84 needs a weight of at least 1,000 kg"
  :bad_height(84)                 => "the container in tier 84 needs a height above 0"
  :bad_centre_of_gravity(84)      => "the container in tier 84 has its centre of gravity outside it"
  :bad_stiffness(84)              => "the container in tier 84 needs a stiffness above 0 at each end"
  :below_base(84)                 => "tier 84 is below the base of this stack"
  :repeated_tier(84)              => "tier 84 has more than one container"
  :nothing_below(84)              => "the container in tier 84 has an empty slot below it"
  :rod_has_no_length("upper")     => "the rod upper is anchored at its own casting"
  :bad_play                       => "the rods need a play of 0 to 50 mm"
  :dropped_rod_stretched("upper") => "the roll throws the containers opposite ways, and stretches the rod upper after it's dropped"
  :overflow                       => "a force is too large to work out"
}
