import ./ship_files { append, demo_disk, read }

with Fs, Disk, FileInfo, FileControl = demo_disk()

test "each row is found by its own bay, and its tier, row or lashing" {
  tables = read()
  expect tables.limits_for(2, 84)?.weight_kg == 70_000.0
  expect tables.limits_for(22, 84)?.weight_kg == 115_000.0
  expect tables.limits_for(2, 90) is none and tables.limits_for(84, 2) is none
  expect tables.position(22, 4)?.starboard_m == -5.0
  expect tables.position(2, 4) is none
  expect tables.rods(22, "bridge")?.size == 8
  expect tables.rods(2, "bridge") is none
}

test "tiers are in order of their numbers, wherever their rows are" {
  append("limits.csv", "02,80,1,1,1,1,1,1")
  tables = read()
  expect tables.tier_above(2, 80) == 82 and tables.tier_above(2, 86) == 88
  expect tables.tier_above(2, 88) is none and tables.tier_above(22, 88) == 90
}
