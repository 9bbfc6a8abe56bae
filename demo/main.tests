import system { FakeDisk, FakeEnv, FakeLog, FakeStdout }

const ship_files = embed "ship/"

fn disk_with_ship() -> FakeDisk {
  var disk = FakeDisk.new()
  for (name, bytes) in ship_files { disk.files["ship/{name}"] = bytes }
  disk
}

with Fs, Disk, FileInfo, FileControl = disk_with_ship(), Log = FakeLog.new()

test "the top-heavy stack is flagged, either remedy saves it, and a gale lifts an exposed one" {
  var stdout = FakeStdout.new()
  code = with Console = edit stdout, Env = FakeEnv { arguments: ["ship"] } { main() }
  expect code == 0
  expect stdout.out.utf8_lossy().lines() == [
    "Bay 22, row 0: overloaded",
    "  BOX-00 in tier 82: uplift on fore port twistlock is 309.6 kN, limit 250.0 kN",
    "  BOX-00 in tier 82: uplift on fore starboard twistlock is 309.6 kN, limit 250.0 kN",
    "Bay 22, row 1: holds",
    "Bay 22, row 2: holds",
    "Bay 22, row 3: unsolved",
    "  the container in tier 84 needs a weight of at least 1,000 kg",
    "Empty boxes, in a wind of 40 m/s:",
    "Bay 22, row 0: holds",
    "  wind on each box, from the deck up: 34.0, 34.0, 34.0, 34.0, 34.0 kN",
    "Bay 22, row 1: holds",
    "  wind on each box, from the deck up: 0.0, 0.0, 0.0, 0.0, 0.0 kN",
    "Bay 22, row 3: overloaded",
    "  BOX-30 in tier 82: uplift on fore starboard twistlock is 367.4 kN, limit 250.0 kN",
    "  BOX-30 in tier 82: uplift on aft starboard twistlock is 361.3 kN, limit 250.0 kN",
    "  wind on each box, from the deck up: 34.0, 34.0, 34.0, 34.0, 34.0 kN",
  ]
}
