// Edits the demo's files as a planner would, and follows each edit through to a stack's forces.
import lashing { Container, Motion, Outcome, Report, Stack, Swing }
import ../src/results { checks_on, is_post, is_rod, is_twistlock, uplift, worst, worst_with_tier }
import ../src/ship_files {
  add_column, append, demo_disk, demo_files, lines_of, read, refusal, retype,
}

with Fs, Disk, FileInfo, FileControl = demo_disk()

const design = Motion {
  roll: Swing { degrees: 22.0, period_s: 24.0 },
  pitch: Swing { degrees: 4.0, period_s: 12.0 },
  axis_m: 13.0,
}

fn boxes(
  count: Int,
  weight_kg: Int,
  height_m: F64 = 2.591,
  from_tier: Int = 82,
) -> List<Container> {
  List.filled_by(count, i => Container { id: "{i}", tier: from_tier + 2 * i, weight_kg, height_m })
}

fn solve(bay: Int, row: Int, rods: Text?, containers: [Container]) -> Report {
  lashing.solve(read(), design, [Stack { bay, row, lashing: rods, containers }])[0]
}

test "quoted notes and Windows line endings lose no rod, and change no force" {
  plain = solve(22, 3, "bridge", boxes(4, 25_000))
  add_column("rods.csv", "notes", _ => "\"for 8'6\"\" boxes, galvanised\"")
  for (file, _) in demo_files {
    Fs.files[file] = concat([lines_of(file).join("\r\n"), "\r\n"])
  }

  report = solve(22, 3, "bridge", boxes(4, 25_000))
  expect report == plain and report.verdict() == :holds
  expect checks_on(report, is_rod).size == 8
  expect worst_with_tier(report, is_rod) == "102.8 kN in tier 84"
  expect worst_with_tier(report, is_post) == "602.7 kN in tier 82"
}

// Adds row 5 to bay 22, one tier up, and a copy of the bridge that's anchored level with its base.
fn add_pedestal() {
  append("positions.csv", "22,05,84,32.0,7.5,24.6,11.985")
  for line in lines_of("rods.csv").filter(line => line.starts_with("22,bridge,")) {
    append("rods.csv", line.replace("bridge", "pedestal").replace(",2.6,", ",0.0,"))
  }
}

fn high_cubes() -> List<Container> { boxes(4, 28_000, 2.896, from_tier: 84) }

test "a stack on a pedestal isn't passed with a bridge that isn't there" {
  add_pedestal()
  expect solve(22, 5, "bridge", high_cubes()).outcome == not_for_row("bridge")
}

fn not_for_row(name: Text) -> Outcome { :unsolved(:lashing_not_for_row(name)) }

test "in a bay with a pedestal, rows that name no lashings stand on twistlocks alone" {
  add_pedestal()
  expect solve(22, 3, "bridge", boxes(4, 25_000)).outcome == not_for_row("bridge")

  report = solve(22, 5, none, boxes(2, 25_000, from_tier: 84))
  expect report.verdict() == :holds
  expect worst_with_tier(report, is_twistlock) == "12.1 kN in tier 84"
  expect worst_with_tier(report, is_post) == "238.9 kN in tier 84"
}

// Adds the pedestal, and names the lashings of each of bay 22's rows and of bay 2, row 1.
fn name_lashings(in_bay_2: Text = "") {
  add_pedestal()
  lines = lines_of("positions.csv")
  add_column("positions.csv", "lashings", line => match lines[line - 1].split(',').list() {
    ["22", "05", ..] => "pedestal"
    ["22", ..] => "deck; bridge"
    ["02", "01", ..] => in_bay_2
    else => ""
  })
}

test "with its own lashing the pedestal's stack is overloaded, and it may use no other" {
  name_lashings()
  report = solve(22, 5, "pedestal", high_cubes())
  expect report.verdict() == :overloaded
  expect worst_with_tier(report, is_twistlock) == "258.6 kN in tier 84"
  expect worst_with_tier(report, is_post) == "886.9 kN in tier 84"

  expect solve(22, 5, "bridge", high_cubes()).outcome == not_for_row("bridge")
  expect solve(22, 5, "bridge", []).outcome == not_for_row("bridge")
}

test "a row beside the pedestal uses the lashings that it names, and no other" {
  name_lashings()
  stack = boxes(4, 25_000)
  report = solve(22, 3, "bridge", stack)
  expect report.verdict() == :holds
  expect worst_with_tier(report, is_rod) == "102.8 kN in tier 84"
  expect worst_with_tier(report, is_post) == "602.7 kN in tier 82"

  expect solve(22, 3, "pedestal", stack).outcome == not_for_row("pedestal")
  expect solve(22, 3, "tower", stack).outcome == :unsolved(:unknown_lashing("tower"))
}

test "a level bay's rows needn't name their lashings" {
  before = solve(2, 1, "deck", boxes(3, 20_000))
  name_lashings()
  report = solve(2, 1, "deck", boxes(3, 20_000))
  expect report == before and report.verdict() == :holds
  expect worst_with_tier(report, is_rod) == "62.2 kN in tier 82"
  expect uplift(report) == "47.9"
}

test "a row that names another bay's lashing is an error in the tables" {
  name_lashings(in_bay_2: "deck;bridge")
  expect read() fails :lashing_without_rods(2, 1, "bridge")
}

test "a lashing that the row may not use is the reason, even if a container has a fault too" {
  name_lashings()
  expect solve(22, 5, "bridge", boxes(1, 0)).outcome == not_for_row("bridge")
}

// Solves five boxes in bay 22, row 1, which are close to their limits with `deck`.
fn laden(rods: Text, top_kg: Int = 13_000) -> Report {
  weights_kg = [26_000, 24_000, 22_000, 20_000, top_kg]
  solve(22, 1, rods, List.filled_by(5, i => boxes(1, weights_kg[i], from_tier: 82 + 2 * i)[0]))
}

test "an overloaded stack isn't passed because its top box is given in tonnes" {
  report = laden("deck", 20_000)
  expect report.verdict() == :overloaded
    and worst_with_tier(report, is_twistlock) == "284.3 kN in tier 82"
  expect laden("deck", each(20, 999)).outcome == :unsolved(:bad_weight(90))
}

test "a box may weigh just 1,000 kg" {
  report = laden("deck", 1_000)
  expect report.verdict() == :holds
  expect uplift(report) == "134.4"
  expect worst_with_tier(report, is_post) == "650.9 kN in tier 82"
}

test "a slip in the heading `lashings` doesn't let a row use every lashing" {
  heading = each("Lashings", "LASHINGS", "lashing")
  if each(false, true) { add_column("positions.csv", "lashings", _ => "deck") }
  add_column("positions.csv", heading, _ => "deck")
  expect refusal() == "positions.csv has a column headed {heading}, which must be spelled lashings"
}

test "a column headed `lashings` is read, and one with another name is ignored" {
  add_column("positions.csv", "lashing notes", _ => "deck")
  report = laden("bridge")
  expect report.verdict() == :holds and worst(report, is_rod) == "109.6"

  add_column("positions.csv", "lashings", _ => "deck")
  expect laden("bridge").outcome == not_for_row("bridge")
}

fn overlap_of(row: Int, other_row: Int) -> Text {
  "positions.csv has bay 22's rows {row} and {other_row} overlapping"
}

test "a row that's typed on top of others can't shelter behind them" {
  (starboard_m, message) =
    each(("0.5", overlap_of(0, 3)), ("4.75", overlap_of(1, 3)), ("4.76", "accepted"))
  retype("positions.csv", "22,03,82,32.0,5.0,", "22,03,82,32.0,{starboard_m},")
  expect refusal() == message
}

test "a row may stand clear ahead of another, or on top of one in another bay" {
  line = each("22,05,82,44.5,2.5,22.0,11.985", "23,05,82,32.0,2.5,22.0,11.985")
  append("positions.csv", line)
  report = laden("deck")
  expect report.verdict() == :holds
    and worst_with_tier(report, is_twistlock) == "229.1 kN in tier 82"
}

test "rows that share some of their length overlap, at any heights" {
  append("positions.csv", "22,05,82,43.5,2.5,{each("22.0", "60.0")},11.985")
  expect refusal() == overlap_of(1, 5)
}

test "a rod isn't lost because its lashing is typed with a capital" {
  retype("rods.csv", "22,deck,fore port upper", "22,Deck,fore port upper")
  expect refusal()
    == "rods.csv has both deck and Deck in bay 22, which differ only in their capitals"
}

test "another bay may have other capitals, and a stack must spell its own bay's lashing exactly" {
  retype("rods.csv", "02,deck,", "02,Deck,")
  report = laden("deck")
  expect report.verdict() == :holds
    and worst_with_tier(report, is_twistlock) == "229.1 kN in tier 82"

  expect checks_on(solve(2, 1, "Deck", boxes(2, 20_000)), is_rod).size == 8
  expect solve(2, 1, "deck", []).outcome == :unsolved(:unknown_lashing("deck"))
  expect laden("Deck").outcome == :unsolved(:unknown_lashing("Deck"))
}
