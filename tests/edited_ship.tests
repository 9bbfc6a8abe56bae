// Edits the demo's files as a planner would, and follows each edit through to a stack's forces.
import lashing { Outcome, Report, Stack }
import ../src/results {
  checks_on, is_post, is_rod, is_twistlock, post, uplift, worst, worst_with_tier,
}
import ../src/samples { high_cube_m, laden, solve_alone, stowed }
import ../src/ship_files {
  add_column, append, demo_disk, demo_files, lines_of, read, refusal, retype,
}

with Fs, Disk, FileInfo, FileControl = demo_disk()

// Solves a stack with the files as they now are.
fn solve_edited(stack: Stack) -> Report { solve_alone(stack, read()) }

test "quoted notes and Windows line endings lose no rod, and change no force" {
  plain = solve_edited(stowed(3, "bridge", [25_000; 4]))
  add_column("rods.csv", "notes", _ => "\"for 8'6\"\" boxes, galvanised\"")
  for (file, _) in demo_files {
    Fs.files[file] = concat([lines_of(file).join("\r\n"), "\r\n"])
  }

  report = solve_edited(stowed(3, "bridge", [25_000; 4]))
  expect report == plain and report.verdict() == :holds
  expect checks_on(report, is_rod).size == 8
  expect worst_with_tier(report, is_rod) == "102.8 kN in tier 84"
  expect worst_with_tier(report, is_post) == "602.7 kN in tier 82"
}

// Adds row 5 to bay 22, one tier up, and a copy of the bridge that's anchored level with its base.
fn add_pedestal() {
  append("positions.csv", "22,05,84,32.0,7.5,24.6,11.985")
  for line in lines_of("rods.csv").filter(line => line.starts_with("22,bridge,")) {
    append("rods.csv", line.replace("bridge", "pedestal").replace(",2.6,", ",0.0,"))
  }
}

fn on_pedestal(rods: Text) -> Stack { stowed(5, rods, [28_000; 4], high_cube_m, from_tier: 84) }

test "a stack on a pedestal isn't passed with a bridge that isn't there" {
  add_pedestal()
  expect solve_edited(on_pedestal("bridge")).outcome == not_for_row("bridge")
}

fn not_for_row(name: Text) -> Outcome { :unsolved(:lashing_not_for_row(name)) }

test "in a bay with a pedestal, rows that name no lashings stand on twistlocks alone" {
  add_pedestal()
  expect solve_edited(stowed(3, "bridge", [25_000; 4])).outcome == not_for_row("bridge")

  report = solve_edited(stowed(5, none, [25_000; 2], from_tier: 84))
  expect report.verdict() == :holds
  expect worst_with_tier(report, is_twistlock) == "12.1 kN in tier 84"
  expect worst_with_tier(report, is_post) == "238.9 kN in tier 84"
}

// Adds the pedestal, and names the lashings of each of bay 22's rows and of bay 2, row 1.
fn name_lashings(in_bay_2: Text = "") {
  add_pedestal()
  lines = lines_of("positions.csv")
  add_column("positions.csv", "lashings", line => match lines[line - 1].split(',').list() {
    ["22", "05", ..] => "pedestal"
    ["22", ..] => "deck; bridge"
    ["02", "01", ..] => in_bay_2
    else => ""
  })
}

test "with its own lashing the pedestal's stack is overloaded, and it may use no other" {
  name_lashings()
  report = solve_edited(on_pedestal("pedestal"))
  expect report.verdict() == :overloaded
  expect worst_with_tier(report, is_twistlock) == "258.6 kN in tier 84"
  expect worst_with_tier(report, is_post) == "886.9 kN in tier 84"

  expect solve_edited(on_pedestal("bridge")).outcome == not_for_row("bridge")
  expect solve_edited(stowed(5, "bridge", [])).outcome == not_for_row("bridge")
}

test "a row beside the pedestal uses the lashings that it names, and no other" {
  name_lashings()
  report = solve_edited(stowed(3, "bridge", [25_000; 4]))
  expect report.verdict() == :holds
  expect worst_with_tier(report, is_rod) == "102.8 kN in tier 84"
  expect worst_with_tier(report, is_post) == "602.7 kN in tier 82"

  expect solve_edited(stowed(3, "pedestal", [25_000; 4])).outcome == not_for_row("pedestal")
  expect solve_edited(stowed(3, "tower", [25_000; 4])).outcome
    == :unsolved(:unknown_lashing("tower"))
}

test "a level bay's rows needn't name their lashings" {
  before = solve_edited(Stack { ..stowed(1, "deck", [20_000; 3]), bay: 2 })
  name_lashings()
  report = solve_edited(Stack { ..stowed(1, "deck", [20_000; 3]), bay: 2 })
  expect report == before and report.verdict() == :holds
  expect worst_with_tier(report, is_rod) == "62.2 kN in tier 82"
  expect uplift(report) == "47.9"
}

test "a row that names another bay's lashing is an error in the tables" {
  name_lashings(in_bay_2: "deck;bridge")
  expect read() fails :lashing_without_rods(2, 1, "bridge")
}

test "a lashing that the row may not use is the reason, even if a container has a fault too" {
  name_lashings()
  expect solve_edited(stowed(5, "bridge", [0])).outcome == not_for_row("bridge")
}

test "an overloaded stack isn't passed because its top box is given in tonnes" {
  report = solve_edited(laden("deck", 20_000))
  expect report.verdict() == :overloaded
    and worst_with_tier(report, is_twistlock) == "284.3 kN in tier 82"
  expect solve_edited(laden("deck", each(20, 999))).outcome == :unsolved(:bad_weight(90))
}

test "a box may weigh just 1,000 kg" {
  report = solve_edited(laden("deck", 1_000))
  expect report.verdict() == :holds
  expect uplift(report) == "134.4"
  expect worst_with_tier(report, is_post) == "650.9 kN in tier 82"
}

test "a slip in the heading `lashings` doesn't let a row use every lashing" {
  heading = each("Lashings", "LASHINGS", "lashing")
  if each(false, true) { add_column("positions.csv", "lashings", _ => "deck") }
  add_column("positions.csv", heading, _ => "deck")
  expect refusal() == "positions.csv has a column headed {heading}, which must be spelled lashings"
}

test "a column headed `lashings` is read, and one with another name is ignored" {
  add_column("positions.csv", "lashing notes", _ => "deck")
  report = solve_edited(laden("bridge"))
  expect report.verdict() == :holds and worst(report, is_rod) == "109.6"

  add_column("positions.csv", "lashings", _ => "deck")
  expect solve_edited(laden("bridge")).outcome == not_for_row("bridge")
}

fn overlap_of(row: Int, other_row: Int) -> Text {
  "positions.csv has bay 22's rows {row} and {other_row} overlapping"
}

test "a row that's typed on top of others can't shelter behind them" {
  (starboard_m, message) =
    each(("0.5", overlap_of(0, 3)), ("4.75", overlap_of(1, 3)), ("4.76", "accepted"))
  retype("positions.csv", "22,03,82,32.0,5.0,", "22,03,82,32.0,{starboard_m},")
  expect refusal() == message
}

test "a row may stand clear ahead of another, or on top of one in another bay" {
  line = each("22,05,82,44.5,2.5,22.0,11.985", "23,05,82,32.0,2.5,22.0,11.985")
  append("positions.csv", line)
  report = solve_edited(laden("deck"))
  expect report.verdict() == :holds
    and worst_with_tier(report, is_twistlock) == "229.1 kN in tier 82"
}

test "rows that share some of their length overlap, at any heights" {
  append("positions.csv", "22,05,82,43.5,2.5,{each("22.0", "60.0")},11.985")
  expect refusal() == overlap_of(1, 5)
}

test "a rod isn't lost because its lashing is typed with a capital" {
  retype("rods.csv", "22,deck,fore port upper", "22,Deck,fore port upper")
  expect refusal()
    == "rods.csv has both deck and Deck in bay 22, which differ only in their capitals"
}

test "another bay may have other capitals, and a stack must spell its own bay's lashing exactly" {
  retype("rods.csv", "02,deck,", "02,Deck,")
  report = solve_edited(laden("deck"))
  expect report.verdict() == :holds
    and worst_with_tier(report, is_twistlock) == "229.1 kN in tier 82"

  expect checks_on(solve_edited(Stack { ..stowed(1, "Deck", [20_000; 2]), bay: 2 }), is_rod).size
    == 8
  expect solve_edited(Stack { ..stowed(1, "deck", []), bay: 2 }).outcome
    == :unsolved(:unknown_lashing("deck"))
  expect solve_edited(laden("Deck")).outcome == :unsolved(:unknown_lashing("Deck"))
}

test "two unused columns with one heading are refused, unless it's blank" {
  heading = each("note", "")
  for _ in 0..2 { add_column("positions.csv", heading, _ => "checked") }
  if heading == "note" {
    expect refusal() == "positions.csv: two columns have the same name, on line 1"
  } else {
    report = solve_edited(laden("deck"))
    expect report.verdict() == :holds and uplift(report) == "229.1"
  }
}

test "a tier that's missing from limits.csv hides an empty slot" {
  var stack = stowed(1, "deck", [26_000, 24_000, 22_000, 20_000])
  stack.containers[3].tier = 90
  expect solve_edited(stack).outcome == :unsolved(:nothing_below(90))

  retype("limits.csv", "22,88,245,250,848,150,125,60000\n", "")
  report = solve_edited(stack)
  expect report.verdict() == :holds and worst(report, is_rod) == "98.4"
  expect uplift(report) == "126.5" and post(report) == "637.2"
}

test "a lashing with a semicolon in its name can be used, but not named for a row" {
  retype("rods.csv", "22,deck,", "22,deck;long,")
  report = solve_edited(laden("deck;long"))
  expect report.verdict() == :holds and uplift(report) == "229.1"

  lines = lines_of("positions.csv")
  add_column("positions.csv", "lashings", line => {
    if lines[line - 1].starts_with("22,01,") { "deck;long" } else { "" }
  })

  expect read() fails :lashing_without_rods(22, 1, "deck")
}
