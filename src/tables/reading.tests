import ../ship_files { add_column, append, demo_disk, in_capitals, lines_of, read, refusal }
import ./rows { LashingName }

const limits_header =
  "bay,tier,rod_kn,twistlock_kn,corner_post_kn,end_racking_kn,side_racking_kn,weight_kg"

const positions_header = "bay,row,bottom_tier,forward_m,starboard_m,above_keel_m,length_m"

const rods_header =
  "bay,lashing,name,tier,casting,corner,anchor_starboard_m,anchor_up_m,stiffness_kn"

with Fs, Disk, FileInfo, FileControl = demo_disk()

test "a spreadsheet's export is read" {
  Fs.files["limits.csv"] = concat(["\u{feff}{limits_header},note\r\n02, 82, 1,2,3,4,5,6,old\r\n"])
  Fs.files["rods.csv"] = concat([rods_header])
  expect read().limits_for(2, 82) == Limits {
    bay: 2,
    tier: 82,
    rod_kn: 1.0,
    twistlock_kn: 2.0,
    corner_post_kn: 3.0,
    end_racking_kn: 4.0,
    side_racking_kn: 5.0,
    weight_kg: 6.0,
  }
}

test "a missing file is named" {
  file = each("limits.csv", "positions.csv", "rods.csv")
  _ = Fs.files.swap_remove(file)
  expect refusal() == "\"{file}\": no such file or folder"
}

test "a limit that no force could be compared with is refused" {
  append("limits.csv", "30,82,{each("-1", "NaN", "inf", "1e999", "", "high")},1,1,1,1,1")
  expect read() fails :bad_cell("limits.csv", csv.RecordError { column: "rod_kn", line: 11, .. })
}

test "a bad row is refused, with what's wrong" {
  (file, line, message) = each(
    ("limits.csv", "2,84,1,1,1,1,1,1", "limits.csv has bay 2, tier 84 twice"),
    (
      "limits.csv",
      "2,90,1",
      "limits.csv: a row has a different number of cells than the header, on line 11",
    ),
    ("positions.csv", "22,3,82,0,0,20,12", "positions.csv has bay 22, row 3 twice"),
    ("positions.csv", "22,5,82,0,0,20,0", "positions.csv: length_m: must be above 0, on line 10"),
    (
      "rods.csv",
      "2,deck,aft port lower,82,top,aft_port,1,0,9",
      "rods.csv has aft port lower twice in bay 2's deck",
    ),
    (
      "rods.csv",
      "2,deck,long,83,top,aft_port,1,0,9",
      "rods.csv uses bay 2, tier 83, which has no limits",
    ),
    (
      "rods.csv",
      "2,deck,long,84,top,aft_port,1,0,-9",
      "rods.csv: stiffness_kn: must be above 0, on line 26",
    ),
  )
  append(file, line)
  expect refusal() == message
}

test "each column of a position and a rod is read into its own field, in any order" {
  Fs.files["positions.csv"] = concat([
    "length_m,above_keel_m,starboard_m,forward_m,bottom_tier,row,bay\n6.5,21,-3,-40,84,1,2\n",
  ])
  Fs.files["rods.csv"] = concat(["{rods_header}\n2, deck ,a,86,bottom,aft_port,-1.5,0.25,900\n"])
  tables = read()
  expect tables.position(2, 1) == Position {
    bay: 2,
    row: 1,
    bottom_tier: 84,
    forward_m: -40.0,
    starboard_m: -3.0,
    above_keel_m: 21.0,
    length_m: 6.5,
  }

  expect tables.rods(2, "deck") is some([rod])
    and rod == Rod {
      bay: 2,
      lashing: "deck",
      name: "a",
      tier: 86,
      casting: :bottom,
      corner: :aft_port,
      anchor_starboard_m: -1.5,
      anchor_up_m: 0.25,
      stiffness_kn: 900.0,
    }
}

test "every column of numbers refuses what it can't stand for, and says where" {
  (file, header, row, floats) = each(
    ("limits.csv", limits_header, "30,82,1,1,1,1,1,1", (2, 8)),
    ("positions.csv", positions_header, "30,0,82,1,1,1,1", (3, 7)),
    ("rods.csv", rods_header, "2,deck,a,82,top,aft_port,1,1,1", (6, 9)),
  )
  at = each(floats.0..floats.1)
  column = header.split(',').list()[at]
  cell = each("NaN", "inf", "-inf", "", "-0.001", "0")
  var cells = row.split(',').list()
  cells[at] = cell
  Fs.files[file] = concat(["{header}\n{cells.join(",")}\n"])

  is_size = column is "length_m" | "stiffness_kn"
  is_allowed = match cell {
    "0" => not is_size
    "-0.001" => not is_size and file != "limits.csv"
    else => false
  }

  if is_allowed {
    // The demo's rods are in tiers that the new limits.csv doesn't have.
    if file == "limits.csv" { Fs.files["rods.csv"] = concat([rods_header]) }
    expect refusal() == "accepted"
  } else {
    expect refusal().starts_with("{file}: {column}: ") and refusal().ends_with("on line 2")
  }
}

test "a file that's empty, lacks a column or isn't text is refused" {
  file = each("limits.csv", "positions.csv", "rods.csv")
  Fs.files[file] = each(concat([""]), concat(["bay\n"]), concat([[u8(0xff), 0xfe]]))
  expect read() fails _ and refusal().contains(file)
}

// A spreadsheet exports merged cells with their text in the first row alone.
test "a rod whose lashing is left blank is refused" {
  append("rods.csv", "22,,aft port long,86,bottom,aft_port,1.0,0.0,68000")
  expect refusal() == "rods.csv: lashing: can't be blank, on line 26"
}

// A spreadsheet saves a ditto mark as four quote marks.
test "a rod whose lashing is a ditto mark is refused, as a blank one is" {
  (cell, fault) = each(
    ("", "blank"),
    (`""""`, "a ditto mark"),
    (`""""""`, "a ditto mark"),
    (`" "" "" "`, "a ditto mark"),
  )
  var lines = lines_of("rods.csv")
  lines[24] = lines[24].replace("bridge", cell)
  Fs.files["rods.csv"] = concat([lines.join("\n")])
  expect read() fails :bad_cell("rods.csv", csv.RecordError { column: "lashing", line: 25, .. })
  expect refusal() == "rods.csv: lashing: can't be {fault}, on line 25"
}

test "a lashing's name may have quote marks in it, but needs something else too" {
  append("rods.csv", `22,"9'6""",long,86,bottom,aft_port,1.0,0.0,68000`)
  expect read().rods(22, `9'6"`)?.size == 1
  expect LashingName.of(each("", `"`, `""`, ` " `)) is none
}

test "no cell that says where a row belongs, or what it holds, may be blank" {
  (file, header, row) = each(
    ("limits.csv", limits_header, "30,82,1,1,1,1,1,1"),
    ("positions.csv", positions_header, "30,0,82,1,1,1,1"),
    ("rods.csv", rods_header, "2,deck,a,82,top,aft_port,1,1,1"),
  )
  var cells = row.split(',').list()
  at = each(0..cells.size)
  column = header.split(',').list()[at]
  cells[at] = each("", " \t", "\" \"")
  append(file, cells.join(","))

  // A rod with no name of its own is still fitted and checked.
  if column == "name" {
    expect read().rods(2, "deck")?.size == 9
  } else {
    expect refusal().starts_with("{file}: {column}: ")
  }
}

// To a CSV reader, each pair of ditto marks quotes the row between them.
test "ditto marks in a column of notes are refused" {
  add_column("rods.csv", "notes", line => if line < 20 { "galvanised" } else { "\"" })
  expect refusal()
    == "rods.csv: a cell has a line break or a ditto mark in it, in the row that begins on line 20"
}

test "a row that runs over is refused where it begins, though its quote goes wrong later" {
  add_column("rods.csv", "notes", line => match line {
    20 => "\""
    23 => "\"new, in May\""
    else => ""
  })

  expect read() fails :line_break("rods.csv", 20)
}

test "a quote that's never closed, or that opens no cell, isn't CSV" {
  (note, kind) = each(("\"", csv.ErrorKind.unclosed_quote), ("8'6\"", csv.ErrorKind.bare_quote))
  add_column("rods.csv", "notes", line => if line == 20 { note } else { "" })
  expect refusal() == "rods.csv: {csv.ParseError { line: 20, kind }}"
}

table Note  | cell: Str                           | is_one_line: Bool {
  blank     | ""                                  | true
  plain     | "galvanised"                        | true
  quoted    | "\"for 8'6\"\" boxes, galvanised\"" | true
  ditto     | "\""                                | false
  left_open | "\"see below"                       | false
  with_lf   | "\"new\nin May\""                   | false
  with_crlf | "\"new\r\nin May\""                 | false
  with_cr   | "\"new\rin May\""                   | false
}

test "whatever its notes are, a table keeps every row or is refused where one runs over" (
  notes: List<(u8, Note)>,
  is_first_column: Bool,
  has_crlf: Bool,
) {
  whole = read()
  file = each("limits.csv", "positions.csv", "rods.csv")
  lines = lines_of(file)
  var by_line = List.filled(lines.size, Note.plain), text = ""
  for (at, note) in notes { by_line[Int(at) % lines.size] = note }
  for i, note in by_line {
    text.add(if is_first_column { "{note.cell},{lines[i]}" } else { "{lines[i]},{note.cell}" })
    text.add(if has_crlf { "\r\n" } else { "\n" })
  }

  Fs.files[file] = text.into_bytes()
  match by_line.find_where(note => not note.is_one_line) {
    none => expect read() == whole
    some(i) => expect refusal().starts_with("{file}: ") and refusal().ends_with("on line {i + 1}")
  }
}

test "a line break is refused in a column that's used, and in the header" {
  file = each("limits.csv", "positions.csv", "rods.csv")
  var lines = lines_of(file)
  i = each(0, 1, lines.size - 1)
  var cells = lines[i].split(',').map(cell => "{cell}")
  at = each(0..cells.size)
  cells[at] = "\"{cells[at]}\n\""
  lines[i] = cells.join(",")

  // The blank line at the top counts, as it does in an editor.
  Fs.files[file] = concat(["\n", lines.join("\n")])
  expect refusal().starts_with("{file}: a cell has a line break")
  expect refusal().ends_with("on line {i + 2}")
}

test "a row's lashings are read from between the semicolons, and it may name none" {
  expect read().position(22, 4)?.lashings == ""
  (cell, names) = each<(Text, List<Text>)>(
    ("", []),
    (" ; ;", []),
    ("bridge", ["bridge"]),
    ("deck;bridge", ["deck", "bridge"]),
    ("\"; deck\t;; bridge ;deck\"", ["deck", "bridge"]),
  )
  add_column("positions.csv", "lashings", line => if line == 9 { cell } else { "" })
  position = read().position(22, 4) else panic("it's on line 9")
  expect Set.of(position.named_lashings().map(name => "{name}")) == Set.of(names)
}

test "no column is lost to its heading's capitals or a dropped s, however it's padded" (
  capitals: u32,
  is_singular: Bool,
  padding: Padding,
) {
  add_column("positions.csv", "lashings", _ => "deck")
  whole = read()
  file = each("limits.csv", "positions.csv", "rods.csv")
  var lines = lines_of(file)
  var headings = lines[0].split(',').map(heading => "{heading}")
  at = each(0..headings.size)
  right = copy headings[at]
  typed = in_capitals(if is_singular { right.trim_suffix("s") } else { right }, capitals)
  headings[at] = "{padding.mark}{typed}{padding.mark}"
  lines[0] = headings.join(",")
  Fs.files[file] = concat([lines.join("\n")])

  if typed == right { expect read() == whole } else { expect refusal().starts_with(file) }
}

table Padding | mark: Str {
  bare        | ""
  spaces      | "  "
  tab         | "\t"
  quotes      | "\""
}

test "a slip in `lashings` is found in the first column, after a byte-order mark or blank lines" {
  start = each("", "\u{feff}", "\r\n\n")
  Fs.files["positions.csv"] = concat(["{start} Lashing ,{positions_header}\n"])
  expect read() fails :misspelled_heading("positions.csv", "Lashing")
}

test "a line break comes before a slip in `lashings`, and that comes before a bad cell" {
  add_column("positions.csv", "Lashings", _ => "deck")
  append("positions.csv", "30,0,82,1,1,1,long,deck")
  expect read() fails :misspelled_heading("positions.csv", "Lashings")

  append("positions.csv", "30,1,82,1,9,1,1,\"deck\nbridge\"")
  expect read() fails :line_break("positions.csv", 11)
}

test "other headings are ignored, as `Lashings` is in the other two files" {
  whole = read()
  (file, heading) = each(
    ("positions.csv", "lashngs"),
    ("positions.csv", "lashingss"),
    ("limits.csv", "Lashings"),
    ("rods.csv", "Lashings"),
  )
  add_column(file, heading, _ => "deck")
  expect read() == whole
}
