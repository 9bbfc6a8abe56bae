import ../ship_files { add_column, append, demo_disk, in_capitals, read, refusal }
import ../tables { Tables }

with Fs, Disk, FileInfo, FileControl = demo_disk()

test "a row can't name a lashing that its own bay doesn't have" {
  (cell, name) = each(
    ("deck;bridge", "bridge"),
    ("Deck", "Deck"),
    ("dec; deck", "dec"),
    ("deck deck", "deck deck"),
  )
  add_column("positions.csv", "lashings", line => if line == 3 { cell } else { "deck" })
  expect refusal()
    == "positions.csv names the lashing {name} for bay 2, row 1, but rods.csv doesn't have it in that bay"
}

// These are in whole millimetres, so that a test can tell exactly what touches and what overlaps.
type Steps = Int where 0 <= it <= 4
type Nudge = Int where -1 <= it <= 1

data Place {
  in_bay_2: Bool,
  across: Steps,
  along: Steps,
  is_short: Bool,
  nudges: [Nudge; 2],
  up: u8,
}

type Places = List<Place> where it.size <= 6

fn Place.starboard_mm(self) -> Int { 2_259 * (@across - 2) + 300 + @nudges[0] }

fn Place.aft_mm(self) -> Int { 5_992 * @along + 26_007 + @nudges[1] }

fn Place.fore_mm(self) -> Int {
  @aft_mm() + if @is_short { 5_992 } else { 11_984 }
}

fn Place.position(self, row: Int) -> Position {
  Position {
    bay: if @in_bay_2 { 2 } else { 22 },
    row,
    bottom_tier: 82,
    forward_m: F64(@aft_mm() + @fore_mm()) / 2000.0,
    starboard_m: F64(@starboard_mm()) / 1000.0,
    above_keel_m: F64(@up),
    length_m: F64(@fore_mm() - @aft_mm()) / 1000.0,
  }
}

fn Place.overlaps(self, other: Place) -> Bool {
  @in_bay_2 == other.in_bay_2
    and (@starboard_mm() - other.starboard_mm()).abs() < 2_259
    and max(@aft_mm(), other.aft_mm()) < min(@fore_mm(), other.fore_mm())
}

test "tables are refused just if two rows overlap, and the error names such a pair" (
  places: Places,
) {
  positions = List.filled_by(places.size, row => places[row].position(row))
  var faults = List<Text>()
  for row, place in places {
    for earlier in 0..row {
      if place.overlaps(places[earlier]) {
        faults.push(
          "positions.csv has bay {positions[row].bay}'s rows {earlier} and {row} overlapping"
        )
      }
    }
  }

  _ = Tables.of([], positions, []) catch fault {
    expect faults.has("{fault}")
    return
  }

  expect faults.is_empty()
}

test "rows that just touch aren't refused for their rounding" {
  expect 4.459 - 2.2 < 2.259 and 42.285 - 30.3 < 11.985
  append("positions.csv", "30,1,82,30.3,2.2,22,11.985")
  append("positions.csv", each("30,3,82,30.3,4.459,22,11.985", "30,3,82,42.285,2.2,22,11.985"))
  expect refusal() == "accepted"
}

// No two of these differ only in the case of the letters A to Z, though some look as if they might.
const lashing_names: List<Text> = ["deck", "decks", "az", "pont é", "pont É", "a[", "a\{"]

data Spelling { in_bay_2: Bool, name: u8, capitals: u32 }

type Spellings = List<Spelling> where it.size <= 8

fn Spelling.word(self) -> Str { lashing_names[Int(@name) % lashing_names.size] }

fn Spelling.rod(self, name: Text) -> Rod {
  Rod {
    bay: if @in_bay_2 { 2 } else { 22 },
    lashing: in_capitals(@word(), @capitals),
    name,
    tier: 82,
    casting: :top,
    corner: :aft_port,
    anchor_starboard_m: 1.2,
    anchor_up_m: 0.0,
    stiffness_kn: 68_000.0,
  }
}

test "a lashing has all of its rods, whatever their capitals, or the error names two spellings" (
  spellings: Spellings,
) {
  demo = read()
  limits = [2, 22].filter_map(bay => demo.limits_for(bay, 82))
  rods = List.filled_by(spellings.size, i => spellings[i].rod("{i}"))
  var faults = List<Text>()
  for i, rod in rods {
    for j, earlier in rods[..i] {
      is_meant_alike = earlier.bay == rod.bay and spellings[j].word() == spellings[i].word()
      if is_meant_alike and earlier.lashing != rod.lashing {
        names = "{earlier.lashing} and {rod.lashing}"
        faults.push(
          "rods.csv has both {names} in bay {rod.bay}, which differ only in their capitals"
        )
      }
    }
  }

  tables = Tables.of(limits, [], rods) catch fault {
    expect faults.has("{fault}")
    return
  }

  for i, rod in rods {
    meant = spellings.count(
      each => each.in_bay_2 == spellings[i].in_bay_2 and each.word() == spellings[i].word()
    )
    expect tables.rods(rod.bay, rod.lashing)?.size == meant
  }
}
