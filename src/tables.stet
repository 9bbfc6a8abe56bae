// The ship's lashing tables, which are three CSV files in one folder. README.md has their columns.
import csv
import grants
import io
import ./force { Corner, width_m }

pub type Finite = F64 where it.is_finite(), "must be a finite number"
pub type Positive = F64 where it > 0.0 and it.is_finite(), "must be above 0"
pub type Limit = F64 where it >= 0.0 and it.is_finite(), "must be 0 or more"

// A rod whose lashing is blank, or a ditto mark, would be left off the stacks that it was meant
// for, without a word.
pub type LashingName = Filled where not is_ditto(it), "can't be a ditto mark"
type Filled = Text where not it.is_blank(), "can't be blank"

fn is_ditto(name: Str) -> Bool { name.split('"').all(part => part.is_blank()) }

// A row of limits.csv, which applies to any container in this bay and tier.
pub data Limits {
  bay: Int,
  tier: Int,
  rod_kn: Limit,
  twistlock_kn: Limit,
  corner_post_kn: Limit,
  end_racking_kn: Limit,
  side_racking_kn: Limit,
  weight_kg: Limit,
}

// A row of positions.csv: the middle of a stack's base, and its length between corner castings.
// `lashings` may name those that fit the row, with semicolons between them, as in "deck; bridge".
pub data Position {
  bay: Int,
  row: Int,
  bottom_tier: Int,
  forward_m: Finite,
  starboard_m: Finite,
  above_keel_m: Finite,
  length_m: Positive,
  lashings: Text = "",
}

// Returns the names in `lashings`, without the spaces around them or any that's empty.
pub fn Position.named_lashings(self) -> List<Str> {
  @lashings.split(';').map(name => name.trim()).filter(name => not name.is_empty())
}

pub type Casting = top | bottom

// A row of rods.csv. The rod lies in the plane of one end of the stack, and runs from a corner
// casting to an anchor, which is measured from the middle of the stack's base. Its stiffness is
// E × A, since its length depends on the heights of the containers.
pub data Rod {
  bay: Int,
  lashing: LashingName,
  name: Text,
  tier: Int,
  casting: Casting,
  corner: Corner,
  anchor_starboard_m: Finite,
  anchor_up_m: Finite,
  stiffness_kn: Positive,
}

Limits is csv.Csv
Position is csv.Csv
Rod is csv.Csv

pub type Tables {
  limits: Map<(Int, Int), Limits>,
  positions: Map<(Int, Int), Position>,
  lashings: Map<(Int, Text), List<Rod>>,
  stepped_bays: Set<Int>,  // The bays whose rows don't all start at the same tier.
}
  claim every key, row in @limits { key == (row.bay, row.tier) }
  claim every key, position in @positions { key == (position.bay, position.row) }
  claim every key, rods in @lashings { is_lashing(rods, key.0, key.1) }
  claim every key, _ in @lashings {
    every other, _ in @lashings { key.0 != other.0 or not differ_in_capitals(key.1, other.1) }
  }
  claim are_stepped(@stepped_bays, @positions)
  claim every key, own in @positions {
    every other_key, other in @positions { key == other_key or not share_deck(own, other) }
  }

// They're in one bay, closer than a container's width, and share some of their length. Rows that
// just touch may be rounded into each other, so a billionth of a metre is allowed each way.
spec fn share_deck(a: Position, b: Position) -> Bool {
  reach_m = a.length_m / 2.0 + b.length_m / 2.0 - 1e-9
  a.bay == b.bay
    and a.starboard_m - b.starboard_m < 2.258_999_999
    and b.starboard_m - a.starboard_m < 2.258_999_999
    and a.forward_m - b.forward_m < reach_m
    and b.forward_m - a.forward_m < reach_m
}

spec fn differ_in_capitals(a: Str, b: Str) -> Bool { a != b and a.lower_ascii() == b.lower_ascii() }

spec fn are_stepped(bays: Set<Int>, positions: Map<(Int, Int), Position>) -> Bool {
  every _, own in positions {
    bays.has(own.bay) == any _, other in positions {
      other.bay == own.bay and other.bottom_tier != own.bottom_tier
    }
  }
}

// A report tells its rods apart by name, so two with one name would share a check.
pub spec fn is_lashing(rods: [Rod], bay: Int, lashing: Str) -> Bool {
  every i, rod in rods {
    rod.bay == bay and rod.lashing == lashing and every j in 0..i { rods[j].name != rod.name }
  }
}

pub type TableError =
  | unreadable(io.Error)
  | not_csv(file: Text, cause: csv.ParseError)
  | line_break(file: Text, line: Int)
  | bad_cell(file: Text, cause: csv.RecordError)
  | misspelled_heading(file: Text, heading: Text)
  | repeated_limits(bay: Int, tier: Int)
  | repeated_position(bay: Int, row: Int)
  | overlapping_rows(bay: Int, row: Int, other_row: Int)
  | repeated_rod(bay: Int, lashing: Text, name: Text)
  | lashing_spelled_twice(bay: Int, name: Text, other_name: Text)
  | rod_without_limits(bay: Int, tier: Int)
  | lashing_without_rods(bay: Int, row: Int, name: Text)

TableError is Shown {
  fn text(self) -> Text {
    match self {
      :unreadable(cause) => "{cause}"
      :not_csv(file, cause) => "{file}: {cause}"
      :line_break(file, line) => "{file}: a cell has a line break or a ditto mark in it, in the row that begins on line {line}"
      :bad_cell(file, cause) => "{file}: {cause}"
      :misspelled_heading(file, heading) =>
        "{file} has a column headed {heading}, which must be spelled lashings"
      :repeated_limits(bay, tier) => "limits.csv has bay {bay}, tier {tier} twice"
      :repeated_position(bay, row) => "positions.csv has bay {bay}, row {row} twice"
      :overlapping_rows(bay, row, other_row) =>
        "positions.csv has bay {bay}'s rows {row} and {other_row} overlapping"
      :repeated_rod(bay, lashing, name) => "rods.csv has {name} twice in bay {bay}'s {lashing}"
      :lashing_spelled_twice(bay, name, other_name) => "rods.csv has both {name} and {other_name} in bay {bay}, which differ only in their capitals"
      :rod_without_limits(bay, tier) => "rods.csv uses bay {bay}, tier {tier}, which has no limits"
      :lashing_without_rods(bay, row, name) => "positions.csv names the lashing {name} for bay {bay}, row {row}, but rods.csv doesn't have it in that bay"
    }
  }
}

pub fn read_tables(folder: grants.Readable) -> Tables fails TableError {
  Tables.of(
    read_rows<Limits>(folder, "limits.csv"),
    read_rows<Position>(folder, "positions.csv"),
    read_rows<Rod>(folder, "rods.csv"),
  )
}

fn read_rows<Row: csv.Csv + Owned>(folder: grants.Readable, file: Str) -> List<Row> {
  text = folder.read_text(file) catch cause { fail TableError.unreadable(cause) }
  decode_rows<Row>(file, text)
}

fn decode_rows<Row: csv.Csv + Owned>(file: Str, text: Str) -> List<Row> {
  claim terminates

  if first_row_with_line_break(text) is some(line) { fail TableError.line_break(file, line) }
  if file == "positions.csv" and misspelled_lashings(text) is some(heading) {
    fail TableError.misspelled_heading(file, heading)
  }

  options = csv.RecordOptions { trim_cells: true, allow_missing: ["lashings"] }
  csv.decode<Row>(text, ',', options) catch failure {
    match failure {
      csv.ParseError(cause) => fail TableError.not_csv(file, cause)
      csv.RecordError(cause) => fail TableError.bad_cell(file, cause)
    }
  }
}

// CSV lets a quoted cell run over several lines, so two ditto marks would swallow the row between
// them. Returns the line on which the first such row begins. Other faults are left to `csv.decode`.
fn first_row_with_line_break(text: Str) -> Int? {
  var reader = csv.reader(text, ',')
  loop {
    // The quote that's meant to open a later cell may be what ends this one, with a fault.
    is_read = reader.next() catch fault {
      return if fault.line > reader.line { reader.line } else { none }
    }

    if not is_read { return none }
    if reader.row.any(cell => cell.has('\n') or cell.has('\r')) { return reader.line }
  }
}

// The `lashings` column may be left out, so a slip in its heading would lift every row's
// restriction without a word. A header that isn't CSV is left to `csv.decode`.
fn misspelled_lashings(text: Str) -> Text? {
  reader = csv.named_reader(text, ',') catch _ { return none }
  for name in reader.names {
    heading = name.trim()
    if heading != "lashings" and heading.lower_ascii() is "lashing" | "lashings" { return heading }
  }

  none
}

// Indexes the rows. A repeated row is refused, since there's no telling which one is meant.
pub fn Tables.of(limits: [Limits], positions: [Position], rods: [Rod]) -> Tables fails TableError
    uses nothing {
  claim terminates
  claim never panics
  claim if succeeds {
    every row in limits { identical(result.limits_for(row.bay, row.tier), some(row)) }
  }

  claim if succeeds {
    every position in positions {
      identical(result.position(position.bay, position.row), some(position))
    }
  }

  claim if succeeds {
    every rod in rods {
      result.rods(rod.bay, rod.lashing) is some(found) and has_row(found, rod)
    }
  }

  // Sound tables are never refused.
  claim if fails {
    repeats_tier(limits)
      or repeats_position(positions)
      or has_overlap(positions)
      or repeats_rod(rods)
      or spells_lashing_twice(rods)
      or names_missing_lashing(positions, rods)
      or any rod in rods {
        not limits.any(row => row.bay == rod.bay and row.tier == rod.tier)
      }
  }

  claim if succeeds { not names_missing_lashing(positions, rods) }
  claim if succeeds { not has_overlap(positions) }
  claim if succeeds { not spells_lashing_twice(rods) }

  // No row is made up, or borrowed from a neighbour.
  claim if succeeds {
    every key: (Int, Int) {
      (if result.limits_for(key.0, key.1) is some(row) { has_row(limits, row) })
        and if result.position(key.0, key.1) is some(position) { has_row(positions, position) }
    }
  }

  claim if succeeds {
    every key: (Int, Text) {
      if result.rods(key.0, key.1) is some(found) {
        found.size > 0 and every rod in found { has_row(rods, rod) }
      }
    }
  }

  by_tier = index_limits(limits)
  by_row = index_positions(positions)
  check_rows_apart(positions)
  lashings = index_rods(rods, by_tier)
  check_spellings(rods)
  check_named_lashings(positions, lashings)
  prove every key, found in lashings {
    any rod in rods { rod.bay == key.0 and rod.lashing == key.1 }
  } by {
    prove has_row(rods, found[0])
  }

  Tables { limits: by_tier, stepped_bays: find_stepped_bays(by_row), positions: by_row, lashings }
}

spec fn has_row<Row: Exact>(rows: [Row], row: Row) -> Bool {
  any other in rows { identical(other, row) }
}

spec fn repeats_tier(rows: [Limits]) -> Bool {
  any i, row in rows {
    any j in 0..i { rows[j].bay == row.bay and rows[j].tier == row.tier }
  }
}

spec fn repeats_position(rows: [Position]) -> Bool {
  any i, each in rows {
    any j in 0..i { rows[j].bay == each.bay and rows[j].row == each.row }
  }
}

spec fn has_overlap(rows: [Position]) -> Bool {
  any i, each in rows {
    any j in 0..i { share_deck(rows[j], each) or share_deck(each, rows[j]) }
  }
}

spec fn repeats_rod(rods: [Rod]) -> Bool {
  any i, rod in rods {
    any j in 0..i {
      rods[j].bay == rod.bay and rods[j].lashing == rod.lashing and rods[j].name == rod.name
    }
  }
}

spec fn spells_lashing_twice(rods: [Rod]) -> Bool {
  any rod in rods {
    any other in rods {
      other.bay == rod.bay and differ_in_capitals(other.lashing, rod.lashing)
    }
  }
}

spec fn names_missing_lashing(positions: [Position], rods: [Rod]) -> Bool {
  any position in positions {
    any name in position.named_lashings() {
      not any rod in rods { rod.bay == position.bay and rod.lashing == name }
    }
  }
}

fn index_limits(rows: [Limits]) -> Map<(Int, Int), Limits> fails TableError {
  claim if fails { repeats_tier(rows) }
  claim if succeeds {
    (every row in rows { identical(result.get((row.bay, row.tier)), some(row)) })
      and every key, row in result { key == (row.bay, row.tier) and has_row(rows, row) }
  }

  var index = Map<(Int, Int), Limits>()
  for at, row in rows {
    invariant every each in rows[..at] { identical(index.get((each.bay, each.tier)), some(each)) }
    invariant every key, each in index {
      key == (each.bay, each.tier) and has_row(rows[..at], each)
    }

    if index.has((row.bay, row.tier)) { fail :repeated_limits(row.bay, row.tier) }
    index[(row.bay, row.tier)] = row
  }

  index
}

fn index_positions(rows: [Position]) -> Map<(Int, Int), Position> fails TableError {
  claim if fails { repeats_position(rows) }
  claim if succeeds {
    (every each in rows { identical(result.get((each.bay, each.row)), some(each)) })
      and every key, each in result { key == (each.bay, each.row) and has_row(rows, each) }
  }

  var index = Map<(Int, Int), Position>()
  for at, position in rows {
    invariant every each in rows[..at] { identical(index.get((each.bay, each.row)), some(each)) }
    invariant every key, each in index { key == (each.bay, each.row) and has_row(rows[..at], each) }

    key = (position.bay, position.row)
    if index.has(key) { fail :repeated_position(position.bay, position.row) }
    index[key] = position
  }

  index
}

// Two stacks can't stand in one place, so a figure is wrong, and may give a stack false shelter.
fn check_rows_apart(positions: [Position]) fails TableError {
  claim fails == has_overlap(positions)

  var bays = Map<Int, List<Position>>()
  for at, position in positions {
    invariant not has_overlap(positions[..at])
    invariant every _, found in bays {
      every each in found { has_row(positions[..at], each) }
    }

    invariant every each in positions[..at] {
      bays.get(each.bay) is some(found) and has_row(found, each)
    }

    edit earlier = bays.get_or_insert(position.bay, [])
    if earlier.first_where(other => other.overlaps(position)) is some(other) {
      fail :overlapping_rows(position.bay, other.row, position.row)
    }

    earlier.push(position)
  }
}

// Rows that just touch may be a little closer once they're rounded.
fn Position.overlaps(self, other: Position) -> Bool {
  claim result == share_deck(self, other) and result == share_deck(other, self)

  @bay == other.bay
    and distance(@starboard_m, other.starboard_m) < width_m - 1e-9
    and distance(@forward_m, other.forward_m) < @length_m / 2.0 + other.length_m / 2.0 - 1e-9
}

// Unlike with `abs`, the prover can see that the order doesn't matter.
fn distance(a: F64, b: F64) -> F64 { max(a - b, b - a) }

fn index_rods(rods: [Rod], limits: Map<(Int, Int), Limits>) -> Map<(Int, Text), List<Rod>>
    fails TableError {
  claim if succeeds {
    every rod in rods {
      result.get((rod.bay, rod.lashing)) is some(found) and has_row(found, rod)
    }
  }

  claim if succeeds {
    every key, found in result {
      found.size > 0
        and is_lashing(found, key.0, key.1)
        and every rod in found { has_row(rods, rod) }
    }
  }

  claim if fails {
    repeats_rod(rods) or any rod in rods { not limits.has((rod.bay, rod.tier)) }
  }

  var index = Map<(Int, Text), List<Rod>>()
  for at, rod in rods {
    invariant every key, found in index { found.size > 0 and is_lashing(found, key.0, key.1) }
    invariant every _, found in index {
      every each in found { has_row(rods[..at], each) }
    }

    invariant every each in rods[..at] {
      index.get((each.bay, each.lashing)) is some(found) and has_row(found, each)
    }

    // No container could stand in that tier, so the rod would be left off without a word.
    if not limits.has((rod.bay, rod.tier)) { fail :rod_without_limits(rod.bay, rod.tier) }

    edit lashing = index.get_or_insert((rod.bay, rod.lashing), [])
    if lashing.any(other => other.name == rod.name) {
      fail :repeated_rod(rod.bay, rod.lashing, rod.name)
    }

    lashing.push(rod)
  }

  index
}

// A rod whose lashing is typed `Deck` would be left off the stacks that use `deck`.
fn check_spellings(rods: [Rod]) fails TableError {
  claim fails == spells_lashing_twice(rods)

  var spellings = Map<(Int, Text), Text>()
  for at, rod in rods {
    invariant every each in rods[..at] {
      spellings.get((each.bay, each.lashing.lower_ascii())) == each.lashing
    }

    invariant every key, name in spellings {
      key.1 == name.lower_ascii()
        and any each in rods { each.bay == key.0 and each.lashing == name }
    }

    first = spellings.get_or_insert((rod.bay, rod.lashing.lower_ascii()), rod.lashing)
    if first != rod.lashing { fail :lashing_spelled_twice(rod.bay, first, rod.lashing) }
  }
}

fn check_named_lashings(positions: [Position], lashings: Map<(Int, Text), List<Rod>>)
    fails TableError {
  claim succeeds == every position in positions {
    every name in position.named_lashings() { lashings.has((position.bay, name)) }
  }

  for position in positions {
    for name in position.named_lashings() {
      if not lashings.has((position.bay, name)) {
        fail :lashing_without_rods(position.bay, position.row, name)
      }
    }
  }
}

fn find_stepped_bays(positions: Map<(Int, Int), Position>) -> Set<Int> {
  claim are_stepped(result, positions)

  var first_tiers = Map<Int, Int>(), stepped = Set<Int>()
  for _, position in positions {
    invariant every bay, tier in first_tiers {
      any _, other in positions { other.bay == bay and other.bottom_tier == tier }
    }

    invariant every bay in stepped {
      first_tiers.get(bay) is some(tier)
        and any _, other in positions { other.bay == bay and other.bottom_tier != tier }
    }

    invariant every key, done in positions {
      _rest.has(key) or stepped.has(done.bay) or first_tiers.get(done.bay) == done.bottom_tier
    }

    first_tier = first_tiers.get_or_insert(position.bay, position.bottom_tier)
    if first_tier != position.bottom_tier { stepped.add(position.bay) }
  }

  stepped
}

pub fn Tables.limits_for(self, bay: Int, tier: Int) -> Limits? {
  claim if result is some(row) { row.bay == bay and row.tier == tier }

  @limits.get((bay, tier))
}

internal fn Tables.position(self, bay: Int, row: Int) -> Position? {
  claim if result is some(position) { position.bay == bay and position.row == row }

  @positions.get((bay, row))
}

// Returns the rods of one of the bay's named lashings.
internal fn Tables.rods(self, bay: Int, lashing: Str) -> List<Rod>? {
  claim if result is some(rods) { is_lashing(rods, bay, lashing) }

  @lashings.get((bay, lashing))
}

// Returns true if the bay has this lashing, but it isn't one for this row. Anchors are measured
// from a stack's own base, so rows that start at different tiers can't be taken to share them.
internal fn Tables.bars(self, position: Position, lashing: Str) -> Bool {
  proved require identical(@position(position.bay, position.row), some(position))

  claim result == (@rods(position.bay, lashing) is not none and not @may_use(position, lashing))

  if not @lashings.has((position.bay, lashing)) { return false }
  named = position.named_lashings()
  if not named.is_empty() { return not named.has(lashing) }
  @stepped_bays.has(position.bay)
}

internal spec fn Tables.may_use(self, position: Position, lashing: Str) -> Bool {
  position.named_lashings().has(lashing)
    or (position.named_lashings().is_empty() and every _, other in @positions {
      if other.bay == position.bay { other.bottom_tier == position.bottom_tier }
    })
}

// Returns the bay's next tier above this one. Ships differ in how they number their tiers.
internal fn Tables.tier_above(self, bay: Int, tier: Int) -> Int? {
  claim if result is some(next) { next > tier and @limits_for(bay, next) is not none }
  claim every other: Int {
    if other > tier and @limits_for(bay, other) is not none {
      result is some(next) and next <= other
    }
  }

  @limits
    .filter_map((_, row) => if row.bay == bay and row.tier > tier { row.tier } else { none })
    .min()
}
