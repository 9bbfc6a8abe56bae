// The ship's lashing tables, once their rows are indexed and checked, and how to look them up.
import ./force { width_m }
import ./tables/errors { TableError }
import ./tables/rows { Limits, Position, Rod }

pub type Tables {
  limits: Map<(Int, Int), Limits>,
  positions: Map<(Int, Int), Position>,
  lashings: Map<(Int, Text), List<Rod>>,
  stepped_bays: Set<Int>,  // The bays whose rows don't all start at the same tier.
}
  claim every key, row in @limits { key == (row.bay, row.tier) }
  claim every key, position in @positions { key == (position.bay, position.row) }
  claim every key, rods in @lashings { is_lashing(rods, key.0, key.1) }
  claim every key, _ in @lashings {
    every other, _ in @lashings { key.0 != other.0 or not differ_in_capitals(key.1, other.1) }
  }
  claim are_stepped(@stepped_bays, @positions)
  claim every key, own in @positions {
    every other_key, other in @positions { key == other_key or not share_deck(own, other) }
  }

// They're in one bay, closer than a container's width, and share some of their length. Rows that
// just touch may be rounded into each other, so a billionth of a metre is allowed each way.
spec fn share_deck(a: Position, b: Position) -> Bool {
  reach_m = a.length_m / 2.0 + b.length_m / 2.0 - 1e-9
  a.bay == b.bay
    and a.starboard_m - b.starboard_m < 2.258_999_999
    and b.starboard_m - a.starboard_m < 2.258_999_999
    and a.forward_m - b.forward_m < reach_m
    and b.forward_m - a.forward_m < reach_m
}

spec fn differ_in_capitals(a: Str, b: Str) -> Bool { a != b and a.lower_ascii() == b.lower_ascii() }

spec fn are_stepped(bays: Set<Int>, positions: Map<(Int, Int), Position>) -> Bool {
  every _, own in positions {
    bays.has(own.bay) == any _, other in positions {
      other.bay == own.bay and other.bottom_tier != own.bottom_tier
    }
  }
}

// A report tells its rods apart by name, so two with one name would share a check.
pub spec fn is_lashing(rods: [Rod], bay: Int, lashing: Str) -> Bool {
  every i, rod in rods {
    rod.bay == bay and rod.lashing == lashing and every j in 0..i { rods[j].name != rod.name }
  }
}

// Indexes the rows. A repeated row is refused, since there's no telling which one is meant.
pub fn Tables.of(limits: [Limits], positions: [Position], rods: [Rod]) -> Tables fails TableError
    uses nothing {
  claim terminates
  claim never panics
  claim if succeeds {
    every row in limits { identical(result.limits_for(row.bay, row.tier), some(row)) }
  }

  claim if succeeds {
    every position in positions {
      identical(result.position(position.bay, position.row), some(position))
    }
  }

  claim if succeeds {
    every rod in rods {
      result.rods(rod.bay, rod.lashing) is some(found) and has_row(found, rod)
    }
  }

  // Sound tables are never refused.
  claim if fails {
    repeats_tier(limits)
      or repeats_position(positions)
      or has_overlap(positions)
      or repeats_rod(rods)
      or spells_lashing_twice(rods)
      or names_missing_lashing(positions, rods)
      or any rod in rods {
        not limits.any(row => row.bay == rod.bay and row.tier == rod.tier)
      }
  }

  claim if succeeds { not names_missing_lashing(positions, rods) }
  claim if succeeds { not has_overlap(positions) }
  claim if succeeds { not spells_lashing_twice(rods) }

  // No row is made up, or borrowed from a neighbour.
  claim if succeeds {
    every key: (Int, Int) {
      (if result.limits_for(key.0, key.1) is some(row) { has_row(limits, row) })
        and if result.position(key.0, key.1) is some(position) { has_row(positions, position) }
    }
  }

  claim if succeeds {
    every key: (Int, Text) {
      if result.rods(key.0, key.1) is some(found) {
        found.size > 0 and every rod in found { has_row(rods, rod) }
      }
    }
  }

  by_tier = index_limits(limits)
  by_row = index_positions(positions)
  check_rows_apart(positions)
  lashings = index_rods(rods, by_tier)
  check_spellings(rods)
  check_named_lashings(positions, lashings)
  prove every key, found in lashings {
    any rod in rods { rod.bay == key.0 and rod.lashing == key.1 }
  } by {
    prove has_row(rods, found[0])
  }

  Tables { limits: by_tier, stepped_bays: find_stepped_bays(by_row), positions: by_row, lashings }
}

spec fn has_row<Row: Exact>(rows: [Row], row: Row) -> Bool {
  any other in rows { identical(other, row) }
}

spec fn repeats_tier(rows: [Limits]) -> Bool {
  any i, row in rows {
    any j in 0..i { rows[j].bay == row.bay and rows[j].tier == row.tier }
  }
}

spec fn repeats_position(rows: [Position]) -> Bool {
  any i, each in rows {
    any j in 0..i { rows[j].bay == each.bay and rows[j].row == each.row }
  }
}

spec fn has_overlap(rows: [Position]) -> Bool {
  any i, each in rows {
    any j in 0..i { share_deck(rows[j], each) or share_deck(each, rows[j]) }
  }
}

spec fn repeats_rod(rods: [Rod]) -> Bool {
  any i, rod in rods {
    any j in 0..i {
      rods[j].bay == rod.bay and rods[j].lashing == rod.lashing and rods[j].name == rod.name
    }
  }
}

spec fn spells_lashing_twice(rods: [Rod]) -> Bool {
  any rod in rods {
    any other in rods {
      other.bay == rod.bay and differ_in_capitals(other.lashing, rod.lashing)
    }
  }
}

spec fn names_missing_lashing(positions: [Position], rods: [Rod]) -> Bool {
  any position in positions {
    any name in position.named_lashings() {
      not any rod in rods { rod.bay == position.bay and rod.lashing == name }
    }
  }
}

fn index_limits(rows: [Limits]) -> Map<(Int, Int), Limits> fails TableError {
  claim if fails { repeats_tier(rows) }
  claim if succeeds {
    (every row in rows { identical(result.get((row.bay, row.tier)), some(row)) })
      and every key, row in result { key == (row.bay, row.tier) and has_row(rows, row) }
  }

  var index = Map<(Int, Int), Limits>()
  for at, row in rows {
    invariant every each in rows[..at] { identical(index.get((each.bay, each.tier)), some(each)) }
    invariant every key, each in index {
      key == (each.bay, each.tier) and has_row(rows[..at], each)
    }

    if index.has((row.bay, row.tier)) { fail :repeated_limits(row.bay, row.tier) }
    index[(row.bay, row.tier)] = row
  }

  index
}

fn index_positions(rows: [Position]) -> Map<(Int, Int), Position> fails TableError {
  claim if fails { repeats_position(rows) }
  claim if succeeds {
    (every each in rows { identical(result.get((each.bay, each.row)), some(each)) })
      and every key, each in result { key == (each.bay, each.row) and has_row(rows, each) }
  }

  var index = Map<(Int, Int), Position>()
  for at, position in rows {
    invariant every each in rows[..at] { identical(index.get((each.bay, each.row)), some(each)) }
    invariant every key, each in index { key == (each.bay, each.row) and has_row(rows[..at], each) }

    key = (position.bay, position.row)
    if index.has(key) { fail :repeated_position(position.bay, position.row) }
    index[key] = position
  }

  index
}

// Two stacks can't stand in one place, so a figure is wrong, and may give a stack false shelter.
fn check_rows_apart(positions: [Position]) fails TableError {
  claim fails == has_overlap(positions)

  var bays = Map<Int, List<Position>>()
  for at, position in positions {
    invariant not has_overlap(positions[..at])
    invariant every _, found in bays {
      every each in found { has_row(positions[..at], each) }
    }

    invariant every each in positions[..at] {
      bays.get(each.bay) is some(found) and has_row(found, each)
    }

    edit earlier = bays.get_or_insert(position.bay, [])
    if earlier.first_where(other => overlap(other, position)) is some(other) {
      fail :overlapping_rows(position.bay, other.row, position.row)
    }

    earlier.push(position)
  }
}

// Rows that just touch may be a little closer once they're rounded.
fn overlap(a: Position, b: Position) -> Bool {
  claim result == share_deck(a, b) and result == share_deck(b, a)

  a.bay == b.bay
    and distance(a.starboard_m, b.starboard_m) < width_m - 1e-9
    and distance(a.forward_m, b.forward_m) < a.length_m / 2.0 + b.length_m / 2.0 - 1e-9
}

// Unlike with `abs`, the prover can see that the order doesn't matter.
fn distance(a: F64, b: F64) -> F64 { max(a - b, b - a) }

fn index_rods(rods: [Rod], limits: Map<(Int, Int), Limits>) -> Map<(Int, Text), List<Rod>>
    fails TableError {
  claim if succeeds {
    every rod in rods {
      result.get((rod.bay, rod.lashing)) is some(found) and has_row(found, rod)
    }
  }

  claim if succeeds {
    every key, found in result {
      found.size > 0
        and is_lashing(found, key.0, key.1)
        and every rod in found { has_row(rods, rod) }
    }
  }

  claim if fails {
    repeats_rod(rods) or any rod in rods { not limits.has((rod.bay, rod.tier)) }
  }

  var index = Map<(Int, Text), List<Rod>>()
  for at, rod in rods {
    invariant every key, found in index { found.size > 0 and is_lashing(found, key.0, key.1) }
    invariant every _, found in index {
      every each in found { has_row(rods[..at], each) }
    }

    invariant every each in rods[..at] {
      index.get((each.bay, each.lashing)) is some(found) and has_row(found, each)
    }

    // No container could stand in that tier, so the rod would be left off without a word.
    if not limits.has((rod.bay, rod.tier)) { fail :rod_without_limits(rod.bay, rod.tier) }

    edit lashing = index.get_or_insert((rod.bay, rod.lashing), [])
    if lashing.any(other => other.name == rod.name) {
      fail :repeated_rod(rod.bay, rod.lashing, rod.name)
    }

    lashing.push(rod)
  }

  index
}

// A rod whose lashing is typed `Deck` would be left off the stacks that use `deck`.
fn check_spellings(rods: [Rod]) fails TableError {
  claim fails == spells_lashing_twice(rods)

  var spellings = Map<(Int, Text), Text>()
  for at, rod in rods {
    invariant every each in rods[..at] {
      spellings.get((each.bay, each.lashing.lower_ascii())) == each.lashing
    }

    invariant every key, name in spellings {
      key.1 == name.lower_ascii()
        and any each in rods { each.bay == key.0 and each.lashing == name }
    }

    first = spellings.get_or_insert((rod.bay, rod.lashing.lower_ascii()), rod.lashing)
    if first != rod.lashing { fail :lashing_spelled_twice(rod.bay, first, rod.lashing) }
  }
}

fn check_named_lashings(positions: [Position], lashings: Map<(Int, Text), List<Rod>>)
    fails TableError {
  claim succeeds == every position in positions {
    every name in position.named_lashings() { lashings.has((position.bay, name)) }
  }

  for position in positions {
    for name in position.named_lashings() {
      if not lashings.has((position.bay, name)) {
        fail :lashing_without_rods(position.bay, position.row, name)
      }
    }
  }
}

fn find_stepped_bays(positions: Map<(Int, Int), Position>) -> Set<Int> {
  claim are_stepped(result, positions)

  var first_tiers = Map<Int, Int>(), stepped = Set<Int>()
  for _, position in positions {
    invariant every bay, tier in first_tiers {
      any _, other in positions { other.bay == bay and other.bottom_tier == tier }
    }

    invariant every bay in stepped {
      first_tiers.get(bay) is some(tier)
        and any _, other in positions { other.bay == bay and other.bottom_tier != tier }
    }

    invariant every key, done in positions {
      _rest.has(key) or stepped.has(done.bay) or first_tiers.get(done.bay) == done.bottom_tier
    }

    first_tier = first_tiers.get_or_insert(position.bay, position.bottom_tier)
    if first_tier != position.bottom_tier { stepped.add(position.bay) }
  }

  stepped
}

pub fn Tables.limits_for(self, bay: Int, tier: Int) -> Limits? {
  claim if result is some(row) { row.bay == bay and row.tier == tier }

  @limits.get((bay, tier))
}

internal fn Tables.position(self, bay: Int, row: Int) -> Position? {
  claim if result is some(position) { position.bay == bay and position.row == row }

  @positions.get((bay, row))
}

// Returns the rods of one of the bay's named lashings.
internal fn Tables.rods(self, bay: Int, lashing: Str) -> List<Rod>? {
  claim if result is some(rods) { is_lashing(rods, bay, lashing) }

  @lashings.get((bay, lashing))
}

// Returns true if the bay has this lashing, but it isn't one for this row. Anchors are measured
// from a stack's own base, so rows that start at different tiers can't be taken to share them.
internal fn Tables.bars(self, position: Position, lashing: Str) -> Bool {
  proved require identical(@position(position.bay, position.row), some(position))

  claim result == (@rods(position.bay, lashing) is not none and not @may_use(position, lashing))

  if not @lashings.has((position.bay, lashing)) { return false }
  named = position.named_lashings()
  if not named.is_empty() { return not named.has(lashing) }
  @stepped_bays.has(position.bay)
}

internal spec fn Tables.may_use(self, position: Position, lashing: Str) -> Bool {
  position.named_lashings().has(lashing)
    or (position.named_lashings().is_empty() and every _, other in @positions {
      if other.bay == position.bay { other.bottom_tier == position.bottom_tier }
    })
}

// Returns the bay's next tier above this one. Ships differ in how they number their tiers.
internal fn Tables.tier_above(self, bay: Int, tier: Int) -> Int? {
  claim if result is some(next) { next > tier and @limits_for(bay, next) is not none }
  claim every other: Int {
    if other > tier and @limits_for(bay, other) is not none {
      result is some(next) and next <= other
    }
  }

  @limits
    .filter_map((_, row) => if row.bay == bay and row.tier > tier { row.tier } else { none })
    .min()
}
