// The ship's lashing tables, once their rows are indexed and checked, and how to look them up.
import ./tables/conflicts {
  differ_in_capitals, has_overlap, names_missing_lashing, share_deck, spells_lashing_twice,
}
import ./tables/errors { TableError }
import ./tables/indexing { are_stepped, is_lashing, repeats_position, repeats_rod, repeats_tier }
import ./tables/rows { Limits, Position, Rod, has_row }

pub type Tables {
  limits: Map<(Int, Int), Limits>,
  positions: Map<(Int, Int), Position>,
  lashings: Map<(Int, Text), List<Rod>>,
  stepped_bays: Set<Int>,  // The bays whose rows don't all start at the same tier.
}
  claim every key, row in @limits { key == (row.bay, row.tier) }
  claim every key, position in @positions { key == (position.bay, position.row) }
  claim every key, rods in @lashings { is_lashing(rods, key.0, key.1) }
  claim every key, _ in @lashings {
    every other, _ in @lashings { key.0 != other.0 or not differ_in_capitals(key.1, other.1) }
  }
  claim are_stepped(@stepped_bays, @positions)
  claim every key, own in @positions {
    every other_key, other in @positions { key == other_key or not share_deck(own, other) }
  }

// Indexes the rows. A repeated row is refused, since there's no telling which one is meant.
pub fn Tables.of(limits: [Limits], positions: [Position], rods: [Rod]) -> Tables fails TableError
    uses nothing {
  claim terminates
  claim never panics
  claim if succeeds {
    every row in limits { identical(result.limits_for(row.bay, row.tier), some(row)) }
  }

  claim if succeeds {
    every position in positions {
      identical(result.position(position.bay, position.row), some(position))
    }
  }

  claim if succeeds {
    every rod in rods {
      result.rods(rod.bay, rod.lashing) is some(found) and has_row(found, rod)
    }
  }

  // Sound tables are never refused.
  claim if fails {
    repeats_tier(limits)
      or repeats_position(positions)
      or has_overlap(positions)
      or repeats_rod(rods)
      or spells_lashing_twice(rods)
      or names_missing_lashing(positions, rods)
      or any rod in rods {
        not limits.any(row => row.bay == rod.bay and row.tier == rod.tier)
      }
  }

  claim if succeeds { not names_missing_lashing(positions, rods) }
  claim if succeeds { not has_overlap(positions) }
  claim if succeeds { not spells_lashing_twice(rods) }

  // No row is made up, or borrowed from a neighbour.
  claim if succeeds {
    every key: (Int, Int) {
      (if result.limits_for(key.0, key.1) is some(row) { has_row(limits, row) })
        and if result.position(key.0, key.1) is some(position) { has_row(positions, position) }
    }
  }

  claim if succeeds {
    every key: (Int, Text) {
      if result.rods(key.0, key.1) is some(found) {
        found.size > 0 and every rod in found { has_row(rods, rod) }
      }
    }
  }

  by_tier = indexing.index_limits(limits)
  by_row = indexing.index_positions(positions)
  conflicts.check_rows_apart(positions)
  lashings = indexing.index_rods(rods, by_tier)
  conflicts.check_spellings(rods)
  conflicts.check_named_lashings(positions, lashings)
  prove every key, found in lashings {
    any rod in rods { rod.bay == key.0 and rod.lashing == key.1 }
  } by {
    prove has_row(rods, found[0])
  }

  stepped_bays = indexing.find_stepped_bays(by_row)
  Tables { limits: by_tier, positions: by_row, lashings, stepped_bays }
}

pub fn Tables.limits_for(self, bay: Int, tier: Int) -> Limits? {
  claim if result is some(row) { row.bay == bay and row.tier == tier }

  @limits.get((bay, tier))
}

internal fn Tables.position(self, bay: Int, row: Int) -> Position? {
  claim if result is some(position) { position.bay == bay and position.row == row }

  @positions.get((bay, row))
}

// Returns the rods of one of the bay's named lashings.
internal fn Tables.rods(self, bay: Int, lashing: Str) -> List<Rod>? {
  claim if result is some(rods) { is_lashing(rods, bay, lashing) }

  @lashings.get((bay, lashing))
}

internal fn Tables.has_lashing(self, bay: Int, lashing: Str) -> Bool {
  claim result == (@rods(bay, lashing) is not none)

  @lashings.has((bay, lashing))
}

// Returns true if the row may use this lashing of its bay. Anchors are measured from a stack's own
// base, so rows that start at different tiers can't be taken to share them.
internal fn Tables.allows(self, position: Position, lashing: Str) -> Bool {
  proved require identical(@position(position.bay, position.row), some(position))

  claim result == @may_use(position, lashing)

  named = position.named_lashings()
  if named.is_empty() { not @stepped_bays.has(position.bay) } else { named.has(lashing) }
}

// Returns the bay's next tier above this one. Ships differ in how they number their tiers.
internal fn Tables.tier_above(self, bay: Int, tier: Int) -> Int? {
  claim if result is some(next) { next > tier and @limits_for(bay, next) is not none }
  claim every other: Int {
    if other > tier and @limits_for(bay, other) is not none {
      result is some(next) and next <= other
    }
  }

  @limits
    .filter_map((_, row) => if row.bay == bay and row.tier > tier { row.tier } else { none })
    .min()
}

// The definition below is for claims. It gives the rule again, so that a slip above is caught.

internal spec fn Tables.may_use(self, position: Position, lashing: Str) -> Bool {
  position.named_lashings().has(lashing)
    or (position.named_lashings().is_empty() and every _, other in @positions {
      if other.bay == position.bay { other.bottom_tier == position.bottom_tier }
    })
}
