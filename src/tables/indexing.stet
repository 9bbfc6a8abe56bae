// Files each table's rows under their keys. A row that's repeated, or a rod in a tier that has no
// limits, has no place there, and is refused.
import ./errors { TableError }
import ./rows { Limits, Position, Rod, has_row }

pub fn index_limits(rows: [Limits]) -> Map<(Int, Int), Limits> fails TableError {
  claim if fails { repeats_tier(rows) }
  claim if succeeds {
    (every row in rows { identical(result.get((row.bay, row.tier)), some(row)) })
      and every key, row in result { key == (row.bay, row.tier) and has_row(rows, row) }
  }

  var index = Map<(Int, Int), Limits>()
  for at, row in rows {
    invariant every each in rows[..at] { identical(index.get((each.bay, each.tier)), some(each)) }
    invariant every key, each in index {
      key == (each.bay, each.tier) and has_row(rows[..at], each)
    }

    if index.has((row.bay, row.tier)) { fail :repeated_limits(row.bay, row.tier) }
    index[(row.bay, row.tier)] = row
  }

  index
}

pub fn index_positions(rows: [Position]) -> Map<(Int, Int), Position> fails TableError {
  claim if fails { repeats_position(rows) }
  claim if succeeds {
    (every each in rows { identical(result.get((each.bay, each.row)), some(each)) })
      and every key, each in result { key == (each.bay, each.row) and has_row(rows, each) }
  }

  var index = Map<(Int, Int), Position>()
  for at, position in rows {
    invariant every each in rows[..at] { identical(index.get((each.bay, each.row)), some(each)) }
    invariant every key, each in index { key == (each.bay, each.row) and has_row(rows[..at], each) }

    key = (position.bay, position.row)
    if index.has(key) { fail :repeated_position(position.bay, position.row) }
    index[key] = position
  }

  index
}

pub fn index_rods(rods: [Rod], limits: Map<(Int, Int), Limits>) -> Map<(Int, Text), List<Rod>>
    fails TableError {
  claim if succeeds {
    every rod in rods {
      result.get((rod.bay, rod.lashing)) is some(found) and has_row(found, rod)
    }
  }

  claim if succeeds {
    every key, found in result {
      found.size > 0
        and is_lashing(found, key.0, key.1)
        and every rod in found { has_row(rods, rod) }
    }
  }

  claim if fails {
    repeats_rod(rods) or any rod in rods { not limits.has((rod.bay, rod.tier)) }
  }

  var index = Map<(Int, Text), List<Rod>>()
  for at, rod in rods {
    invariant every key, found in index { found.size > 0 and is_lashing(found, key.0, key.1) }
    invariant every _, found in index {
      every each in found { has_row(rods[..at], each) }
    }

    invariant every each in rods[..at] {
      index.get((each.bay, each.lashing)) is some(found) and has_row(found, each)
    }

    // No container could stand in that tier, so the rod would be left off without a word.
    if not limits.has((rod.bay, rod.tier)) { fail :rod_without_limits(rod.bay, rod.tier) }

    edit lashing = index.get_or_insert((rod.bay, rod.lashing), [])
    if lashing.any(other => other.name == rod.name) {
      fail :repeated_rod(rod.bay, rod.lashing, rod.name)
    }

    lashing.push(rod)
  }

  index
}

pub fn find_stepped_bays(positions: Map<(Int, Int), Position>) -> Set<Int> {
  claim are_stepped(result, positions)

  var first_tiers = Map<Int, Int>(), stepped = Set<Int>()
  for _, position in positions {
    invariant every bay, tier in first_tiers {
      any _, other in positions { other.bay == bay and other.bottom_tier == tier }
    }

    invariant every bay in stepped {
      first_tiers.get(bay) is some(tier)
        and any _, other in positions { other.bay == bay and other.bottom_tier != tier }
    }

    invariant every key, done in positions {
      _rest.has(key) or stepped.has(done.bay) or first_tiers.get(done.bay) == done.bottom_tier
    }

    first_tier = first_tiers.get_or_insert(position.bay, position.bottom_tier)
    if first_tier != position.bottom_tier { stepped.add(position.bay) }
  }

  stepped
}

// The definitions below are for claims.

pub spec fn repeats_tier(rows: [Limits]) -> Bool {
  any i, row in rows {
    any j in 0..i { rows[j].bay == row.bay and rows[j].tier == row.tier }
  }
}

pub spec fn repeats_position(rows: [Position]) -> Bool {
  any i, each in rows {
    any j in 0..i { rows[j].bay == each.bay and rows[j].row == each.row }
  }
}

pub spec fn repeats_rod(rods: [Rod]) -> Bool {
  any i, rod in rods {
    any j in 0..i {
      rods[j].bay == rod.bay and rods[j].lashing == rod.lashing and rods[j].name == rod.name
    }
  }
}

// A report tells its rods apart by name, so two with one name would share a check.
pub spec fn is_lashing(rods: [Rod], bay: Int, lashing: Str) -> Bool {
  every i, rod in rods {
    rod.bay == bay and rod.lashing == lashing and every j in 0..i { rods[j].name != rod.name }
  }
}

pub spec fn are_stepped(bays: Set<Int>, positions: Map<(Int, Int), Position>) -> Bool {
  every _, own in positions {
    bays.has(own.bay) == any _, other in positions {
      other.bay == own.bay and other.bottom_tier != own.bottom_tier
    }
  }
}
