// Checks the tables' rows against each other, for slips that no one row shows.
import ../force { rounding_m, width_m }
import ./errors { TableError }
import ./rows { Position, Rod, has_row }

// Two stacks can't stand in one place, so a figure is wrong, and may give a stack false shelter.
pub fn check_rows_apart(positions: [Position]) fails TableError {
  claim fails == has_overlap(positions)

  var bays = Map<Int, List<Position>>()
  for at, position in positions {
    invariant not has_overlap(positions[..at])
    invariant every _, found in bays {
      every each in found { has_row(positions[..at], each) }
    }

    invariant every each in positions[..at] {
      bays.get(each.bay) is some(found) and has_row(found, each)
    }

    edit earlier = bays.get_or_insert(position.bay, [])
    if earlier.first_where(other => overlap(other, position)) is some(other) {
      fail :overlapping_rows(position.bay, other.row, position.row)
    }

    earlier.push(position)
  }
}

// Rows that just touch may be a little closer once they're rounded.
fn overlap(a: Position, b: Position) -> Bool {
  claim result == share_deck(a, b) and result == share_deck(b, a)

  a.bay == b.bay
    and distance(a.starboard_m, b.starboard_m) < width_m - rounding_m
    and distance(a.forward_m, b.forward_m) < a.length_m / 2.0 + b.length_m / 2.0 - rounding_m
}

// Unlike with `abs`, the prover can see that the order doesn't matter.
fn distance(a: F64, b: F64) -> F64 { max(a - b, b - a) }

// A rod whose lashing is typed `Deck` would be left off the stacks that use `deck`.
pub fn check_spellings(rods: [Rod]) fails TableError {
  claim fails == spells_lashing_twice(rods)

  var spellings = Map<(Int, Text), Text>()
  for at, rod in rods {
    invariant every each in rods[..at] {
      spellings.get((each.bay, each.lashing.lower_ascii())) == each.lashing
    }

    invariant every key, name in spellings {
      key.1 == name.lower_ascii()
        and any each in rods { each.bay == key.0 and each.lashing == name }
    }

    first = spellings.get_or_insert((rod.bay, rod.lashing.lower_ascii()), rod.lashing)
    if first != rod.lashing { fail :lashing_spelled_twice(rod.bay, first, rod.lashing) }
  }
}

pub fn check_named_lashings(positions: [Position], lashings: Map<(Int, Text), List<Rod>>)
    fails TableError {
  claim succeeds == every position in positions {
    every name in position.named_lashings() { lashings.has((position.bay, name)) }
  }

  for position in positions {
    for name in position.named_lashings() {
      if not lashings.has((position.bay, name)) {
        fail :lashing_without_rods(position.bay, position.row, name)
      }
    }
  }
}

// The definitions below are for claims. They give each rule again, so that a slip above is caught.

// They're in one bay, closer than a container's width, and share some of their length. Rows that
// just touch may be rounded into each other, so a billionth of a metre is allowed each way.
pub spec fn share_deck(a: Position, b: Position) -> Bool {
  reach_m = a.length_m / 2.0 + b.length_m / 2.0 - 1e-9
  a.bay == b.bay
    and a.starboard_m - b.starboard_m < 2.258_999_999
    and b.starboard_m - a.starboard_m < 2.258_999_999
    and a.forward_m - b.forward_m < reach_m
    and b.forward_m - a.forward_m < reach_m
}

pub spec fn differ_in_capitals(a: Str, b: Str) -> Bool {
  a != b and a.lower_ascii() == b.lower_ascii()
}

pub spec fn has_overlap(rows: [Position]) -> Bool {
  any i, each in rows {
    any j in 0..i { share_deck(rows[j], each) or share_deck(each, rows[j]) }
  }
}

pub spec fn spells_lashing_twice(rods: [Rod]) -> Bool {
  any rod in rods {
    any other in rods {
      other.bay == rod.bay and differ_in_capitals(other.lashing, rod.lashing)
    }
  }
}

pub spec fn names_missing_lashing(positions: [Position], rods: [Rod]) -> Bool {
  any position in positions {
    any name in position.named_lashings() {
      not any rod in rods { rod.bay == position.bay and rod.lashing == name }
    }
  }
}
