// Finds the heights at which the stacks alongside keep the wind off each stack.
//
// That takes two ideas. Another row is a neighbour if it's close enough to windward, and it spans a
// stack's row if it runs that row's whole length.
import ./force { Side, rounding_m }
import ./motion { Motion }
import ./stack { Column, Stack }
import ./tables { Tables }
import ./tables/rows { Position }

// A stack that's further across the deck than this isn't a neighbour.
const reach_m = 3.0

// A range of heights above the keel. It's empty unless its top is above its bottom.
pub data Band { bottom_m: F64 = 0.0, top_m: F64 = 0.0 }

pub fn Band.is_empty(self) -> Bool { not (@bottom_m < @top_m) }

pub fn Band.overlap(self, other: Band) -> Band {
  claim every height_m: F64 {
    result.has(height_m) == (@has(height_m) and other.has(height_m))
  }

  Band { bottom_m: max(@bottom_m, other.bottom_m), top_m: min(@top_m, other.top_m) }
}

// The heights at which a stack is sheltered from a wind on each side.
pub data Shelter { port: Band = Band {}, starboard: Band = Band {} }

// What all of the call's plans for one position cover. A stack looks at each row of its bay once,
// however many plans there are.
data Row { position: Position, cover: Band }

// Returns each stack's shelter. With no wind there's nothing to be sheltered from.
pub fn shelters(tables: Tables, motion: Motion, stacks: [Stack]) -> List<Shelter> {
  claim result.size == stacks.size
  claim if motion.wind_m_per_s != 0.0 {
    every i, shelter in result { shelter.is_right(tables, stacks, stacks[i]) }
  }

  if motion.wind_m_per_s == 0.0 { return List.filled(stacks.size, Shelter {}) }

  bays = index_rows(tables, stacks)
  stacks.map(stack => {
    own = tables.position(stack.bay, stack.row) else return Shelter {}
    rows = bays.get(stack.bay) else return Shelter {}
    prove every side: Side {
      every height_m: F64 {
        all_cover(rows, own, side, height_m) == is_sheltered(tables, stacks, stack, side, height_m)
      }
    } by {
      rows_stand_for_stacks(bays, tables, stacks, stack, side, height_m)
    }

    Shelter { port: sheltered(own, :port, rows), starboard: sheltered(own, :starboard, rows) }
  })
}

// Returns the rows that the stacks stand in, by bay and then by row.
fn index_rows(tables: Tables, stacks: [Stack]) -> Map<Int, Map<Int, Row>> {
  claim is_index_of(result, tables, stacks)

  var bays = Map<Int, Map<Int, Row>>()
  for at, stack in stacks {
    invariant is_index_of(bays, tables, stacks[..at])

    position = tables.position(stack.bay, stack.row) else continue
    cover = cover_of(tables, stack)
    edit rows = bays.get_or_insert(stack.bay, Map())
    edit row = rows.get_or_insert(stack.row, Row { position, cover })
    row.cover = row.cover.overlap(cover)
  }

  bays
}

// A stack that's refused may not be stowed as it's planned, so it can't be relied on.
fn cover_of(tables: Tables, stack: Stack) -> Band {
  claim every height_m: F64 { result.has(height_m) == stands_at(tables, stack, height_m) }

  column = Column.of(tables, stack) catch _ { return Band {} }
  top = column.levels.last() else return Band {}
  Band { bottom_m: column.above_keel_m, top_m: column.top_above_keel_m(top) }
}

// Returns the heights that all of the neighbours on one side cover. With no neighbour, it's empty.
fn sheltered(own: Position, windward: Side, rows: Map<Int, Row>) -> Band {
  claim every height_m: F64 {
    result.has(height_m) == all_cover(rows, own, windward, height_m)
  }

  var shared: Band? = none
  for _, row in rows {
    invariant (shared is not none) == any key, done in rows {
      not _rest.has(key) and is_neighbour_spec(done.position, own, windward)
    }

    invariant if shared is some(band) {
      every height_m: F64 {
        band.has(height_m) == every key, done in rows {
          if not _rest.has(key) and is_neighbour_spec(done.position, own, windward) {
            spans_spec(done.position, own) and done.cover.has(height_m)
          }
        }
      }
    }

    if not is_neighbour(row.position, own, windward) { continue }
    if not spans(row.position, own) { return Band {} }
    shared = (shared else row.cover).overlap(row.cover)
  }

  shared else Band {}
}

// Rows at 1.4 m and 4.4 m are 3 m apart, but their difference is rounded to a little more.
fn is_neighbour(other: Position, own: Position, windward: Side) -> Bool {
  claim result == is_neighbour_spec(other, own, windward)

  0.0 < windward.sign * (other.starboard_m - own.starboard_m) <= reach_m + rounding_m
}

// Returns true if `other` runs the whole length of `own`. Ends that are level may be a little apart
// once they're rounded.
fn spans(other: Position, own: Position) -> Bool {
  claim result == spans_spec(other, own)

  other.length_m >= own.length_m
    and (other.forward_m - own.forward_m).abs()
      <= (other.length_m - own.length_m) / 2.0 + rounding_m
}

// The definitions below are for claims. They give the rule again, stack by stack, with their own
// figures. A name that ends in `_spec` is the spec of `is_neighbour` or `spans`, and one that also
// begins with `stack_` takes stacks in place of their positions.

pub spec fn Band.has(self, height_m: F64) -> Bool { @bottom_m <= height_m < @top_m }

pub spec fn Shelter.is_right(self, tables: Tables, stacks: [Stack], own: Stack) -> Bool {
  every height_m: F64 {
    @port.has(height_m) == is_sheltered(tables, stacks, own, :port, height_m)
      and @starboard.has(height_m) == is_sheltered(tables, stacks, own, :starboard, height_m)
  }
}

// There's a neighbour on this side, and every one covers this height above the keel.
pub spec fn is_sheltered(
  tables: Tables,
  stacks: [Stack],
  own: Stack,
  windward: Side,
  height_m: F64,
) -> Bool {
  (any other in stacks { stack_is_neighbour_spec(tables, other, own, windward) })
    and every other in stacks {
      if stack_is_neighbour_spec(tables, other, own, windward) {
        stack_spans_spec(tables, other, own) and stands_at(tables, other, height_m)
      }
    }
}

spec fn stack_is_neighbour_spec(tables: Tables, other: Stack, own: Stack, windward: Side) -> Bool {
  other.bay == own.bay
    and tables.position(other.bay, other.row) is some(there)
    and tables.position(own.bay, own.row) is some(here)
    and is_neighbour_spec(there, here, windward)
}

spec fn is_neighbour_spec(other: Position, own: Position, windward: Side) -> Bool {
  match windward {
    :port => -3.000_000_001 <= other.starboard_m - own.starboard_m < 0.0
    :starboard => 0.0 < other.starboard_m - own.starboard_m <= 3.000_000_001
  }
}

spec fn stack_spans_spec(tables: Tables, other: Stack, own: Stack) -> Bool {
  tables.position(other.bay, other.row) is some(there)
    and tables.position(own.bay, own.row) is some(here)
    and spans_spec(there, here)
}

// It's no shorter, and neither end of `own` sticks out beyond it by over a billionth of a metre.
pub spec fn spans_spec(other: Position, own: Position) -> Bool {
  spare_m = (other.length_m - own.length_m) / 2.0 + 1e-9
  other.length_m >= own.length_m and -spare_m <= other.forward_m - own.forward_m <= spare_m
}

// This goes by the ends themselves, and allows a second billionth of a metre for their rounding.
pub spec fn spans_by_ends_spec(other: Position, own: Position) -> Bool {
  opaque

  if is_within_a_kilometre(own) and is_within_a_kilometre(other) {
    own.forward_m + own.length_m / 2.0 <= other.forward_m + other.length_m / 2.0 + 2e-9
      and own.forward_m - own.length_m / 2.0 >= other.forward_m - other.length_m / 2.0 - 2e-9
  }
}

// Rounding only has a limit if the numbers do.
spec fn is_within_a_kilometre(position: Position) -> Bool {
  -1000.0 <= position.forward_m <= 1000.0 and 0.0 <= position.length_m <= 1000.0
}

pub proof fn span_covers_ends(other: Position, own: Position) {
  claim if spans_spec(other, own) { spans_by_ends_spec(other, own) }
}

// It isn't refused, and this height is between its base and the top of its top container.
spec fn stands_at(tables: Tables, stack: Stack, height_m: F64) -> Bool {
  opaque

  Column.of(tables, stack) returns column
    and column.levels.last() is some(top)
    and column.above_keel_m
      <= height_m
      < column.above_keel_m + (top.base_m + top.container.height_m)
}

spec fn is_index_of(bays: Map<Int, Map<Int, Row>>, tables: Tables, stacks: [Stack]) -> Bool {
  (every stack in stacks {
    if tables.position(stack.bay, stack.row) is not none {
      bays.get(stack.bay) is some(rows) and rows.has(stack.row)
    }
  })
    and every bay, rows in bays {
      every number, row in rows { row.merges(tables, stacks, bay, number) }
    }
}

spec fn Row.merges(self, tables: Tables, stacks: [Stack], bay: Int, row: Int) -> Bool {
  identical(tables.position(bay, row), some(@position))
    and (any stack in stacks { stack.bay == bay and stack.row == row })
    and every height_m: F64 {
      @cover.has(height_m) == every stack in stacks {
        if stack.bay == bay and stack.row == row { stands_at(tables, stack, height_m) }
      }
    }
}

spec fn all_cover(rows: Map<Int, Row>, own: Position, windward: Side, height_m: F64) -> Bool {
  (any _, row in rows { is_neighbour_spec(row.position, own, windward) }) and every _, row in rows {
    if is_neighbour_spec(row.position, own, windward) {
      spans_spec(row.position, own) and row.cover.has(height_m)
    }
  }
}

// Stacks only affect each other by what they cover, and no play that's in range changes that.
pub proof fn play_keeps_cover(tables: Tables, stack: Stack, play_mm: F64) {
  require 0.0 <= stack.play_mm <= 50.0, 0.0 <= play_mm <= 50.0

  claim identical(cover_of(tables, Stack { ..stack, play_mm }), cover_of(tables, stack))
}

proof fn rows_stand_for_stacks(
  bays: Map<Int, Map<Int, Row>>,
  tables: Tables,
  stacks: [Stack],
  own: Stack,
  windward: Side,
  height_m: F64,
) {
  require is_index_of(bays, tables, stacks)

  claim if tables.position(own.bay, own.row) is some(here) and bays.get(own.bay) is some(rows) {
    all_cover(rows, here, windward, height_m)
      == is_sheltered(tables, stacks, own, windward, height_m)
  }

  here = tables.position(own.bay, own.row) else return
  rows = bays.get(own.bay) else return
  prove every other in stacks {
    if stack_is_neighbour_spec(tables, other, own, windward) {
      rows.get(other.row) is some(row)
        and row.merges(tables, stacks, own.bay, other.row)
        and is_neighbour_spec(row.position, here, windward)
    }
  }

  prove every number, row in rows {
    if is_neighbour_spec(row.position, here, windward) {
      any other in stacks {
        other.row == number and stack_is_neighbour_spec(tables, other, own, windward)
      }
    }
  }
}
