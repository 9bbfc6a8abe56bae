// Finds the heights at which the stacks alongside keep the wind off each stack.
import ./force { Side }
import ./motion { Motion }
import ./stack { Column, Stack }
import ./tables { Position, Tables }

// Rows at 1.4 m and 4.4 m are 3 m apart, but their difference is rounded to a little more.
const reach_m = 3.0 + 1e-9

// A range of heights above the keel. It's empty unless its top is above its bottom.
pub data Band { bottom_m: F64 = 0.0, top_m: F64 = 0.0 }

pub fn Band.is_empty(self) -> Bool { not (@bottom_m < @top_m) }

pub fn Band.overlap(self, other: Band) -> Band {
  Band { bottom_m: max(@bottom_m, other.bottom_m), top_m: min(@top_m, other.top_m) }
}

// The heights at which a stack is sheltered from a wind on each side.
pub data Shelter { port: Band = Band {}, starboard: Band = Band {} }

// What all of the call's plans for one position cover. A stack looks at each row of its bay once,
// however many plans there are.
data Row { position: Position, cover: Band }

// Returns each stack's shelter. With no wind there's nothing to be sheltered from.
pub fn shelters(tables: Tables, motion: Motion, stacks: [Stack]) -> List<Shelter> {
  if motion.wind_m_per_s == 0.0 { return List.filled(stacks.size, Shelter {}) }

  bays = index_rows(tables, stacks)
  stacks.map(stack => {
    own = tables.position(stack.bay, stack.row) else return Shelter {}
    rows = bays.get(stack.bay) else return Shelter {}
    Shelter { port: sheltered(own, :port, rows), starboard: sheltered(own, :starboard, rows) }
  })
}

// Returns the rows that the stacks stand in, by bay and then by row.
fn index_rows(tables: Tables, stacks: [Stack]) -> Map<Int, Map<Int, Row>> {
  var bays = Map<Int, Map<Int, Row>>()
  for stack in stacks {
    position = tables.position(stack.bay, stack.row) else continue
    cover = cover_of(tables, stack)
    edit rows = bays.get_or_insert(stack.bay, Map())
    edit row = rows.get_or_insert(stack.row, Row { position, cover })
    row.cover = row.cover.overlap(cover)
  }

  bays
}

// A stack that's refused may not be stowed as it's planned, so it can't be relied on.
fn cover_of(tables: Tables, stack: Stack) -> Band {
  column = Column.of(tables, stack) catch _ { return Band {} }
  top = column.levels.last() else return Band {}
  Band { bottom_m: column.above_keel_m, top_m: column.top_above_keel_m(top) }
}

// Returns the heights that all of the neighbours on one side cover. With no neighbour, it's empty.
fn sheltered(own: Position, windward: Side, rows: Map<Int, Row>) -> Band {
  var shared: Band? = none
  for _, row in rows {
    if not is_neighbour(row.position, own, windward) { continue }
    if row.position.length_m < own.length_m { return Band {} }
    shared = (shared else row.cover).overlap(row.cover)
  }

  shared else Band {}
}

fn is_neighbour(other: Position, own: Position, windward: Side) -> Bool {
  0.0 < windward.sign * (other.starboard_m - own.starboard_m) <= reach_m
}
