// One row of each of the ship's three tables. README.md has their columns.
import csv
import ../force { Corner }

pub type Finite = F64 where it.is_finite(), "must be a finite number"
pub type Positive = F64 where it > 0.0 and it.is_finite(), "must be above 0"
pub type Limit = F64 where it >= 0.0 and it.is_finite(), "must be 0 or more"

// A rod whose lashing is blank, or a ditto mark, would be left off the stacks that it was meant
// for, without a word.
pub type LashingName = Filled where not is_ditto(it), "can't be a ditto mark"
type Filled = Text where not it.is_blank(), "can't be blank"

fn is_ditto(name: Str) -> Bool { name.split('"').all(part => part.is_blank()) }

// A row of limits.csv, which applies to any container in this bay and tier.
pub data Limits {
  bay: Int,
  tier: Int,
  rod_kn: Limit,
  twistlock_kn: Limit,
  corner_post_kn: Limit,
  end_racking_kn: Limit,
  side_racking_kn: Limit,
  weight_kg: Limit,
}

// A row of positions.csv: the middle of a stack's base, and its length between corner castings.
// `lashings` may name those that fit the row, with semicolons between them, as in "deck; bridge".
pub data Position {
  bay: Int,
  row: Int,
  bottom_tier: Int,
  forward_m: Finite,
  starboard_m: Finite,
  above_keel_m: Finite,
  length_m: Positive,
  lashings: Text = "",
}

// Returns the names in `lashings`, without the spaces around them or any that's empty.
pub fn Position.named_lashings(self) -> List<Str> {
  @lashings.split(';').map(name => name.trim()).filter(name => not name.is_empty())
}

pub type Casting = top | bottom

// A row of rods.csv. The rod lies in the plane of one end of the stack, and runs from a corner
// casting to an anchor, which is measured from the middle of the stack's base. Its stiffness is
// E × A, since its length depends on the heights of the containers.
pub data Rod {
  bay: Int,
  lashing: LashingName,
  name: Text,
  tier: Int,
  casting: Casting,
  corner: Corner,
  anchor_starboard_m: Finite,
  anchor_up_m: Finite,
  stiffness_kn: Positive,
}

Limits is csv.Csv
Position is csv.Csv
Rod is csv.Csv

// The definition below is for claims.

pub spec fn has_row<Row: Exact>(rows: [Row], row: Row) -> Bool {
  any other in rows { identical(other, row) }
}
