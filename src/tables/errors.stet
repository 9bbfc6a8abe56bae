// Why a ship's tables were refused.
import csv
import io

pub type TableError =
  | unreadable(io.Error)
  | not_csv(file: Text, cause: csv.ParseError)
  | line_break(file: Text, line: Int)
  | bad_cell(file: Text, cause: csv.RecordError)
  | misspelled_heading(file: Text, heading: Text)
  | repeated_limits(bay: Int, tier: Int)
  | repeated_position(bay: Int, row: Int)
  | overlapping_rows(bay: Int, row: Int, other_row: Int)
  | repeated_rod(bay: Int, lashing: Text, name: Text)
  | lashing_spelled_twice(bay: Int, name: Text, other_name: Text)
  | rod_without_limits(bay: Int, tier: Int)
  | lashing_without_rods(bay: Int, row: Int, name: Text)

TableError is Shown {
  fn text(self) -> Text {
    match self {
      :unreadable(cause) => "{cause}"
      :not_csv(file, cause) => "{file}: {cause}"
      :line_break(file, line) => "{file}: a cell has a line break or a ditto mark in it, in the row that begins on line {line}"
      :bad_cell(file, cause) => "{file}: {cause}"
      :misspelled_heading(file, heading) =>
        "{file} has a column headed {heading}, which must be spelled lashings"
      :repeated_limits(bay, tier) => "limits.csv has bay {bay}, tier {tier} twice"
      :repeated_position(bay, row) => "positions.csv has bay {bay}, row {row} twice"
      :overlapping_rows(bay, row, other_row) =>
        "positions.csv has bay {bay}'s rows {row} and {other_row} overlapping"
      :repeated_rod(bay, lashing, name) => "rods.csv has {name} twice in bay {bay}'s {lashing}"
      :lashing_spelled_twice(bay, name, other_name) => "rods.csv has both {name} and {other_name} in bay {bay}, which differ only in their capitals"
      :rod_without_limits(bay, tier) => "rods.csv uses bay {bay}, tier {tier}, which has no limits"
      :lashing_without_rods(bay, row, name) => "positions.csv names the lashing {name} for bay {bay}, row {row}, but rods.csv doesn't have it in that bay"
    }
  }
}
