// Reads the ship's tables from three CSV files in one folder.
import csv
import grants
import ../tables { Tables }
import ./errors { TableError }
import ./rows { Limits, Position, Rod }

pub fn read_tables(folder: grants.Readable) -> Tables fails TableError {
  Tables.of(
    decode_rows<Limits>(read_sheet(folder, "limits.csv")),
    decode_positions(read_sheet(folder, "positions.csv")),
    decode_rows<Rod>(read_sheet(folder, "rods.csv")),
  )
}

// One table's text, and the name of its file for errors.
type Sheet { file: Text, text: Text }

fn read_sheet(folder: grants.Readable, file: Str) -> Sheet {
  text = folder.read_text(file) catch cause { fail TableError.unreadable(cause) }
  if first_row_with_line_break(text) is some(line) { fail TableError.line_break(file, line) }
  Sheet { file, text }
}

fn decode_rows<Row: csv.Csv + Owned>(sheet: Sheet, optional_columns: [Str] = []) -> List<Row> {
  claim terminates

  options = csv.RecordOptions { trim_cells: true, allow_missing: optional_columns }
  csv.decode<Row>(sheet.text, ',', options) catch failure {
    match failure {
      csv.ParseError(cause) => fail TableError.not_csv(sheet.file, cause)
      csv.RecordError(cause) => fail TableError.bad_cell(sheet.file, cause)
    }
  }
}

fn decode_positions(sheet: Sheet) -> List<Position> {
  claim terminates

  if misspelled_lashings(sheet.text) is some(heading) {
    fail TableError.misspelled_heading(sheet.file, heading)
  }

  decode_rows<Position>(sheet, optional_columns: ["lashings"])
}

// CSV lets a quoted cell run over several lines, so two ditto marks would swallow the row between
// them. Returns the line on which the first such row begins. Other faults are left to `csv.decode`.
fn first_row_with_line_break(text: Str) -> Int? {
  claim terminates

  var reader = csv.reader(text, ',')
  loop {
    // The quote that's meant to open a later cell may be what ends this one, with a fault.
    is_read = reader.next() catch fault {
      return if fault.line > reader.line { reader.line } else { none }
    }

    if not is_read { return none }
    if reader.row.any(cell => cell.has('\n') or cell.has('\r')) { return reader.line }
  }
}

// The `lashings` column may be left out, so a slip in its heading would lift every row's
// restriction without a word. A header that isn't CSV is left to `csv.decode`.
fn misspelled_lashings(text: Str) -> Text? {
  reader = csv.named_reader(text, ',') catch _ { return none }
  for name in reader.names {
    heading = name.trim()
    if heading != "lashings" and heading.lower_ascii() is "lashing" | "lashings" { return heading }
  }

  none
}
