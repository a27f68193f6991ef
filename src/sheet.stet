// Reads a CSV file that a person keeps, such as the cutting list.
import csv
import unicode

// What `trim_cells` takes off a cell.
const padding = ascii_set(" \t")

pub data Mistake { message: Text }

// Each column's heading as it was typed, and its name, which is trimmed and in lower case.
pub data Header { headings: List<Text>, names: List<Text> }

pub fn mistake_at(reader: csv.Reader, problem: Str) -> Mistake {
  Mistake { message: "line {reader.line}: {problem}" }
}

// Trims a label or a name, and fails unless it can be printed and seen.
pub fn read_name(reader: csv.Reader, column: Str) -> Text {
  name = (reader.get(column) else panic("the column was found")).trim_chars(padding)
  if name.char_list().all(c => c.is_space() or unicode.is_default_ignorable(c)) {
    fail mistake_at(reader, "the {column} is blank")
  }

  if name.char_list().any(c => c.is_unsafe_to_print() or c is '\t' | '\n') {
    fail mistake_at(reader, "the {column} has a character that can't be printed")
  }

  name
}

fn refuse_hidden_row(reader: csv.Reader, cells: [Text]) {
  if may_hide_row(cells) {
    fail mistake_at(
      reader,
      "quotes here enclose a line break and enough commas to hide a whole row",
    )
  }
}

// Two stray quotes, such as ditto marks, make one cell of all that's between them, and so one row
// of several.
fn may_hide_row(cells: [Text]) -> Bool {
  row_commas = cells.size - 1
  if cells.any(cell => has_line_break(cell) and cell.count(",") >= row_commas) { return true }

  // More ditto marks on the same lines spread the hidden row's commas over several cells.
  cells.any(cell => has_line_break(cell) and is_between_dittos(cell))
    and cells.sum(cell => cell.count(",")) >= row_commas
}

fn has_line_break(cell: Str) -> Bool { cell.has('\n') or cell.has('\r') }

// Whether each of a cell's quotes was typed as a cell by itself.
fn is_between_dittos(cell: Str) -> Bool {
  inside = cell.trim_chars(padding).bytes
  [inside.first(), inside.last()].all(edge => edge is some(',' | '\n' | '\r'))
}

// Passes on each row that isn't blank.
pub fn read_rows(
  text: Str,
  required: [Text],
  handle: fn(csv.Reader) fails Mistake | csv.RecordError,
) -> Header {
  {
    var reader = csv.named_reader(text, ',')
    headings = reader.names
    refuse_hidden_row(reader, headings)
    reader.rename_columns(name => name.trim().lower_ascii())

    // A misspelled strip column would otherwise be ignored, and leave every end unstripped.
    for name in required {
      if not reader.names.has(name) { fail Mistake { message: "there's no column named {name}" } }
    }

    while reader.next() {
      refuse_hidden_row(reader, reader.row)
      if not reader.row.all(cell => cell.is_blank()) { handle(reader) }
    }

    Header { headings, names: reader.names }
  } catch e {
    fail match e {
      Mistake(mistake) => mistake
      csv.ParseError(error) => Mistake { message: "{error}" }
      csv.RecordError(error) => Mistake { message: "{error}" }
    }
  }
}
