// Reads a CSV file that a person keeps, such as the cutting list.
import csv
import system
import unicode

// What `trim_cells` takes off a cell.
const padding = ascii_set(" \t")

pub data Mistake { message: Text }

pub Mistake is Shown {
  fn text(self) -> LogLine { system.unquoted_line(@message) }
}

// A column's heading as it was typed, and its name, which is trimmed and in lower case.
pub data Column { heading: Text, name: Text }

// A file whose header has been read.
pub type Sheet { pub readonly columns: List<Column>, reader: csv.Reader }

pub fn mistake_at(reader: csv.Reader, problem: Str) -> Mistake {
  Mistake { message: "line {reader.line}: {problem}" }
}

// Trims a label or a name, and fails unless it can be printed and seen.
pub fn read_name(reader: csv.Reader, column: Str) -> Text {
  name = (reader.get(column) else panic("the column was found")).trim_chars(padding)
  if name.char_list().all(c => c.is_space() or unicode.is_default_ignorable(c)) {
    fail mistake_at(reader, "the {column} is blank")
  }

  if name.char_list().any(c => c.is_unsafe_to_print() or c is '\t' | '\n') {
    fail mistake_at(reader, "the {column} has a character that can't be printed")
  }

  name
}

fn refuse_hidden_row(reader: csv.Reader, cells: [Text]) {
  if may_hide_row(cells) {
    fail mistake_at(
      reader,
      "quotes here enclose a line break and enough commas to hide a whole row",
    )
  }
}

// Two stray quotes, such as ditto marks, make one cell of all that's between them, and so one row
// of several. The hidden row's line break and commas are then inside quotes.
fn may_hide_row(cells: [Text]) -> Bool {
  row_commas = cells.size - 1
  has_row_in_one_cell(cells, row_commas) or has_row_across_dittos(cells, row_commas)
}

fn has_row_in_one_cell(cells: [Text], row_commas: Int) -> Bool {
  cells.any(cell => has_line_break(cell) and cell.count(",") >= row_commas)
}

// More ditto marks on the same lines spread the hidden row's commas over several cells.
fn has_row_across_dittos(cells: [Text], row_commas: Int) -> Bool {
  cells.any(cell => has_line_break(cell) and is_between_dittos(cell))
    and cells.sum(cell => cell.count(",")) >= row_commas
}

fn has_line_break(cell: Str) -> Bool { cell.has('\n') or cell.has('\r') }

// Whether each of a cell's quotes was typed as a cell by itself.
fn is_between_dittos(cell: Str) -> Bool {
  inside = cell.trim_chars(padding).bytes
  [inside.first(), inside.last()].all(edge => edge is some(',' | '\n' | '\r'))
}

pub fn open(text: Str, required: [Text]) -> Sheet {
  {
    var reader = csv.named_reader(text, ',')
    refuse_hidden_row(reader, reader.names)
    columns = reader.names.map(heading => Column { heading, name: name_of(heading) })
    reader.rename_columns(name_of)

    // A misspelled strip column would otherwise be ignored, and leave every end unstripped.
    for name in required {
      if not reader.names.has(name) { fail Mistake { message: "there's no column named {name}" } }
    }

    Sheet { columns, reader }
  } catch csv.ParseError(error) {
    fail Mistake { message: "{error}" }
  }
}

fn name_of(heading: Str) -> Text { heading.trim().lower_ascii() }

pub fn Sheet.find_column(self, name: Str) -> Size? {
  @columns.find_where(column => column.name == name)
}

// Passes on each row that isn't blank.
pub fn Sheet.read_rows(edit self, handle: fn(csv.Reader) fails Mistake | csv.RecordError) {
  {
    while @reader.next() {
      refuse_hidden_row(@reader, @reader.row)
      if not @reader.row.all(cell => cell.is_blank()) { handle(@reader) }
    }
  } catch e {
    fail match e {
      Mistake(mistake) => mistake
      csv.ParseError(error) => Mistake { message: "{error}" }
      csv.RecordError(error) => Mistake { message: "{error}" }
    }
  }
}
