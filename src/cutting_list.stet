// Reads the cutting list, and says where a piece's labels go.
import csv
import unicode
import ./units { Millimeters, counts, counts_per_mm }

const character_width = 2 * counts_per_mm

// The bare insulation that's left between a label and a stripped end, or another label.
const label_margin = 5 * counts_per_mm

// What `trim_cells` takes off the other cells.
const padding = ascii_set(" \t")

// One row of the list, with its lengths in counts. The lead is the end that's fed first.
pub data Row {
  label: Text,
  wire: Size = 0,
  length: Int,
  quantity: Size,
  lead_strip: Int,
  tail_strip: Int,
}

// Wires are numbered in the order of their first rows. A list with no wire column has one wire,
// with no name.
pub data CuttingList { rows: List<Row>, wire_names: List<Text>? = none }

pub fn CuttingList.wire_count(self) -> Size { @wire_names?.size else 1 }

pub data InvalidList { message: Text }

data Columns {
  label: Text,
  length_mm: Millimeters,
  quantity: u32,
  lead_strip_mm: Millimeters?,
  tail_strip_mm: Millimeters?,
}

Columns is csv.Csv

pub fn label_width(label: Str) -> Int { label.char_count() * character_width }

// The length of insulation between the stripped ends.
fn Row.insulated_length(self) -> Int { @length - @lead_strip - @tail_strip }

// Returns how far from the lead end each label begins. A piece has one beside each stripped end, or
// one in the middle if there's no room for two.
pub fn Row.label_offsets(self) -> (Int, Int?) {
  // On a piece with room for a label, each is 5 mm clear of the stripped ends and of the other.
  spec printed = 20 * @label.char_count()
  claim if @lead_strip + 50 + printed + 50 + @tail_strip <= @length {
    @lead_strip + 50 <= result.0
      and (result.1 else result.0) + printed + 50 <= @length - @tail_strip
      and if result.1 is some(second) { result.0 + printed + 50 <= second }
  }

  width = label_width(@label)
  if @insulated_length() < 2 * width + 3 * label_margin {
    return (@lead_strip + (@insulated_length() - width) / 2, none)
  }

  (@lead_strip + label_margin, @length - @tail_strip - label_margin - width)
}

// Says what's wrong with a label or a name, if anything is.
fn name_problem(what: Str, name: Str) -> Text? {
  if name.char_list().all(c => c.is_space() or unicode.is_default_ignorable(c)) {
    return "the {what} is blank"
  }

  if name.char_list().any(c => c.is_unsafe_to_print() or c is '\t' | '\n') {
    return "the {what} has a character that can't be printed"
  }

  none
}

fn Row.problem(self) -> Text? {
  if name_problem("label", @label) is some(problem) { return problem }

  shortest = @lead_strip + @tail_strip + label_width(@label) + 2 * label_margin
  if @length < shortest {
    return "the label and stripped ends need a length of at least {units.mm_text(shortest)} mm"
  }

  none
}

fn read_list(text: Str) -> CuttingList {
  var reader = csv.named_reader(text, ','), rows = List<Row>()
  reader.rename_columns(name => name.trim().lower_ascii())

  // A misspelled strip column would otherwise be ignored, and leave every end unstripped.
  for name in csv.column_names<Columns>() {
    if not reader.names.has(name) {
      fail InvalidList { message: "there's no column named {name}" }
    }
  }

  var wires = Map<Text, Size>()
  while reader.next() {
    if reader.row.all(cell => cell.is_blank()) { continue }
    columns = reader.decode<Columns>(csv.RecordOptions { trim_cells: true })
    var wire: Size = 0
    if reader.get("wire") is some(cell) {
      name = cell.trim_chars(padding)
      if name_problem("wire", name) is some(problem) {
        fail InvalidList { message: "line {reader.line}: {problem}" }
      }

      wire = wires.get_or_insert(name, wires.size)
    }

    row = Row {
      label: columns.label,
      wire,
      length: counts(columns.length_mm),
      quantity: columns.quantity,
      lead_strip: counts(columns.lead_strip_mm else 0),
      tail_strip: counts(columns.tail_strip_mm else 0),
    }

    if row.problem() is some(problem) {
      fail InvalidList { message: "line {reader.line}: {problem}" }
    }

    rows.push(row)
  }

  CuttingList { rows, wire_names: if reader.names.has("wire") { wires.keys() } else { none } }
}

pub fn parse(text: Str) -> CuttingList {
  read_list(text) catch e {
    fail match e {
      InvalidList(invalid) => invalid
      csv.ParseError(error) => InvalidList { message: "{error}" }
      csv.RecordError(error) => InvalidList { message: "{error}" }
    }
  }
}
