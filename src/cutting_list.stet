// Reads the cutting list, and says where a piece's labels go.
import csv
import ./sheet { Column, Mistake }
import ./units { Millimeters, counts, counts_per_mm }

const character_width = 2 * counts_per_mm

// The bare insulation that's left between a label and a stripped end, or another label.
const label_margin = 5 * counts_per_mm

// One row of the list, with its lengths in counts. The lead is the end that's fed first.
pub data Row {
  label: Text,
  wire: Size = 0,
  length: Int,
  quantity: Size,
  lead_strip: Int,
  tail_strip: Int,
}

// Wires are numbered in the order of their first rows. A list with no wire column has one wire,
// with no name.
pub data CuttingList { rows: List<Row>, wire_names: List<Text>? = none }

data Columns {
  label: Text,
  length_mm: Millimeters,
  quantity: u32,
  lead_strip_mm: Millimeters?,
  tail_strip_mm: Millimeters?,
}

Columns is csv.Csv

pub fn label_width(label: Str) -> Int { label.char_count() * character_width }

// The length of insulation between the stripped ends.
fn Row.insulated_length(self) -> Int { @length - @lead_strip - @tail_strip }

// Returns how far from the lead end each label begins. A piece has one beside each stripped end, or
// one in the middle if there's no room for two.
pub fn Row.label_offsets(self) -> (Int, Int?) {
  // On a piece with room for a label, each is 5 mm clear of the stripped ends and of the other.
  spec printed = 20 * @label.char_count()
  claim if @lead_strip + 50 + printed + 50 + @tail_strip <= @length {
    @lead_strip + 50 <= result.0
      and (result.1 else result.0) + printed + 50 <= @length - @tail_strip
      and if result.1 is some(second) { result.0 + printed + 50 <= second }
  }

  width = label_width(@label)
  if @insulated_length() < 2 * width + 3 * label_margin {
    return (@lead_strip + (@insulated_length() - width) / 2, none)
  }

  (@lead_strip + label_margin, @length - @tail_strip - label_margin - width)
}

fn Row.problem(self) -> Text? {
  shortest = @lead_strip + @tail_strip + label_width(@label) + 2 * label_margin
  if @length < shortest {
    return "the label and stripped ends need a length of at least {units.mm_text(shortest)} mm"
  }

  none
}

type WireColumn = present | misnamed(heading: Text) | absent

// A misnamed wire column mustn't be ignored as others are, or every row would be cut from one wire.
fn find_wire_column(columns: [Column]) -> WireColumn {
  mentions = columns.filter(column => column.name.contains("wire"))
  if mentions.any(column => column.name == "wire") { return :present }
  if mentions.first() is some(column) { :misnamed(column.heading) } else { :absent }
}

pub fn parse(text: Str) -> CuttingList {
  var file = sheet.open(text, csv.column_names<Columns>())
  wire_column = find_wire_column(file.columns)
  var rows = List<Row>(), wires = Map<Text, Size>()
  file.read_rows(reader => {
    columns = reader.decode<Columns>(csv.RecordOptions { trim_cells: true })
    var row = Row {
      label: sheet.read_name(reader, "label"),
      length: counts(columns.length_mm),
      quantity: columns.quantity,
      lead_strip: counts(columns.lead_strip_mm else 0),
      tail_strip: counts(columns.tail_strip_mm else 0),
    }

    if wire_column is :present {
      row.wire = wires.get_or_insert(sheet.read_name(reader, "wire"), wires.size)
    }

    if row.problem() is some(problem) { fail sheet.mistake_at(reader, problem) }
    rows.push(row)
  })

  match wire_column {
    :present => CuttingList { rows, wire_names: wires.keys() }
    :absent => CuttingList { rows }
    :misnamed(heading) => fail Mistake {
      message: "there's no column named wire, but one is headed \"{heading}\"",
    }
  }
}
