// Reads the file that lists the spools on the shelf, and rewrites it for the next job.
import csv
import ./accounts { Draw }
import ./sheet
import ./stock { Lot, Spool }
import ./units { Meters, meters_text }

type Length = Meters where 0 <= it <= 100_000

data Columns { spool: Text, wire: Text, length_m: Length }

Columns is csv.Csv

// One spool in the file, with its length in counts. `row_number` counts the header and blank rows.
pub data Entry { name: Text, wire_name: Text, length: Int, row_number: Size }

pub data StockFile { text: Text, length_column: Size, entries: List<Entry> }

pub fn parse(text: Str) -> StockFile {
  var file = sheet.open(text, csv.column_names<Columns>())
  var entries = List<Entry>(), names = Set<Text>()
  file.read_rows(reader => {
    columns = reader.decode<Columns>(csv.RecordOptions { trim_cells: true })
    name = sheet.read_name(reader, "spool")
    wire_name = sheet.read_name(reader, "wire")
    if names.has(name) {
      fail sheet.mistake_at(reader, "there's already a spool named {name}")
    }

    names.add(name)
    entries.push(Entry {
      name,
      wire_name,
      length: columns.length_m.units,
      row_number: reader.row_number,
    })
  })

  length_column = file.find_column("length_m") else panic("the column was found")
  StockFile { text, length_column, entries }
}

// The spools of the wires that a cutting list uses, in the file's order.
pub fn StockFile.lots(self, wire_names: [Text]) -> List<Lot> {
  var wires = Map<Text, Size>(), lots = List<Lot>()
  for wire, name in wire_names { wires[name] = wire }
  for index, entry in @entries {
    if wires.get(entry.wire_name) is some(wire) {
      lots.push(Lot { spool: Spool { wire, length: entry.length, entry: index } })
    }
  }

  lots
}

fn entry_of(spool: Spool) -> Size { spool.entry else panic("the spool is from this file") }

pub fn StockFile.name_of(self, spool: Spool) -> Str { @entries[entry_of(spool)].name }

// The file with each length less what was fed from that spool, and all else as it was written.
pub fn StockFile.text_after(self, draws: [Draw]) -> Text {
  var lengths = @entries.map(entry => entry.length), changes = List<csv.Change>()
  for draw in draws { lengths[entry_of(draw.spool)] -= draw.fed }
  for index, entry in @entries {
    changes.push(:set(entry.row_number, @length_column, meters_text(lengths[index])))
  }

  csv.with_changes(@text, csv.Writer.for_programs(','), changes) catch _ {
    panic("these rows were read from this text")
  }
}
