// Reads the file that lists the spools on the shelf.
import csv
import ./sheet
import ./stock { Lot, Spool }
import ./units { Meters }

type Length = Meters where 0 <= it <= 100_000

data Columns { spool: Text, wire: Text, length_m: Length }

Columns is csv.Csv

// One spool in the file, with its length in counts.
pub data Entry { name: Text, wire_name: Text, length: Int }

pub data StockFile { entries: List<Entry> }

pub fn parse(text: Str) -> StockFile {
  var entries = List<Entry>(), names = Set<Text>()
  _ = sheet.read_rows(text, csv.column_names<Columns>(), reader => {
    columns = reader.decode<Columns>(csv.RecordOptions { trim_cells: true })
    name = sheet.read_name(reader, "spool")
    wire_name = sheet.read_name(reader, "wire")
    if names.has(name) {
      fail sheet.mistake_at(reader, "there's already a spool named {name}")
    }

    names.add(name)
    entries.push(Entry { name, wire_name, length: columns.length_m.units })
  })

  StockFile { entries }
}

// The spools of the wires that a cutting list uses, in the file's order.
pub fn StockFile.lots(self, wire_names: [Text]) -> List<Lot> {
  var wires = Map<Text, Size>(), lots = List<Lot>()
  for wire, name in wire_names { wires[name] = wire }
  for index, entry in @entries {
    if wires.get(entry.wire_name) is some(wire) {
      lots.push(Lot { spool: Spool { wire, length: entry.length, entry: index } })
    }
  }

  lots
}

pub fn StockFile.name_of(self, spool: Spool) -> Str {
  @entries[spool.entry else panic("the spool is from this file")].name
}
