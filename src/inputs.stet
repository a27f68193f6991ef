// Reads the cutting list and any stock, and checks once that they go together.
import cli
import io
import ./cutting_list { CuttingList, Row }
import ./sheet { Mistake }
import ./stock_file { StockFile }

pub data Inputs { rows: List<Row>, wires: Wires }

// A stock's spools are matched to the wires by name, so only named wires can have one.
pub type Wires = unnamed | named(names: List<Text>) | stocked(names: List<Text>, StockFile)

// A list with no wire column has one wire.
pub fn Wires.count(self) -> Size {
  match self {
    :unnamed => 1
    :named(names) | :stocked(names, _) => names.size
  }
}

// With no path, the list is read from standard input.
pub fn read(list_path: Path?, stock: cli.File?) -> Inputs {
  CuttingList { rows, wire_names } = read_list(list_path)
  wires: Wires = match (wire_names, stock) {
    (none, none) => :unnamed
    (some(names), none) => :named(names)
    (some(names), some(file)) => :stocked(names, read_stock(file))
    (none, some(_)) => fail Mistake { message: "--stock needs a list with a column named wire" }
  }

  Inputs { rows, wires }
}

fn read_list(path: Path?) -> CuttingList {
  bytes = io.reader_or_stdin(path).read_all()
  text = bytes.utf8() else fail Mistake { message: "the list isn't UTF-8" }
  cutting_list.parse(text)
}

fn read_stock(file: cli.File) -> StockFile {
  bytes = io.read(file.path()) catch e { fail Mistake { message: "the stock {e}" } }
  {
    text = bytes.utf8() else fail Mistake { message: "it isn't UTF-8" }
    stock_file.parse(text)
  } catch e {
    fail Mistake { message: "the stock \"{file.text()}\": {e.message}" }
  }
}
