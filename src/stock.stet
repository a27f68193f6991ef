// The spools that haven't been loaded yet. A spool is loaded at most once in a run.

// `wire` is a wire's number in the cutting list, and `entry` is the spool's place in any stock
// file.
pub data Spool { wire: Size, length: Int, entry: Size? = none }

// Spools that are all alike. With no `count`, they never run out.
pub data Lot { spool: Spool, count: Count? = 1 }

pub type Count = Int where it >= 1

// Each wire has a shelf, with its spools in the order that they were listed.
pub type Stock { pub readonly shelves: List<Deque<Lot>> }

pub fn Stock.new(wire_count: Size, lots: [Lot]) -> Stock {
  var shelves = List.filled_by(wire_count, _ => Deque<Lot>())
  for lot in lots { shelves[lot.spool.wire].push_back(lot) }
  Stock { shelves }
}

// A stock in which each wire has the same spools.
pub fn Stock.uniform(wire_count: Size, length: Int, count: Count?) -> Stock {
  Stock.new(wire_count, List.filled_by(wire_count, wire => Lot {
    spool: Spool { wire, length },
    count,
  }))
}

// Whether a spool of a wire that's still unloaded is at least this long.
pub fn Stock.has_spool(self, wire: Size, length: Int) -> Bool {
  @shelves[wire].any(lot => lot.spool.length >= length)
}

// Takes the first listed spool of a wire that's at least this long off its shelf.
pub fn Stock.take_spool(edit self, wire: Size, length: Int) -> Spool? {
  edit shelf = @shelves[wire]
  at = try first_place(shelf, length)
  Lot { spool, count } = shelf[at]
  match count {
    some(1) => shelf.remove(at)
    some(several) => shelf[at].count = several - 1
    none => {}
  }

  spool
}

fn first_place(shelf: Deque<Lot>, length: Int) -> Int? {
  for at, lot in shelf {
    if lot.spool.length >= length { return at }
  }

  none
}
