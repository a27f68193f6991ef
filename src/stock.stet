// The spools that haven't been loaded yet. A spool is loaded at most once in a run.

// `wire` is a wire's number in the cutting list, and `entry` is the spool's place in any stock
// file.
pub data Spool { wire: Size, length: Int, entry: Size? = none }

// Spools that are all alike. With no `count`, they never run out.
pub data Lot { spool: Spool, count: Count? = 1 }

pub type Count = Int where it >= 1

// Each wire has a shelf, with its spools in the order that they were listed.
pub type Stock { pub readonly shelves: List<Deque<Lot>> }
  claim every wire, shelf in @shelves {
    every lot in shelf { lot.spool.wire == wire }
  }

// Whether any spool that's still unloaded is of this wire, and at least this long.
pub spec fn Stock.could_supply(self, wire: Int, length: Int) -> Bool {
  any shelf in @shelves {
    any lot in shelf { lot.spool.wire == wire and lot.spool.length >= length }
  }
}

pub fn Stock.new(wire_count: Size, lots: [Lot]) -> Stock {
  // Each lot goes on its wire's shelf, in order.
  claim result.shelves.size == wire_count
  claim every wire, shelf in result.shelves {
    shelf.items() == lots.filter(lot => lot.spool.wire == wire)
  }

  var shelves = List.filled_by(wire_count, _ => Deque<Lot>())
  for done, lot in lots {
    invariant every wire, shelf in shelves {
      shelf.items() == lots[..done].filter(other => other.spool.wire == wire)
    }

    shelves[lot.spool.wire].push_back(lot)
  }

  Stock { shelves }
}

// A stock in which each wire has the same spools.
pub fn Stock.uniform(wire_count: Size, length: Int, count: Count?) -> Stock {
  Stock.new(wire_count, List.filled_by(wire_count, wire => Lot {
    spool: Spool { wire, length },
    count,
  }))
}

// Whether a spool of a wire that's still unloaded is at least this long.
pub fn Stock.has_spool(self, wire: Size, length: Int) -> Bool {
  claim result == @could_supply(wire, length)

  @shelves[wire].any(lot => lot.spool.length >= length)
}

// Takes the first listed spool of a wire that's at least this long off its shelf.
pub fn Stock.take_spool(edit self, wire: Size, length: Int) -> Spool? {
  claim (result is not none) == (old self).could_supply(wire, length)
  claim if result is some(spool) { spool.wire == wire and spool.length >= length }

  // No other spool leaves the stock.
  claim @shelves.size == old @shelves.size
  claim every other, shelf in @shelves {
    if other != wire or result is none { shelf == (old @shelves)[other] }
  }

  claim if result is some(spool) {
    before = (old @shelves)[wire].items()
    any at in 0..before.size {
      before[at].spool == spool
        and (every earlier in before[..at] { earlier.spool.length < length })
        and is_less_one(before, at, @shelves[wire].items())
    }
  }

  edit shelf = @shelves[wire]
  at = try first_place(shelf, length)
  Lot { spool, count } = shelf[at]
  match count {
    some(1) => shelf.remove(at)
    some(several) => shelf[at].count = several - 1
    none => {}
  }

  spool
}

// Whether `after` is `before` with one spool gone from the lot at `at`.
spec fn is_less_one(before: [Lot], at: Int, after: [Lot]) -> Bool {
  lot = before.get(at) else return false
  count = lot.count else return after == before
  if count == 1 { return after == before[..at] + before[at + 1..] }
  after.size == before.size and every i in 0..after.size {
    after[i].spool == before[i].spool
      and if i == at { after[i].count == count - 1 } else { after[i].count == before[i].count }
  }
}

fn first_place(shelf: Deque<Lot>, length: Int) -> Int? {
  for at, lot in shelf {
    if lot.spool.length >= length { return at }
  }

  none
}
