// Compares the driver's choice of spools with a slow model, which is written from the rules for
// loading in NOTES.md and shares no code with the driver. The model knows only flawless wire, where
// pieces lie end to end.
import ./bench { compare_winding, run_checked, wire_count }
import ./cutting_list { Row }
import ./defects { Scatter }
import ./line { Geometry }
import ./orders { Few, SteppedOrder, Wire, rows_of, step }
import ./stock { Lot, Spool }

const geometry = Geometry { detector: 500, marker: 600, blades: 1000 }

// For each row, and for each spool in the order loaded, as its place in the stock and what it fed.
data Result {
  made: List<Int>,
  spoiled: List<Int>,
  lacks_wire: List<Bool>,
  draws: List<(Size?, Int)>,
}

fn holds(spool: Spool, row: Row) -> Bool {
  spool.wire == row.wire and spool.length >= 50 + row.length + geometry.blades
}

fn model(rows: [Row], spools: [Spool], winds_back: Bool) -> Result {
  // This has a row's number once for each piece that's still to be made.
  var owed = List<Int>(), shelf = copy spools
  for wire in 0..wire_count {
    for index, row in rows {
      if row.wire == wire { owed.grow_by(row.quantity, index) }
    }
  }

  zeros = List.filled(rows.size, 0)
  var result = Result {
    made: zeros,
    spoiled: zeros,
    lacks_wire: List.filled(rows.size, false),
    draws: [],
  }

  loop {
    for index, row in rows {
      if owed.has(index) and not shelf.any(spool => holds(spool, row)) {
        result.lacks_wire[index] = true
        owed.retain(other => other != index)
      }
    }

    next = owed.first() else return result
    spool =
      shelf.remove(shelf.find_where(spool => holds(spool, rows[next])) else panic("one holds it"))

    var end = if result.draws.is_empty() { 0 } else { 50 }
    for index in owed.filter(index => rows[index].wire == spool.wire) {
      start = end
      end += rows[index].length
      if end + geometry.blades <= spool.length {
        result.made[index] += 1
        owed.remove(0)
      } else if start <= spool.length {
        result.spoiled[index] += 1
      }
    }

    has_run_out = end + geometry.blades >= spool.length
    fed = if has_run_out { spool.length } else if winds_back { end } else { end + geometry.blades }
    result.draws.push((spool.entry, fed))
  }
}

// A spool's length comes in the same steps as a piece's, give or take a count.
type Steps = Size where it <= 12
type Nudge = Int where -1 <= it <= 1
data Shelved { wire: Wire, steps: Steps, is_trimmed: Bool, nudge: Nudge }

fn spools_of(stock: [Shelved]) -> List<Spool> {
  List.filled_by(stock.size, entry => {
    Shelved { wire, steps, is_trimmed, nudge } = stock[entry]
    trim = if is_trimmed { 50 } else { 0 }
    Spool { wire, length: trim + step * (1 + steps) + geometry.blades + nudge, entry }
  })
}

test "on flawless wire, spools are loaded and rows given up as the model says" (
  orders: [SteppedOrder; 5],
  stock: [Shelved; 9],
  more_stock: [Shelved],
) {
  (rows, spools) = (rows_of(orders), spools_of((copy stock[..]) + more_stock))
  lots = spools.map(spool => Lot { spool })
  winds_back = each(false, true)
  outcome = run_checked(rows, geometry, tries: 1, lots: lots, winds_back: winds_back).outcome
  expect model(rows, spools, winds_back) == Result {
    made: outcome.job.rows.map(progress => Int(progress.made)),
    spoiled: outcome.job.rows.map(progress => Int(progress.spoiled)),
    lacks_wire: outcome.job.rows.map(progress => progress.given_up == :no_spool),
    draws: outcome.accounts.draws.map(draw => (draw.spool.entry, draw.fed)),
  }
}

// The bench checks each piece's wire, each wire's ledger and each row that lacked wire.
test "on bad wire, each wire is finished before the next is loaded" (
  orders: [SteppedOrder; 5],
  stock: [Shelved; 12],
  retries: Few,
  seed: Int,
) {
  lots = spools_of(stock).map(spool => Lot { spool })
  scatter = Scatter { seed, splice_gap: 4000, slip_gap: 3000 }
  run = run_checked(rows_of(orders), geometry, tries: 1 + retries, lots: lots, scatter: scatter)
  expect run.outcome.fault is none and run.loads.map(load => load.spool.wire).is_sorted()
}

test "on bad wire, winding back changes no piece and no load" (
  orders: [SteppedOrder; 5],
  stock: [Shelved; 12],
  retries: Few,
  seed: Int,
) {
  lots = spools_of(stock).map(spool => Lot { spool })
  scatter = Scatter { seed, splice_gap: 4000, slip_gap: 3000 }
  compare_winding(rows_of(orders), geometry, [], 1 + retries, lots, scatter)
}
