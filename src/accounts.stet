// Splits the track's ledger by wire, and records how much was fed from which spools.
import ./stock { Spool }

pub data Ledger { fed: Int = 0, good: Int = 0, scrap: Int = 0, in_machine: Int = 0 }

// The wire that was fed from a spool, or from a run of spools that are all alike.
pub data Draw { spool: Spool, fed: Int }

pub type Accounts {
  pub readonly total: Ledger = Ledger {},
  pub readonly by_wire: List<Ledger>,
  pub readonly draws: List<Draw> = [],  // in the order that the spools were loaded
}

pub fn Accounts.new(wire_count: Size) -> Accounts {
  Accounts { by_wire: List.filled(wire_count, Ledger {}) }
}

// Brings the accounts up to a new total. All that has been fed since the last came from one spool.
pub fn Accounts.enter(edit self, spool: Spool, total: Ledger) {
  fed = total.fed - @total.fed
  edit ledger = @by_wire[spool.wire]
  ledger.fed += fed
  ledger.good += total.good - @total.good
  ledger.scrap += total.scrap - @total.scrap
  ledger.in_machine += total.in_machine - @total.in_machine
  @total = total

  if edit @draws.last() is some(draw) and draw.spool == spool {
    draw.fed += fed
  } else {
    @draws.push(Draw { spool, fed })
  }
}
