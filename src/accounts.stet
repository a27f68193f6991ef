// Splits the track's ledger by wire, and records how much was fed from which spools.
import ./stock { Spool }

pub data Ledger { fed: Int = 0, good: Int = 0, scrap: Int = 0, in_machine: Int = 0 }

// The wire that was fed from a spool, or from a run of spools that are all alike.
pub data Draw { spool: Spool, fed: Int }

pub type Accounts {
  pub readonly total: Ledger = Ledger {},
  pub readonly by_wire: List<Ledger>,
  pub readonly draws: List<Draw> = [],  // in the order that the spools were loaded
}
  // **What each wire's spools lost equals its good lengths plus scrap plus what's in the machine.**
  claim every wire, ledger in @by_wire {
    drawn(@draws, wire) == ledger.fed
      and ledger.fed == ledger.good + ledger.scrap + ledger.in_machine
  }

  // The wires' ledgers add up to the total.
  claim @total.fed == @total.good + @total.scrap + @total.in_machine
  claim @total.good == @by_wire.sum(ledger => ledger.good)
  claim @total.scrap == @by_wire.sum(ledger => ledger.scrap)
  claim @total.in_machine == @by_wire.sum(ledger => ledger.in_machine)

spec fn drawn(draws: [Draw], wire: Int) -> Int {
  draws.sum(draw => if draw.spool.wire == wire { draw.fed } else { 0 })
}

pub fn Accounts.new(wire_count: Size) -> Accounts {
  Accounts { by_wire: List.filled(wire_count, Ledger {}) }
}

// Brings the accounts up to a new total. All that has been fed since the last came from one spool.
pub fn Accounts.enter(edit self, spool: Spool, total: Ledger) {
  proved require total.fed == total.good + total.scrap + total.in_machine

  // That spool's wire gains what the total has, and no other wire's ledger changes.
  claim @total == total and @by_wire.size == old @by_wire.size and spool.wire < @by_wire.size
  claim every wire, ledger in @by_wire {
    was = (old @by_wire)[wire]
    if wire == spool.wire {
      ledger.good - was.good == total.good - old @total.good
        and ledger.scrap - was.scrap == total.scrap - old @total.scrap
        and ledger.in_machine - was.in_machine == total.in_machine - old @total.in_machine
    } else {
      ledger == was
    }
  }

  fed = total.fed - @total.fed
  edit ledger = @by_wire[spool.wire]
  ledger.fed += fed
  ledger.good += total.good - @total.good
  ledger.scrap += total.scrap - @total.scrap
  ledger.in_machine += total.in_machine - @total.in_machine
  @total = total

  if edit @draws.last() is some(draw) and draw.spool == spool {
    draw.fed += fed
  } else {
    @draws.push(Draw { spool, fed })
  }
}
