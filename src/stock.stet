// The spools that haven't been loaded yet. A spool is loaded at most once in a run.

pub data Spool { length: Int }

// Spools that are all alike. With no `count`, they never run out.
pub data Lot { spool: Spool, count: Count? = 1 }

pub type Count = Int where it >= 1

pub type Stock { pub readonly shelf: Deque<Lot> }

pub fn Stock.new(take lots: List<Lot>) -> Stock { Stock { shelf: Deque.of(lots) } }

// Whether a spool that's still unloaded has at least this much wire.
pub fn Stock.has_spool(self, length: Int) -> Bool { @shelf.any(lot => lot.spool.length >= length) }

// Takes the first listed spool that has at least this much wire off the shelf.
pub fn Stock.take_spool(edit self, length: Int) -> Spool? {
  for at, lot in @shelf {
    if lot.spool.length >= length { return @take_from(at) }
  }

  none
}

fn Stock.take_from(edit self, at: Int) -> Spool {
  Lot { spool, count } = @shelf[at]
  match count {
    some(1) => @shelf.remove(at)
    some(several) => @shelf[at].count = several - 1
    none => {}
  }

  spool
}
