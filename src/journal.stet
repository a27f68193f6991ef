// Tells whoever is watching what the driver does, as it does it.
import ./job { Cause }
import ./stock { Spool }
import ./track { Piece }
import ./units { Span }

pub type Event =
  | labeled(Piece)
  | stripped(Piece)
  | accepted(Piece)
  | spoiled(Piece, Cause)
  | scrapped(Span)
  | wound(Span)
  | loaded(Spool, is_first: Bool)

pub port Journal {
  // `at_wheel` is the position that was under the wheel then.
  note(at_wheel: Int, event: Event) within forever -> noted
}
