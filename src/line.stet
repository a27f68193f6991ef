// The machine, as the driver sees it. Wire passes the stations in this order, except that the
// detector may also come after the marker:
//
//     spool --> rollers and wheel --> splice detector --> marker --> blades --> bins
import ./stock { Spool }
import ./units { counts_per_mm }

// A speed is in counts per cycle, and a cycle is a millisecond, so this is 3 m/s. The rollers'
// stepper motor stalls if its speed changes by more than 1 from one cycle to the next.
pub const top_speed = 30

pub type Speed = Int where 0 <= it <= top_speed

// The line needs this much wire to brake from top speed for an action that has only just been
// planned at the wheel.
pub const min_distance = 50 * counts_per_mm
pub const max_distance = 10_000 * counts_per_mm

pub type Distance = Int where min_distance <= it <= max_distance

// Rollers that slip may scuff the insulation this far either side of them.
pub const scuff_reach = 2 * counts_per_mm

// The wire on either side of a flaw that's scrapped along with it.
pub const flaw_margin = 5 * counts_per_mm

// How far past the wheel each station is. The detector has to have seen the margin behind a piece
// by the time that the piece is cut.
pub data Geometry { detector: Distance, marker: Distance, blades: Distance }
  where detector + flaw_margin <= blades, marker < blades

pub data Reading {
  wheel: u16,        // the encoder's counter, which starts anywhere and wraps around
  is_still: Bool,    // the drive reports that the rollers have come to rest
  saw_splice: Bool,  // some of a splice passed the detector in this cycle
  has_wire: Bool,    // false with no spool, or once its tail has reached the wheel
}

pub type Bin = good | scrap

// A strip stroke cuts only the insulation. A cut drops the wire that's past the blades in a bin.
pub type Stroke = strip | cut(Bin)

// What can stop the line before its job is done.
pub type Fault = jammed | wheel_disagrees | never_settled

pub port Line {
  // Turns the rollers by `speed` counts in one cycle, and then reads the sensors. Nothing else
  // runs the feed.
  feed(speed: Speed) -> Reading

  // Prints a label on the wire that has just passed the marker, so that it ends at the marker.
  stamp(label: Str)

  // Closes the blades and opens them again.
  close_blades(stroke: Stroke)

  // Has the operator wind the last `wound` counts back onto their spool, pull any other wire out of
  // the machine, and take the spool off.
  pull_out(wound: Size)

  // Has the operator put a spool's end at the wheel of an empty machine.
  load(spool: Spool)
}
