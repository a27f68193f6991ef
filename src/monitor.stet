// Checks the rollers against the measuring wheel. The wheel says how much wire was fed, and the
// difference is slip.
import ./line { Fault, Reading, Speed }
import ./units { counts_per_mm }

// Rollers that slip by more than this in one go may have scuffed the insulation.
const max_harmless_slip = 2 * counts_per_mm

// Rollers that turn further than this while the wheel stands still aren't going to grip again.
const max_stall = 100 * counts_per_mm

const max_settling_cycles = 1000

pub data Measurement { counts: Size, is_scuffed: Bool = false, fault: Fault? = none }

pub type Monitor {
  pub readonly wheel: u16,
  slip: Size = 0,      // counts lost since the rollers last had a full grip
  stall: Size = 0,     // counts lost since the wheel last moved
  settling: Size = 0,  // cycles spent waiting for the rollers to come to rest
}

pub fn Monitor.new(wheel: u16) -> Monitor { Monitor { wheel } }

// Takes the reading from a cycle in which the rollers were turned by `speed` counts.
pub fn Monitor.measure(edit self, speed: Speed, reading: Reading) -> Measurement {
  // The wheel is believed, across the wrap of its counter, unless it outran the rollers.
  claim result.counts <= speed
  claim result.fault == :wheel_disagrees or reading.wheel == (old @wheel + result.counts) % 65_536
  claim @wheel == reading.wheel

  // It's disbelieved only then, and that cycle counts for nothing.
  claim (result.fault == :wheel_disagrees)
    == ((65_536 + reading.wheel - old @wheel) % 65_536 > speed)
  claim if result.fault == :wheel_disagrees { result.counts == 0 }

  counts = Int(reading.wheel -% @wheel)
  @wheel = reading.wheel

  // A wheel that turned backward looks like one that's far ahead.
  if counts > speed { return Measurement { counts: 0, fault: :wheel_disagrees } }

  @settling = if speed == 0 and not reading.is_still { @settling + 1 } else { 0 }
  if @settling > max_settling_cycles { return Measurement { counts, fault: :never_settled } }

  // Rollers with no wire between them aren't slipping.
  if not reading.has_wire {
    @slip = 0
    @stall = 0
    return Measurement { counts }
  }

  // A pause says nothing about grip, so a slip is added up across it.
  if speed == 0 { return Measurement { counts } }

  @slip = if counts == speed { 0 } else { @slip + speed - counts }
  @stall = if counts > 0 { 0 } else { @stall + speed }
  Measurement {
    counts,
    is_scuffed: @slip > max_harmless_slip,
    fault: if @stall > max_stall { :jammed } else { none },
  }
}
