// What the sensors have told the driver, worked out again from its calls to the line. Only claims
// use this. Its arithmetic and numbers are its own, so that one slip can't change the driver too.
import ./line { Line }
import ./monitor { Monitor }
import ./track { Track }

// The wire that the wheel measured in one cycle. Its counter wraps at 16 bits, and a cycle in which
// it outran the rollers or turned backward isn't counted.
spec fn counted(earlier: CallOf<Line.feed>, cycle: CallOf<Line.feed>) -> Int {
  before = earlier.result else return 0
  after = cycle.result else return 0
  counts = (65_536 + after.wheel - before.wheel) % 65_536
  if counts <= cycle.args.speed { counts } else { 0 }
}

// The wire that the wheel has measured since its first reading.
pub spec fn measured(cycles: [CallOf<Line.feed>]) -> Int {
  if cycles.size < 2 { return 0 }
  last = cycles.size - 1
  measured(cycles[..last]) + counted(cycles[last - 1], cycles[last])
}

// Whether the detector saw a splice in this cycle.
pub spec fn saw_splice(cycle: CallOf<Line.feed>) -> Bool { cycle.result?.saw_splice == true }

// Whether a track has as a flaw all that passed the detector as it saw a splice, and 5 mm more.
pub spec fn has_every_splice(track: Track, cycles: [CallOf<Line.feed>], detector: Int) -> Bool {
  every at in 1..cycles.size {
    if saw_splice(cycles[at]) {
      track.has_flaw(
        measured(cycles[..at]) - detector - 50,
        measured(cycles[..at + 1]) - detector + 50,
      )
    }
  }
}

// That's still so after one more cycle, if any splice that it saw has been added.
pub proof fn keeps_every_splice(
  earlier: Track,
  later: Track,
  cycles: [CallOf<Line.feed>],
  detector: Int,
) {
  require cycles.size >= 1, earlier.flaws.is_prefix_of(later.flaws)
  require has_every_splice(earlier, cycles[..cycles.size - 1], detector)
  require if saw_splice(cycles[cycles.size - 1]) {
    later.has_flaw(
      measured(cycles[..cycles.size - 1]) - detector - 50,
      measured(cycles) - detector + 50,
    )
  }

  claim has_every_splice(later, cycles, detector)
}

// Whether the monitor found a scuff in this cycle.
pub spec fn found_scuff(check: CallOf<Monitor.measure>) -> Bool { check.result?.is_scuffed == true }

// Whether a track has as a flaw all that passed the rollers as the monitor found a scuff, and 7 mm
// more. The monitor checks every cycle but the first.
pub spec fn has_every_scuff(
  track: Track,
  cycles: [CallOf<Line.feed>],
  checks: [CallOf<Monitor.measure>],
) -> Bool {
  checks.size == cycles.size - 1 and every at in 1..cycles.size {
    if found_scuff(checks[at - 1]) {
      track.has_flaw(measured(cycles[..at]) - 70, measured(cycles[..at + 1]) + 70)
    }
  }
}

// That's still so after one more cycle, if any scuff that was found in it has been added.
pub proof fn keeps_every_scuff(
  earlier: Track,
  later: Track,
  cycles: [CallOf<Line.feed>],
  checks: [CallOf<Monitor.measure>],
) {
  require cycles.size >= 1, checks.size >= 1, earlier.flaws.is_prefix_of(later.flaws)
  require has_every_scuff(earlier, cycles[..cycles.size - 1], checks[..checks.size - 1])
  require if found_scuff(checks[checks.size - 1]) {
    later.has_flaw(measured(cycles[..cycles.size - 1]) - 70, measured(cycles) + 70)
  }

  claim has_every_scuff(later, cycles, checks)
}
