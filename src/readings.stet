// What the sensors have told the driver, worked out again from its calls to the line. Only claims
// use this. It shares no code or constant with the driver, so that one slip can't change both.
import ./line { Line }

// The wire that the wheel measured in one cycle. Its counter wraps at 16 bits, and a cycle in which
// it outran the rollers or turned backward isn't counted.
spec fn counted(earlier: CallOf<Line.feed>, cycle: CallOf<Line.feed>) -> Int {
  before = earlier.result else return 0
  after = cycle.result else return 0
  counts = (65_536 + after.wheel - before.wheel) % 65_536
  if counts <= cycle.args.speed { counts } else { 0 }
}

// The wire that the wheel has measured since its first reading.
pub spec fn measured(cycles: [CallOf<Line.feed>]) -> Int {
  if cycles.size < 2 { return 0 }
  last = cycles.size - 1
  measured(cycles[..last]) + counted(cycles[last - 1], cycles[last])
}

// Whether the detector saw a splice in this cycle.
pub spec fn saw_splice(cycle: CallOf<Line.feed>) -> Bool { cycle.result?.saw_splice == true }
