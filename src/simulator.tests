import sim
import tasks
import ./defects { Defect }

const geometry = Geometry { detector: 500, marker: 600, blades: 1000 }
const spool = Spool { wire: 0, length: 5000 }

fn machine(listed: [Defect] = []) -> Simulator {
  var simulator = Simulator.new(geometry, Defects.new(listed))
  simulator.load(spool)
  simulator
}

// Turns the rollers a count at a time, and waits for them to settle.
fn creep(counts: Int) -> Reading {
  for _ in 0..counts { _ = Line.feed(1) }
  loop {
    reading = Line.feed(0)
    if reading.is_still { return reading }
  }
}

fn feature(start: Int, end: Int, take mark: Mark) -> Feature {
  Feature { span: Span { start, end }, mark }
}

test "an offcut carries what the tools did to it" with Line = machine() {
  _ = creep(700)
  Line.stamp("AB")
  _ = creep(330)
  Line.close_blades(:strip)
  expect creep(170).wheel == 664
  Line.close_blades(:cut(:good))

  features: List<Feature> = [feature(60, 100, :label("AB")), feature(30, 30, :strip)]
  expect Line.last_offcut == Offcut { bin: :good, length: 200, features }
}

test "a label that's cut through shows on both offcuts" with Line = machine() {
  _ = creep(700)
  Line.stamp("AB")
  _ = creep(380)
  Line.close_blades(:cut(:scrap))
  expect Line.last_offcut?.features == [feature(60, 100, :label("AB"))]

  _ = creep(100)
  Line.close_blades(:cut(:good))
  expect Line.last_offcut?.features == [feature(-20, 20, :label("AB"))]
}

test "the detector sees each count of a splice as it passes" {
  with Line = machine([Defect { position: 30, kind: :splice }]) {
    seen = List.filled_by(1000, _ => Line.feed(1).saw_splice)
    expect seen.find(true) == 530 and seen.count(saw => saw) == 200
  }
}

test "each spool runs out at its length, and one that's taken off feeds no more"
    with Line = machine() {
  expect creep(4999).has_wire and not creep(50).has_wire and Line.at_wheel == 5000
  Line.pull_out(0)
  expect Line.last_offcut?.length == 5000
  Line.load(spool)
  expect creep(0).has_wire and not creep(6000).has_wire and Line.at_wheel == 10_000

  Line.pull_out(0)
  Line.load(spool)
  expect creep(100).has_wire
  Line.pull_out(0)
  expect not creep(100).has_wire and Line.at_wheel == 10_100 and Line.lead_end == 10_100
}

test "wire that's wound back goes in no bin, and takes no time" with Line = machine() {
  _ = creep(1300)
  cycles = Line.cycles
  Line.pull_out(1000)
  expect Line.last_offcut == Offcut { bin: :scrap, length: 300, features: [] }
  expect Line.cycles == cycles and Line.at_wheel == 1300 and Line.lead_end == 1300
}

type Abuse =
  | cut_while_feeding
  | cut_while_settling
  | stamp_while_feeding
  | jump_in_speed
  | pull_while_feeding
  | load_behind_old_wire
  | wind_too_much
  | wind_after_running_out

fn commit(abuse: Abuse) {
  with Line = machine() {
    _ = creep(2000)
    _ = Line.feed(1)
    match abuse {
      :cut_while_feeding => Line.close_blades(:cut(:good))
      :cut_while_settling => {
        _ = Line.feed(0)
        Line.close_blades(:cut(:good))
      }
      :stamp_while_feeding => Line.stamp("A")
      :jump_in_speed => _ = Line.feed(3)
      :pull_while_feeding => Line.pull_out(0)
      :load_behind_old_wire => {
        _ = creep(0)
        Line.load(spool)
      }
      :wind_too_much => {
        _ = creep(0)
        Line.pull_out(2002)
      }
      :wind_after_running_out => {
        _ = creep(3000)
        Line.pull_out(1)
      }
    }
  }
}

test "the simulator panics at what would damage a machine" {
  abuse = each(Abuse.all)
  sim.allow_panics(1)
  expect tasks.isolated(() => commit(abuse)) fails tasks.StopReport { .. }
}
