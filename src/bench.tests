// Runs the driver on the simulator, and inspects the bins as a person at the line would. The
// inspection is written from the README's words, and calls none of the driver's code.
import ./accounts { Ledger }
import ./cutting_list { CuttingList, Row }
import ./defects { Defect, Defects, Scatter }
import ./driver { Outcome }
import ./job { Job, Tries }
import ./journal { Event, Journal }
import ./line { Geometry, Line, Reading, Speed, Stroke }
import ./report { Inputs }
import ./simulator { Mark, Offcut, Simulator }
import ./stock { Count, Lot, Spool, Stock }
import ./units { Span }

// A spool that was loaded, and the position of its first count.
pub data Load { spool: Spool, start: Int }

// A simulator whose bins keep what falls in them.
pub data Bench { machine: Simulator, offcuts: List<Offcut> = [], loads: List<Load> = [] }

pub Bench is Line {
  fn feed(edit self, speed: Speed) -> Reading { @machine.feed(speed) }

  fn stamp(edit self, label: Str) { @machine.stamp(label) }

  fn close_blades(edit self, stroke: Stroke) {
    @machine.close_blades(stroke)
    if stroke is :cut(_) {
      @offcuts.push(@machine.last_offcut else panic("a cut drops wire"))
    }
  }

  fn pull_out(edit self) {
    has_wire = @machine.lead_end < @machine.fed
    @machine.pull_out()
    if has_wire {
      @offcuts.push(@machine.last_offcut else panic("the old wire came out"))
    }
  }

  fn load(edit self, spool: Spool) {
    @machine.load(spool)
    @loads.push(Load { spool, start: @machine.fed })
  }
}

// Adds up the wire that the driver says it has put in each bin.
pub data Tally { good: Int = 0, scrap: Int = 0 }

pub Tally is Journal {
  fn note(edit self, _fed: Int, event: Event) -> Journal.note {
    if event is :accepted(piece) { @good += piece.span.length() }
    if event is :scrapped(span) { @scrap += span.length() }
    :noted
  }
}

// Where each label on a good piece begins and ends.
fn label_spans(row: Row) -> List<(Int, Int)> {
  width = 20 * row.label.size
  from = row.lead_strip + 50
  to = row.length - row.tail_strip - 50
  if from + width + 50 + width <= to { return [(from, from + width), (to - width, to)] }
  start = (from + to - width) / 2
  [(start, start + width)]
}

// Returns the row that a piece in the good bin was made for. Tests give each row its own label.
fn inspect(offcut: Offcut, rows: [Row]) -> Int {
  var texts = Set<Text>(), labels = List<(Int, Int)>(), strips = List<Int>()
  for feature in offcut.features {
    match feature.mark {
      :label(text) => {
        texts.add(text)
        labels.push((feature.span.start, feature.span.end))
      }
      :strip => strips.push(feature.span.start)
      :splice => panic("a splice is in the good bin")
      :scuff => panic("scuffed wire is in the good bin")
    }
  }

  expect texts.size == 1
  index = rows.find_where(row => texts.has(row.label)) else panic("the label isn't in the list")
  row = rows[index]
  expect offcut.length == row.length
  expect labels == label_spans(row)
  expect strips == [row.lead_strip, row.length - row.tail_strip].filter(at => 0 < at < row.length)
  index
}

// Joins the offcuts and the wire in the machine end to end again, and finds each mark of one kind.
fn Bench.spans_of(self, mark: Mark) -> List<Span> {
  var spans = List<Span>(), lead = 0
  for offcut in @offcuts {
    // A mark that was cut through is on both offcuts, and each has only its own part.
    for feature in offcut.features.filter(feature => feature.mark == mark) {
      start = lead + max(feature.span.start, 0)
      spans.push(Span { start, end: lead + min(feature.span.end, offcut.length) })
    }

    lead += offcut.length
  }

  spans + @machine.features.filter(feature => feature.mark == mark).map(feature => feature.span)
}

// The wire within 5 mm of a flaw counts as part of it, even if the flaw is on another offcut.
fn Bench.inspect_margins(self) {
  flaws = @spans_of(:splice) + @spans_of(:scuff)
  var lead = 0
  for offcut in @offcuts {
    tail = lead + offcut.length
    if offcut.bin is :good {
      for flaw in flaws { expect flaw.end + 50 <= lead or tail + 50 <= flaw.start }
    }

    lead = tail
  }
}

// The wire that a stretch was fed from. No stretch in a bin comes from two spools.
fn Bench.wire_of(self, span: Span) -> Size {
  load = @loads.last_where(load => load.start < span.end) else panic("wire came from no spool")
  expect load.start <= span.start
  load.spool.wire
}

// Measures each wire in the bins and in the machine, and what was fed between one load and the
// next.
fn Bench.ledgers(self) -> List<Ledger> {
  var ledgers = List.filled(wire_count, Ledger {}), lead = 0
  for offcut in @offcuts {
    edit ledger = ledgers[@wire_of(Span { start: lead, end: lead + offcut.length })]
    match offcut.bin {
      :good => ledger.good += offcut.length
      :scrap => ledger.scrap += offcut.length
    }

    lead += offcut.length
  }

  if lead < @machine.fed {
    ledgers[@wire_of(Span { start: lead, end: @machine.fed })].in_machine = @machine.fed - lead
  }

  for at, load in @loads {
    ledgers[load.spool.wire].fed += (@loads.get(at + 1)?.start else @machine.fed) - load.start
  }

  ledgers
}

// Each spool that was loaded has to be one from the stock, and no row that lacked wire may fit on
// one that's left.
fn Bench.inspect_stock(self, lots: [Lot], outcome: Outcome, geometry: Geometry) {
  var left = copy lots
  for load in @loads {
    at = left.find_where(lot => lot.spool == load.spool) else panic("that spool isn't in stock")
    if left[at].count is some(count) {
      if count == 1 { left.remove(at) } else { left[at].count = count - 1 }
    }
  }

  // A spool makes way for another of its wire only once it has run out.
  for at, load in @loads {
    if @loads.get(at + 1) is some(next) and next.spool.wire == load.spool.wire {
      expect next.start - load.start == load.spool.length
    }
  }

  for progress in outcome.job.rows.filter(progress => progress.given_up == :no_spool) {
    needed = 50 + progress.row.length + geometry.blades
    expect not left.any(lot => lot.spool.wire == progress.row.wire and lot.spool.length >= needed)
  }
}

// The report has to give each row's count in the good bin, and a reason if that's short.
fn inspect_report(outcome: Outcome, rows: [Row], made: [Int]) {
  lines = report.text(outcome, Inputs { list: CuttingList { rows } }, 0s, 1)
    .lines()
    .map(line => line.words().list().join(" "))
  is_stopped = lines.any(line => line.starts_with("Stopped early: "))
  expect is_stopped == (outcome.fault is not none)

  for index, row in rows {
    expect lines[index + 1].starts_with("{row.label} ")
    expect lines[index + 1].contains(" {row.quantity} {made[index]} ")

    missing = row.quantity - made[index]
    reasons = ["Gave up on {row.label} ", "No spool left for {row.label}:"]
    match lines.first_where(line => reasons.any(reason => line.starts_with(reason))) {
      some(line) => expect missing > 0 and line.ends_with(": {missing} missing")
      none => expect missing == 0 or is_stopped
    }
  }
}

// Spools that are all alike.
pub fn spools(length: Int = 1_000_000_000, count: Count? = none, wire: Size = 0) -> List<Lot> {
  [Lot { spool: Spool { wire, length }, count }]
}

pub const wire_count = 3

pub data Run { outcome: Outcome, offcuts: List<Offcut>, loads: List<Load>, made: List<Int> }

// Runs a job, and checks every rule that has to hold whatever goes wrong.
pub fn run_checked(
  rows: [Row],
  geometry: Geometry,
  defects: [Defect] = [],
  tries: Tries = 10,
  lots: List<Lot> = spools(),
  scatter: Scatter = Scatter {},
) -> Run {
  var bench = Bench { machine: Simulator.new(geometry, Defects.new(defects, scatter)) }
  var tally = Tally {}
  outcome = with Line = edit bench, Journal = edit tally {
    driver.run(Job.new(rows, wire_count, tries), Stock.new(wire_count, lots), geometry)
  }

  bench.inspect_margins()
  bench.inspect_stock(lots, outcome, geometry)

  var made = List.filled(rows.size, 0), good = 0, scrap = 0
  for offcut in bench.offcuts {
    wire = bench.wire_of(Span { start: good + scrap, end: good + scrap + offcut.length })
    match offcut.bin {
      :good => {
        index = inspect(offcut, rows)
        expect rows[index].wire == wire
        made[index] += 1
        good += offcut.length
      }
      :scrap => scrap += offcut.length
    }
  }

  for index, row in rows {
    expect outcome.job.rows[index].made == made[index]
    expect made[index] <= row.quantity
    if outcome.fault is none {
      expect (made[index] < row.quantity) == outcome.job.rows[index].is_given_up()
    }
  }

  inspect_report(outcome, rows, made)

  track = outcome.track
  machine = bench.machine
  expect (track.fed, track.good, track.scrap) == (machine.fed, good, scrap)
  expect outcome.accounts.by_wire == bench.ledgers()
  for wire, ledger in outcome.accounts.by_wire {
    draws = outcome.accounts.draws.filter(draw => draw.spool.wire == wire)
    expect draws.sum(draw => draw.fed) == ledger.fed
  }

  expect tally == Tally { good, scrap }
  expect track.in_machine == machine.fed - machine.lead_end
  Run { outcome, offcuts: bench.offcuts, loads: bench.loads, made }
}
