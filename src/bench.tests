// Runs the driver on the simulator, and inspects the bins as a person at the line would. The
// inspection is written from the README's words, and calls none of the driver's code.
import ./accounts { Ledger }
import ./cutting_list { Row }
import ./defects { Defect, Defects, Scatter }
import ./driver { Outcome }
import ./job { Job, Tries }
import ./journal { Event, Journal }
import ./line { Bin, Geometry, Line, Reading, Speed, Stroke }
import ./report
import ./simulator { Feature, Mark, Offcut, Simulator }
import ./stock { Count, Lot, Spool, Stock }
import ./units { Span }

// A spool that was loaded, the position of its first count, and all of its wire that the wheel
// showed might be scuffed.
pub data Load { spool: Spool, start: Int, scuffs: List<Span> = [] }

// A simulator whose bins keep what falls in them. It also keeps each stretch that's wound back, and
// the marks on those.
pub data Bench {
  machine: Simulator,
  offcuts: List<Offcut> = [],
  loads: List<Load> = [],
  windings: List<Span> = [],
  wound_features: List<Feature> = [],
  slip: Int = 0,  // how far the rollers have slipped in one go
}

pub Bench is Line {
  fn feed(edit self, speed: Speed) -> Reading {
    start = @machine.at_wheel
    reading = @machine.feed(speed)
    lost = speed - (@machine.at_wheel - start)
    if not reading.has_wire or (speed > 0 and lost == 0) { @slip = 0 } else { @slip += lost }
    if lost > 0 and @slip > 20 {
      @loads[@loads.size - 1].scuffs.push(Span { start: start - 20, end: @machine.at_wheel + 20 })
    }

    reading
  }

  fn stamp(edit self, label: Str) { @machine.stamp(label) }

  fn close_blades(edit self, stroke: Stroke) {
    @machine.close_blades(stroke)
    if stroke is :cut(_) {
      @offcuts.push(@machine.last_offcut else panic("a cut drops wire"))
    }
  }

  fn pull_out(edit self, wound: Size) {
    stretch = Span { start: @machine.at_wheel - wound, end: @machine.at_wheel }
    if wound > 0 {
      @windings.push(stretch)

      // The part of a mark that hasn't reached the wheel leaves with its spool.
      for feature in @machine.features.filter(feature => feature.span.end > stretch.start) {
        span = Span { ..feature.span, end: min(feature.span.end, stretch.end) }
        @wound_features.push(Feature { ..feature, span })
      }
    }

    has_wire = @machine.lead_end < stretch.start
    @machine.pull_out(wound)
    if has_wire {
      @offcuts.push(@machine.last_offcut else panic("the old wire came out"))
    }
  }

  fn load(edit self, spool: Spool) {
    @machine.load(spool)
    @loads.push(Load { spool, start: @machine.at_wheel })
  }
}

// Adds up the wire that the driver says it has put in each bin, and lists what it has wound
// back.
pub data Tally { good: Int = 0, scrap: Int = 0, windings: List<Span> = [] }

pub Tally is Journal {
  fn note(edit self, _at_wheel: Int, event: Event) -> Journal.note {
    if event is :accepted(piece) { @good += piece.span.length() }
    if event is :scrapped(span) { @scrap += span.length() }
    if event is :wound(span) { @windings.push(span) }
    :noted
  }
}

// Where each label on a good piece begins and ends.
fn label_spans(row: Row) -> List<(Int, Int)> {
  width = 20 * row.label.size
  from = row.lead_strip + 50
  to = row.length - row.tail_strip - 50
  if from + width + 50 + width <= to { return [(from, from + width), (to - width, to)] }
  start = (from + to - width) / 2
  [(start, start + width)]
}

// Returns the row that a piece in the good bin was made for. Tests give each row its own label.
fn inspect_piece(offcut: Offcut, rows: [Row]) -> Int {
  var texts = Set<Text>(), labels = List<(Int, Int)>(), strips = List<Int>()
  for feature in offcut.features {
    match feature.mark {
      :label(text) => {
        texts.add(text)
        labels.push((feature.span.start, feature.span.end))
      }
      :strip => strips.push(feature.span.start)
      :splice => panic("a splice is in the good bin")
      :scuff => panic("scuffed wire is in the good bin")
    }
  }

  expect texts.size == 1
  index = rows.find_where(row => texts.has(row.label)) else panic("the label isn't in the list")
  row = rows[index]
  expect offcut.length == row.length
  expect labels == label_spans(row)
  expect strips == [row.lead_strip, row.length - row.tail_strip].filter(at => 0 < at < row.length)
  index
}

// Joins the offcuts end to end again, with gaps for what was wound back, and gives each one's
// place.
fn Bench.placed_offcuts(self) -> List<(Span, Offcut)> {
  var placed = List<(Span, Offcut)>(), lead = 0
  for offcut in @offcuts {
    for winding in @windings {
      if winding.start == lead { lead = winding.end }
    }

    placed.push((Span { start: lead, end: lead + offcut.length }, offcut))
    lead += offcut.length
  }

  placed
}

// Finds each mark of one kind, on the offcuts, in the machine or back on a spool.
fn Bench.spans_of(self, is_wanted: fn(Mark) -> Bool) -> List<Span> {
  var spans = List<Span>()
  for (place, offcut) in @placed_offcuts() {
    // A mark that was cut through is on both offcuts, and each has only its own part.
    for feature in offcut.features.filter(feature => is_wanted(feature.mark)) {
      start = place.start + max(feature.span.start, 0)
      spans.push(Span { start, end: place.start + min(feature.span.end, offcut.length) })
    }
  }

  uncut = @machine.features + @wound_features
  spans + uncut.filter(feature => is_wanted(feature.mark)).map(feature => feature.span)
}

// The wire within 5 mm of a flaw counts as part of it, even if the flaw is on another offcut.
fn Bench.inspect_margins(self) {
  flaws = @spans_of(mark => mark is :splice | :scuff)
  for (place, offcut) in @placed_offcuts() {
    if offcut.bin is :good {
      for flaw in flaws {
        expect flaw.end + 50 <= place.start or place.end + 50 <= flaw.start
      }
    }
  }
}

// Each spool gets back its wire between the wheel and the blades, unless it ran out, a fault
// stopped the line, or the next job's piece could carry a label, a scuff or the end of a splice
// from this one.
fn Bench.inspect_windings(self, outcome: Outcome, geometry: Geometry, winds_back: Bool) {
  if not winds_back {
    expect @windings == []
    return
  }

  labels = @spans_of(mark => mark is :label(_))
  splices = @spans_of(mark => mark is :splice)
  var expected = List<Span>()
  for at, load in @loads {
    end = @loads.get(at + 1)?.start else @machine.at_wheel
    start = max(load.start, end - geometry.blades)
    has_run_out = end - load.start == load.spool.length
    is_stopped = at == @loads.size - 1 and outcome.fault is not none
    is_labeled = labels.any(label => label.start < end and start < label.end)
    is_scuffed = load.scuffs.any(scuff => scuff.start - 50 < end and start < scuff.end + 50)
    if start == end or has_run_out or is_stopped or is_labeled or is_scuffed { continue }

    on_spool = splices.filter(splice => load.start <= splice.start < end)
    if on_spool.any(splice => splice.start < start < splice.end + 50) { continue }

    // The detector's answer is for a whole cycle, so a splice may seem longer by all that's fed in
    // one.
    stretch = Span { start, end }
    is_in_doubt = on_spool.any(splice => {
      splice.start - line.top_speed < start < splice.end + 50 + line.top_speed
    })

    if not is_in_doubt or @windings.has(stretch) { expected.push(stretch) }
  }

  expect @windings == expected
}

// The wire that a stretch was fed from. No stretch in a bin comes from two spools.
fn Bench.wire_of(self, span: Span) -> Size {
  load = @loads.last_where(load => load.start < span.end) else panic("wire came from no spool")
  expect load.start <= span.start
  load.spool.wire
}

// Returns how many pieces of each row are in the good bin. Each has to be of its row's wire.
fn Bench.inspect_good_bin(self, rows: [Row]) -> List<Int> {
  var made = List.filled(rows.size, 0)
  for (place, offcut) in @placed_offcuts() {
    if offcut.bin is :good {
      index = inspect_piece(offcut, rows)
      expect rows[index].wire == @wire_of(place)
      made[index] += 1
    }
  }

  made
}

fn Bench.length_in(self, bin: Bin) -> Int {
  @offcuts.sum(offcut => if offcut.bin == bin { offcut.length } else { 0 })
}

// Measures each wire in the bins and in the machine, and what was fed between one load and the
// next and not wound back.
fn Bench.ledgers(self) -> List<Ledger> {
  var ledgers = List.filled(wire_count, Ledger {}), lead = 0
  for (place, offcut) in @placed_offcuts() {
    edit ledger = ledgers[@wire_of(place)]
    match offcut.bin {
      :good => ledger.good += offcut.length
      :scrap => ledger.scrap += offcut.length
    }

    lead = place.end
  }

  for winding in @windings {
    ledgers[@wire_of(winding)].fed -= winding.length()
    lead = max(lead, winding.end)
  }

  if lead < @machine.at_wheel {
    ledgers[@wire_of(Span { start: lead, end: @machine.at_wheel })].in_machine =
      @machine.at_wheel - lead
  }

  for at, load in @loads {
    ledgers[load.spool.wire].fed += (@loads.get(at + 1)?.start else @machine.at_wheel) - load.start
  }

  ledgers
}

// The whole ledger, and each wire's, has to agree with the wire itself.
fn Bench.inspect_ledgers(self, outcome: Outcome) {
  track = outcome.track
  expect track.at_wheel == @machine.at_wheel
  expect (track.good, track.scrap) == (@length_in(:good), @length_in(:scrap))
  expect track.wound == @windings.sum(span => span.length())
  expect track.in_machine == @machine.at_wheel - @machine.lead_end

  expect outcome.accounts.by_wire == @ledgers()
  for wire, ledger in outcome.accounts.by_wire {
    draws = outcome.accounts.draws.filter(draw => draw.spool.wire == wire)
    expect draws.sum(draw => draw.fed) == ledger.fed
  }
}

// So does what the driver said as it went.
fn Bench.inspect_tally(self, tally: Tally) {
  expect tally == Tally { good: @length_in(:good), scrap: @length_in(:scrap), windings: @windings }
}

// Each spool that was loaded has to be one from the stock, and no row that lacked wire may fit on
// one that's left.
fn Bench.inspect_stock(self, lots: [Lot], outcome: Outcome, geometry: Geometry) {
  var left = copy lots
  for load in @loads {
    at = left.find_where(lot => lot.spool == load.spool) else panic("that spool isn't in stock")
    if left[at].count is some(count) {
      if count == 1 { left.remove(at) } else { left[at].count = count - 1 }
    }
  }

  // A spool makes way for another of its wire only once it has run out.
  for at, load in @loads {
    if @loads.get(at + 1) is some(next) and next.spool.wire == load.spool.wire {
      expect next.start - load.start == load.spool.length
    }
  }

  for progress in outcome.job.rows.filter(progress => progress.given_up == :no_spool) {
    needed = 50 + progress.row.length + geometry.blades
    expect not left.any(lot => lot.spool.wire == progress.row.wire and lot.spool.length >= needed)
  }
}

// No row is over its quantity. Unless a fault stopped the line, the short ones were given up.
fn inspect_quantities(outcome: Outcome, rows: [Row], made: [Int]) {
  for index, row in rows {
    expect outcome.job.rows[index].made == made[index]
    expect made[index] <= row.quantity
    if outcome.fault is none {
      expect (made[index] < row.quantity) == outcome.job.rows[index].is_given_up()
    }
  }
}

// The report has to give each row's count in the good bin, and a reason if that's short.
fn inspect_report(outcome: Outcome, rows: [Row], made: [Int]) {
  lines = report.text(outcome, :unnamed, 0s, 1, winds_back: false)
    .lines()
    .map(line => line.words().list().join(" "))
  is_stopped = lines.any(line => line.starts_with("Stopped early: "))
  expect is_stopped == (outcome.fault is not none)

  for index, row in rows {
    expect lines[index + 1].starts_with("{row.label} ")
    expect lines[index + 1].contains(" {row.quantity} {made[index]} ")

    missing = row.quantity - made[index]
    reasons = ["Gave up on {row.label} ", "No spool left for {row.label}:"]
    match lines.first_where(line => reasons.any(reason => line.starts_with(reason))) {
      some(line) => expect missing > 0 and line.ends_with(": {missing} missing")
      none => expect missing == 0 or is_stopped
    }
  }
}

// Spools that are all alike.
pub fn spools(length: Int = 1_000_000_000, count: Count? = none, wire: Size = 0) -> List<Lot> {
  [Lot { spool: Spool { wire, length }, count }]
}

pub const wire_count = 3

pub data Run {
  outcome: Outcome,
  offcuts: List<Offcut>,
  loads: List<Load>,
  windings: List<Span>,
  made: List<Int>,
  cycles: Int,
}

// Runs a job, and checks every rule that has to hold whatever goes wrong.
pub fn run_checked(
  rows: [Row],
  geometry: Geometry,
  defects: [Defect] = [],
  tries: Tries = 10,
  lots: List<Lot> = spools(),
  scatter: Scatter = Scatter {},
  winds_back: Bool = false,
) -> Run {
  var bench = Bench { machine: Simulator.new(geometry, Defects.new(defects, scatter)) }
  var tally = Tally {}
  outcome = with Line = edit bench, Journal = edit tally {
    driver.run(Job.new(rows, wire_count, tries), Stock.new(wire_count, lots), geometry, winds_back)
  }

  made = bench.inspect_good_bin(rows)
  bench.inspect_margins()
  bench.inspect_stock(lots, outcome, geometry)
  bench.inspect_windings(outcome, geometry, winds_back)
  bench.inspect_ledgers(outcome)
  bench.inspect_tally(tally)
  inspect_quantities(outcome, rows, made)
  inspect_report(outcome, rows, made)

  Run {
    outcome,
    offcuts: bench.offcuts,
    loads: bench.loads,
    windings: bench.windings,
    made,
    cycles: bench.machine.cycles,
  }
}

// Runs a job with and without winding back, which may only save wire and change nothing else.
pub fn compare_winding(
  rows: [Row],
  geometry: Geometry,
  defects: [Defect],
  tries: Tries,
  lots: List<Lot>,
  scatter: Scatter = Scatter {},
) {
  plain = run_checked(rows, geometry, defects, tries, lots, scatter)
  wound = run_checked(rows, geometry, defects, tries, lots, scatter, winds_back: true)
  expect wound.offcuts.filter(offcut => offcut.bin is :good)
    == plain.offcuts.filter(offcut => offcut.bin is :good)
  expect wound.outcome.job.rows == plain.outcome.job.rows
  expect wound.outcome.fault == plain.outcome.fault
  expect wound.loads == plain.loads and wound.cycles == plain.cycles
  expect wound.outcome.track.at_wheel == plain.outcome.track.at_wheel
}
