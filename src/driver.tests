import ./bench { Run, Tally, compare_winding, run_checked, spools }
import ./cutting_list { Row }
import ./defects { Defect, Scatter }
import ./orders { Extra, Few, FineOrder, rows_of }
import ./stock { Lot }

const short_line = Geometry { detector: 500, marker: 1000, blades: 3000 }

fn row(label: Str, length: Int, quantity: Size = 1, wire: Size = 0) -> Row {
  Row { label, wire, length, quantity, lead_strip: 40, tail_strip: 60 }
}

fn Run.lengths(self) -> List<Int> { @offcuts.map(offcut => offcut.length) }

test "flawless wire is cut in the list's order, with no scrap" {
  run = run_checked([row("A", 300, 2), row("B", 70_000), row("C", 2000)], short_line)
  expect run.lengths() == [300, 300, 70_000, 2000]
  expect run.outcome.track.in_machine == 3000
}

test "an empty list feeds no wire" {
  expect run_checked([], short_line).outcome.track.at_wheel == 0
}

fn splice(position: Int) -> Defect { Defect { position, kind: :splice } }

test "a splice in a long piece wastes only the wire up to the wheel" {
  run = run_checked([row("A", 50_000)], short_line, [splice(1000)])
  expect run.offcuts.size == 2 and run.made == [1]
  expect 1500 < run.outcome.track.scrap <= 1500 + line.top_speed
}

test "labeled pieces behind a late splice keep their places" {
  late_detector = Geometry { detector: 2900, marker: 500, blades: 3000 }
  run = run_checked([row("A", 600), row("B", 700), row("C", 800)], late_detector, [splice(200)])
  expect run.offcuts.map(offcut => offcut.bin) == [:scrap, :good, :good, :scrap, :good]
  expect run.lengths()[..3] == [600, 700, 800] and run.made == [1, 1, 1]
}

test "a splice across the join of two pieces spoils both" {
  run = run_checked([row("A", 2000), row("B", 2000)], short_line, [splice(1900)])
  expect run.outcome.job.rows.map(progress => progress.spoiled) == [1, 1] and run.made == [1, 1]
}

test "a splice at any count, before or after the marker, stays out of the good bin" {
  geometry = Geometry { detector: each(500, 1450), marker: 1000, blades: 1500 }
  for position in 0..1300 {
    expect run_checked([row("A", 300, 2), row("B", 500)], geometry, [splice(position)]).made
      == [2, 1]
  }
}

test "a splice spoils a piece that's under 5 mm away, and not one that's further" {
  // The second piece is from 1000 to 2000, and a splice is 200 long. The detector's answer is for a
  // whole cycle, so it may be out by all that's fed in one.
  (position, spoiled) =
    each((751, 1), (750 - line.top_speed, 0), (2049, 1), (2050 + line.top_speed, 0))
  geometry = Geometry { detector: each(500, 2950), marker: 1000, blades: 3000 }
  run = run_checked([row("A", 1000), row("B", 1000), row("C", 1000)], geometry, [splice(position)])
  expect run.outcome.job.rows[1].spoiled == spoiled
}

test "a piece that never fits between splices is given up, and the rest are made" {
  splices = List.filled_by(40, i => splice(5000 * (i + 1)))
  run = run_checked([row("A", 6000, 5), row("B", 1000, 2)], short_line, splices, tries: 3)
  expect run.made == [0, 2] and run.outcome.job.rows[0].spoiled == 3
}

fn slip(position: Int, counts: u16) -> Defect { Defect { position, kind: :slip(counts) } }

test "a short slip at any count is made up, with no scrap" {
  for position in 0..3600 by 7 {
    run = run_checked([row("A", 300, 2)], short_line, [slip(position, 20)])
    expect run.lengths() == [300, 300] and run.made == [2]
  }
}

test "a long slip at any count spoils the pieces under the rollers, once each" {
  geometry = Geometry { detector: 500, marker: 500, blades: 600 }
  counts = each(u16(21), 900)
  for position in 0..1300 {
    run = run_checked([row("A", 300, 3)], geometry, [slip(position, counts)], tries: 2)
    expect run.made == [3] and run.outcome.job.rows[0].spoiled <= 2
  }
}

test "a long slip spoils a piece that's under 5 mm from the scuff, and not one that's further" {
  // The first piece ends at 1000, and a scuff reaches 20 either side of the slip.
  (position, spoiled) = each((1069, 1), (1070 + line.top_speed, 0))
  run = run_checked([row("A", 1000), row("B", 1000)], short_line, [slip(position, 100)])
  expect run.outcome.job.rows.map(progress => progress.spoiled) == [spoiled, 1]
}

test "a jam stops the line, with the pieces so far in the bin" {
  run = run_checked([row("A", 1000, 9)], short_line, [Defect { position: 5500, kind: :jam }])
  expect run.outcome.fault == :jammed and run.made == [2]
  expect run.outcome.track.at_wheel == 5500 and run.outcome.track.in_machine == 3500
}

test "a jam that takes the last piece's last try ends the job before it can be told from a slip" {
  run = run_checked([row("A", 9000)], short_line, [Defect { position: 5500, kind: :jam }], tries: 1)
  expect run.outcome.fault is none and run.outcome.job.spoiled_by.get(:slip) == 1
  expect run.made == [0] and run.lengths() == [2500]
}

test "a spool change scraps what's in the machine, and those pieces are remade" {
  run = run_checked([row("A", 1000, 9)], short_line, lots: spools(8500))
  expect run.lengths() == [1000, 1000, 1000, 1000, 1000, 3500, 50, 1000, 1000, 1000, 1000]
  expect run.made == [9] and run.outcome.job.spoiled_by.get(:spool_change) == 4
}

test "a spool may end at any count" {
  for length in 3551..4700 {
    run = run_checked([row("A", 300, 2), row("B", 500)], short_line, lots: spools(length))
    expect run.made == [2, 1]
  }
}

test "a spool that's just long enough isn't changed, and one count less loses a piece" {
  rows = [row("A", 1000, 3)]
  exact = run_checked(rows, short_line, lots: spools(6000, count: 1))
  expect exact.made == [3] and exact.outcome.track.in_machine == 3000

  short = run_checked(rows, short_line, lots: spools(5999, count: 1))
  expect short.made == [2] and short.outcome.job.rows[0].given_up == :no_spool
  expect short.outcome.fault is none and short.lengths() == [1000, 1000, 3999]
}

test "a piece that's longer than a spool is given up, and wastes no wire" {
  run = run_checked([row("A", 9000, 5), row("B", 500)], short_line, lots: spools(8000))
  expect run.made == [0, 1] and run.outcome.job.rows[0].given_up == :no_spool
  expect run.lengths() == [500]
}

test "a spool change uses no try, and a spool must hold the trim and the way to the blades too" {
  // A spool of 8000 holds the 5 mm trim, a piece of 4950, and the 3000 that push it to the blades.
  tries = each(1, 2)
  (length, made, spoiled) = each((4950, 2, 3), (4951, 0, 0))
  rows = [row("A", 2000, 4), row("B", length, 2)]
  run = run_checked(rows, short_line, tries: tries, lots: spools(8000, count: 9))
  expect run.made == [4, made] and run.outcome.job.rows[1].spoiled == spoiled
}

test "a row is given up once the last spool that holds it has gone, and shorter ones go on" {
  lots = spools(4000, count: 1) + spools(9000, count: 1)
  run = run_checked([row("A", 5000, 3), row("B", 900)], short_line, lots: lots)
  expect run.lengths() == [5000, 4000, 50, 900] and run.made == [1, 1]
  expect run.outcome.job.rows.map(progress => progress.given_up) == [:no_spool, none]
}

test "a row that ran out of tries isn't reported as short of wire as well" {
  rows = [row("A", 2000, 9), row("B", 2000, 9)]
  run = run_checked(rows, short_line, [splice(100)], tries: 1, lots: spools(9000, count: 1))
  expect run.outcome.job.rows.map(progress => progress.given_up) == [:out_of_tries, :no_spool]
}

const two_wires: List<Lot> = spools(wire: 0) + spools(wire: 1)

test "each wire's rows are cut together, and the machine is emptied between them" {
  rows = [row("A", 300), row("B", 400, 2, wire: 1), row("C", 500)]
  run = run_checked(rows, short_line, lots: two_wires)
  expect run.lengths() == [300, 500, 3000, 50, 400, 400] and run.outcome.job.spoiled_by.is_empty()
}

test "the next wire waits for a remake, wherever the splice is" {
  late_detector = Geometry { detector: 1450, marker: 1000, blades: 1500 }
  rows = [row("A", 300, 2), row("B", 400, wire: 1)]
  for position in 0..2600 by 3 {
    run = run_checked(rows, late_detector, [splice(position)], lots: two_wires)
    expect run.made == [2, 1] and run.loads.map(load => load.spool.wire) == [0, 1]
  }
}

test "a spool that runs out just as its wire is finished is changed once" {
  lots = spools(4000, wire: 0) + spools(wire: 1)
  run = run_checked([row("A", 500, 2), row("B", 400, wire: 1)], short_line, lots: lots)
  expect run.lengths() == [500, 500, 3000, 50, 400] and run.loads.size == 2
}

test "a wire whose last row is given up is pulled out in one length" {
  rows = [row("A", 50_000), row("B", 400, wire: 1)]
  run = run_checked(rows, short_line, [splice(20_000)], tries: 1, lots: two_wires)
  expect run.lengths() == [run.loads[1].start, 50, 400] and run.made == [0, 1]
}

test "a later wire's row that no spool holds is given up at the start, before any fault" {
  rows = [row("A", 1000), row("B", 400, wire: 1), row("C", 400, wire: 2)]
  run = run_checked(rows, short_line, [Defect { position: 10, kind: :jam }], lots: two_wires)
  expect run.outcome.job.rows.map(progress => progress.given_up) == [none, none, :no_spool]
}

fn Run.wound(self) -> List<(Int, Int)> { @windings.map(span => (span.start, span.length())) }

test "each wire's last stretch is wound back, and the next spool is still trimmed" {
  rows = [row("A", 300), row("B", 400, 2, wire: 1), row("C", 500)]
  run = run_checked(rows, short_line, lots: two_wires, winds_back: true)
  expect run.lengths() == [300, 500, 50, 400, 400] and run.wound() == [(800, 3000), (4650, 3000)]
}

test "a spool that runs out at the very last cut isn't wound back, and one with a count left is" {
  (length, wound) = each((4000, 0), (4001, 3000))
  rows = [row("A", 500, 2), row("B", 400, each(0, 1), wire: 1)]
  run = run_checked(
    rows,
    short_line,
    lots: spools(length) + spools(3450, wire: 1),
    winds_back: true,
  )
  expect run.outcome.track.wound == wound and run.outcome.job.is_complete()
}

test "a spoiled piece is scrap as far as it's past the blades, and the rest is wound back" {
  rows = [row("A", 50_000), row("B", 400, each(0, 1), wire: 1)]
  run = run_checked(rows, short_line, [splice(20_000)], tries: 1, lots: two_wires, winds_back: true)
  expect run.wound()[0] == (run.lengths()[0], 3000) and run.made[0] == 0
}

test "wire that hasn't reached the blades is all wound back" {
  geometry = Geometry { detector: 500, marker: 2900, blades: 3000 }
  run = run_checked([row("A", 5000)], geometry, [splice(100)], tries: 1, winds_back: true)
  expect run.offcuts.is_empty() and run.wound() == [(0, run.outcome.track.at_wheel)]
  expect run.outcome.track.ledger().fed == 0
}

test "a stretch that carries a spoiled piece's label isn't wound back" {
  rows = [row("A", 1000), row("B", 5000), row("C", 400, each(0, 1), wire: 1)]
  run = run_checked(rows, short_line, [splice(2500)], tries: 1, lots: two_wires, winds_back: true)
  expect run.made[..2] == [1, 0] and run.windings.size == run.made[2]
  expect run.outcome.accounts.by_wire[0].fed == 4000
}

test "a splice is wound back only if the next job's detector is sure to see it" {
  // The line brakes for about 45 mm once the splice is seen, which takes it past the nearer blades.
  var windings = Set<Int>()
  for detector in 2300..=2950 by 10 {
    geometry = Geometry { detector, marker: 1000, blades: 3000 }
    run = run_checked([row("A", 50_000)], geometry, [splice(9000)], tries: 1, winds_back: true)
    windings.add(run.windings.size)
    for span in run.windings { expect span.start < 9000 or span.start >= 9250 }
  }

  expect windings.size == 2
}

test "a splice that's under the wheel goes back on its spool, and doesn't touch the next wire" {
  rows = [row("A", 300), row("B", 300, wire: 1)]
  run = run_checked(rows, short_line, [splice(3250)], tries: 1, lots: two_wires, winds_back: true)
  expect run.made == [1, 1] and run.wound()[0] == (300, 3000)

  // With a scuff beside it, the wire that has passed the wheel is scrap.
  defects = [slip(0, 21), splice(0)]
  scuffed = run_checked(rows, short_line, defects, tries: 1, lots: two_wires, winds_back: true)
  expect scuffed.made == [0, 1] and scuffed.lengths()[0] < 200 and scuffed.windings.size == 1
}

test "a slip keeps a stretch off its spool only if it scuffs the wire in it or within 5 mm" {
  // The piece ends at 1000, and then the stretch runs to 4000.
  (position, counts, wound) = each((1100, 21, 0), (3990, 100, 0), (2000, 20, 3000), (500, 21, 3000))
  defects = [slip(position, u16(counts))]
  run = run_checked([row("A", 1000)], short_line, defects, winds_back: true)
  expect run.made == [1] and run.outcome.track.wound == wound
}

test "a scuff at the end of one spool doesn't keep the next spool's first wire off the shelf" {
  geometry = Geometry { detector: 500, marker: 2900, blades: 3000 }
  rows = [row("A", 1000), row("B", 5000, wire: 1)]
  defects = [slip(3990, 100), splice(4200)]
  run = run_checked(rows, geometry, defects, tries: 1, lots: two_wires, winds_back: true)
  expect run.made == [1, 0] and run.wound() == [(4000, run.outcome.track.at_wheel - 4000)]
}

test "a stretch may start 5 mm behind a scuff, and no nearer" {
  // The splice takes the last try, so the line stops in the same place wherever the blades are.
  // A scuff may seem longer by all that's fed in one cycle.
  var starts = List<Int>()
  for blades in 700..=1000 {
    geometry = Geometry { detector: 500, marker: blades - 1, blades }
    defects = [slip(9000, 100), splice(9100)]
    run = run_checked([row("A", 50_000)], geometry, defects, tries: 2, winds_back: true)
    starts.extend(run.windings.map(span => span.start))
  }

  expect starts.min() is some(nearest) and 9070 <= nearest <= 9070 + line.top_speed
}

test "wherever a flaw ends a row, winding back makes the same pieces and keeps labels off the spool" {
  geometry = Geometry { detector: each(500, 1450), marker: each(500, 1400), blades: 1500 }
  rows = [row("A", 300), row("B", 2500), row("C", 300, wire: 1)]
  for position in 0..3000 by 13 {
    for flaw in [splice(position), slip(position, 30)] {
      compare_winding(rows, geometry, [flaw], 1, two_wires)
    }
  }
}

// A line whose sensors always say the same, apart from a wheel that turns by `drift` each cycle.
type BrokenLine { drift: u16, is_still: Bool, wheel: u16 = 0 }

BrokenLine is Line {
  fn feed(edit self, speed: Speed) -> Reading {
    @wheel = @wheel +% @drift +% u16(speed)
    Reading { wheel: @wheel, is_still: @is_still, saw_splice: false, has_wire: true }
  }

  fn stamp(self, _label: Str) {}
  fn close_blades(self, _stroke: line.Stroke) {}
  fn pull_out(self, _wound: Size) {}
  fn load(self, _spool: Spool) {}
}

test "a wheel that runs ahead or a drive that won't settle stops the line, with no tool used" {
  (broken, fault) = each(
    (BrokenLine { drift: 1, is_still: true }, Fault.wheel_disagrees),
    (BrokenLine { drift: 0, is_still: false }, Fault.never_settled),
  )

  with Line = take broken, Journal = (Tally {}) {
    job = Job.new([row("A", 300)], 1, 10)
    expect run(job, Stock.new(1, spools()), short_line, winds_back: false).fault == fault
    expect Line.close_blades never called and Line.stamp never called
  }
}

test "a long job on bad wire is made in full, with the detector on either side of the marker" {
  geometry = Geometry { detector: each(1500, 9000), marker: 4000, blades: 15_000 }
  rows = [row("SHORT", 300, 600), row("MID", 2505, 300), row("LONG", 20_000, 60)]
  scatter = Scatter { seed: each(0..3), splice_gap: 60_000, slip_gap: 40_000 }
  run = run_checked(rows, geometry, tries: 99, lots: spools(300_000), scatter: scatter)
  expect run.made == [600, 300, 60]
  expect Cause.all.all(cause => run.outcome.job.spoiled_by.has(cause))
}

data Layout { detector: Extra, marker: Extra, gap: Extra }

fn Layout.geometry(self) -> Geometry {
  blades = max(550 + @detector, 501 + @marker) + @gap
  Geometry { detector: 500 + @detector, marker: 500 + @marker, blades }
}

type Position = Int where 0 <= it <= 20_000
type Mishap = splice | slip(u8)
data Trouble { position: Position, mishap: Mishap }

fn defects_of(troubles: [Trouble]) -> List<Defect> {
  var defects = List<Defect>()
  for trouble in troubles {
    // Several slips in one place would add up to a jam.
    if defects.any(defect => defect.position == trouble.position) and trouble.mishap is :slip(_) {
      continue
    }

    defects.push(match trouble.mishap {
      :splice => splice(trouble.position)
      :slip(counts) => slip(trouble.position, counts)
    })
  }

  defects
}

test "with enough tries, any list is made in full on any line" (
  orders: [FineOrder],
  layout: Layout,
  troubles: [Trouble],
  spool_spare: Position,
) {
  rows = rows_of(orders)

  // A spool has to hold the longest piece, and enough more to push it to the blades.
  lots = spools(layout.geometry().blades + 3000 + spool_spare)
  run = run_checked(rows, layout.geometry(), defects_of(troubles), tries: 1_000_000, lots: lots)
  expect run.made == rows.map(row => Int(row.quantity))
  expect run.outcome.job.is_complete()
}

// A flaw spoils a piece at most once, so only a row that no spool can hold has cause to be given
// up.
test "with a try for each flaw and one more, every row that fits on a spool is made in full" (
  orders: [FineOrder],
  layout: Layout,
  troubles: [Trouble],
  spare: Extra,
) {
  rows = rows_of(orders)
  geometry = layout.geometry()
  defects = defects_of(troubles)

  // Each new spool loses 5 mm, and the wire between the wheel and the blades.
  lots = spools(50 + spare + geometry.blades)
  run = run_checked(rows, geometry, defects, tries: defects.size + 1, lots: lots)
  for index, row in rows {
    if row.length <= spare { expect run.made[index] == row.quantity }
  }
}

test "with few tries, what's made is sound and what's missing is reported" (
  orders: [FineOrder],
  layout: Layout,
  troubles: [Trouble],
  retries: Few,
  jam_at: Position?,
  spool_length: Position,
  spare_spools: Few,
) {
  var defects = defects_of(troubles)
  if jam_at is some(position) { defects.push(Defect { position, kind: :jam }) }

  // Most spools that are drawn couldn't hold any piece, so longer ones are tried too.
  length = 1 + spool_length + each(0, layout.geometry().blades + 500)
  lots = spools(length, count: 1 + spare_spools)
  run = run_checked(rows_of(orders), layout.geometry(), defects, tries: 1 + retries, lots: lots)
  if run.outcome.fault is some(fault) {
    expect fault == :jammed and run.outcome.track.at_wheel == jam_at
  }

  // A row whose piece fits on a spool lacks wire only once they have all been used up.
  for progress in run.outcome.job.rows {
    if progress.given_up == :no_spool
        and 50 + progress.row.length + layout.geometry().blades <= length {
      expect run.outcome.track.at_wheel == length * (1 + spare_spools)
    }
  }
}

test "winding back makes the same pieces on any line, whatever goes wrong" (
  orders: [FineOrder],
  layout: Layout,
  troubles: [Trouble],
  jam_at: Position?,
  spool_spare: Position,
) {
  var defects = defects_of(troubles)
  if jam_at is some(position) { defects.push(Defect { position, kind: :jam }) }

  var rows = rows_of(orders)
  for index in 0..rows.size { rows[index].wire = index % 2 }

  length = layout.geometry().blades + 500 + spool_spare
  lots = spools(length, count: 2, wire: 0) + spools(length, count: 2, wire: 1)
  compare_winding(rows, layout.geometry(), defects, each(1, 3), lots)
}

// For a few cycles, the rollers lose some counts of each turn, and the sensors say what they like.
type Burst = Int where 1 <= it <= 30

data Glitch {
  calm: u8,
  cycles: Burst,
  lost: Speed,
  is_still: Bool,
  saw_splice: Bool,
  has_wire: Bool,
}

// A line that has each glitch in turn, after a calm spell, and is then sound.
type FlickeringLine { glitches: List<Glitch>, cycle: Int = 0, wheel: u16 = 0 }

FlickeringLine is Line {
  fn feed(edit self, speed: Speed) -> Reading {
    @cycle += 1
    if @glitches.last() is some(glitch) and @cycle > Int(glitch.calm) + 1 + glitch.cycles {
      _ = @glitches.pop()
      @cycle = 0
    }

    if @glitches.last() is some(glitch) and @cycle > Int(glitch.calm) + 1 {
      @wheel = @wheel +% u16(max(speed - glitch.lost, 0))
      Glitch { is_still, saw_splice, has_wire, .. } = glitch
      return Reading { wheel: @wheel, is_still, saw_splice, has_wire }
    }

    @wheel = @wheel +% u16(speed)
    Reading { wheel: @wheel, is_still: speed == 0, saw_splice: false, has_wire: true }
  }

  fn stamp(self, _label: Str) {}
  fn close_blades(self, _stroke: line.Stroke) {}
  fn pull_out(self, _wound: Size) {}
  fn load(self, _spool: Spool) {}
}

test "sensors that flicker trip no run-time check, and the list is still made" (
  orders: [FineOrder],
  layout: Layout,
  glitches: [Glitch],
) {
  with Line = (FlickeringLine { glitches }), Journal = (Tally {}) {
    job = Job.new(rows_of(orders), 1, 1_000_000)
    outcome = run(job, Stock.new(1, spools()), layout.geometry(), winds_back: each(false, true))
    expect outcome.fault is none and outcome.job.is_complete()
  }
}
