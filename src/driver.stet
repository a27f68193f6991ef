// The driver's state, and what it does in one cycle or at one stop. run.stet has the loop that
// calls these, and what a whole run promises.
//
// Claims give lengths as bare counts: 20 is a character's 2 mm, 50 is the 5 mm margin, and 70 is a
// scuff's 2 mm with that margin. If they used the code's constants, a slip in one would change both
// the code and the claim that should catch it.
part run

import ./accounts { Accounts }
import ./actions { Action, Queue }
import ./cutting_list { label_width }
import ./job {
  Cause, Job, has_same_list, lacks_wire_with_cause, length_made, length_made_of, pieces_made,
}
import ./journal { Event, Journal }
import ./line { Fault, Geometry, Line, Reading, Speed, flaw_margin, scuff_reach }
import ./monitor { Measurement, Monitor }
import ./motion
import ./readings {
  found_scuff, has_every_scuff, has_every_splice, keeps_every_scuff, keeps_every_splice, measured,
  saw_splice,
}
import ./stock { Spool, Stock }
import ./track { Label, Piece, Track }
import ./units { Span }

// `fault` is what stopped the line early, if anything did.
pub data Outcome { job: Job, track: Track, accounts: Accounts, fault: Fault? }

type Driver {
  geometry: Geometry,
  winds_back: Bool,
  job: Job,
  stock: Stock,
  spool: Spool? = none,  // the one that's loaded
  track: Track = Track.new(),
  accounts: Accounts,  // these leave out the spool that's loaded
  queue: Queue = Queue.new(),
  fault: Fault? = none,
}
  // The pieces that the job is waiting for are the ones on the track.
  claim every index, progress in @job.rows {
    progress.in_making == pieces_of(index, @track.pieces.items())
  }

  // Each is as long as its row asks, so the good wire is just the pieces that were made.
  claim every piece in @track.pieces {
    @job.rows.get(piece.ticket.row)?.row.length == piece.span.end - piece.span.start
  }

  claim @track.good == length_made(@job)

  // Each has reached the wheel, and is of the wire that's loaded.
  claim every piece in @track.pieces { piece.span.start <= @track.at_wheel }
  claim every piece in @track.pieces {
    @spool is some(spool) and @job.rows.get(piece.ticket.row)?.row.wire == spool.wire
  }

  // A spool is loaded into an empty machine, and the accounts have all that was fed before it.
  claim @accounts.total.in_machine == 0
  claim if @spool is none { @accounts.total == @track.ledger() }
  claim has_each_good_length(@accounts, @job, @track, @spool)

  // Only a spool change touches the spools, or gives a row up for want of wire.
  claim every method except [change_spool, pull_out] {
    @spool == old @spool and @accounts == old @accounts and @track.wound == old @track.wound
  }
  claim every method except [change_spool] {
    @stock == old @stock and every index, progress in @job.rows {
      (progress.given_up == :no_spool) == ((old @job).rows.get(index)?.given_up == :no_spool)
    }
  }

  // Each method changes no more than it should.
  claim every method except [observe] { @track.at_wheel == old @track.at_wheel }
  claim every method except [cut, trim, do_due_actions] {
    pieces_made(@job) == pieces_made(old @job)
  }
  claim every method { (old @track).labels.is_prefix_of(@track.labels) }
  claim every method { (old @track).flaws.is_prefix_of(@track.flaws) }
  claim every method { has_same_list(old @job, @job) and @geometry == old @geometry }
  claim every method { @winds_back == old @winds_back }
  claim every method except [change_spool, pull_out] {
    old @track.blemishes.marked_to <= @track.blemishes.marked_to
  }
  claim every method {
    if (old self).has_every_cut_queued() { @has_every_cut_queued() }
  }

spec fn pieces_of(row: Int, pieces: [Piece]) -> Int {
  pieces.count(piece => piece.ticket.row == row)
}

// Whether each wire's good length, with what's come from the loaded spool, is that of its pieces.
spec fn has_each_good_length(accounts: Accounts, job: Job, track: Track, spool: Spool?) -> Bool {
  every wire, ledger in accounts.by_wire {
    from_this_spool = if spool?.wire == wire { track.good - accounts.total.good } else { 0 }
    ledger.good + from_this_spool == length_made_of(job, wire)
  }
}

// No piece is forgotten: its cut is in the queue until it's accepted or spoiled.
spec fn Driver.has_every_cut_queued(self) -> Bool {
  every piece in @track.pieces { @queue.has_cut_of(piece, @geometry) }
}

// The line goes on whether or not anyone is still watching.
fn Driver.note(self, event: Event) { _ = Journal.note(@track.at_wheel, event) }

// Whether a piece is waiting that can be started on this spool. The next wire's pieces can't be.
fn Driver.can_start_piece(self) -> Bool {
  @spool is some(spool) and @job.upcoming_row()?.wire == spool.wire
}

// A piece is planned as its lead end reaches the wheel, so the queue covers only the wire that's in
// the machine.
fn Driver.plan_pieces(edit self) {
  while @track.next_start() <= @track.at_wheel and @can_start_piece() {
    ticket = @job.next_ticket() else panic("the job has tickets")
    row = @job.row_of(ticket)
    @queue.plan(@track.lay_out(ticket, row.length), row, @geometry)
  }
}

// Scraps the pieces on or near a stretch of bad wire, and has them made again.
fn Driver.spoil(edit self, flaw: Span, cause: Cause) {
  claim @track.has_flaw(flaw.start - 50, flaw.end + 50)
  claim if cause == :slip { flaw.end + 50 <= @track.blemishes.marked_to }
  claim if (old @track).pieces.is_empty() { @job.rows == (old @job).rows }

  bad_wire = Span { start: flaw.start - flaw_margin, end: flaw.end + flaw_margin }
  match cause {
    :slip => @track.note_blemish(:scuff, bad_wire)
    // A stretch that starts in the margin ahead of a splice has all of it, and may be wound back.
    :splice => @track.note_blemish(:splice, Span { ..bad_wire, start: flaw.start })
    :spool_change => {}
  }

  spoiled = @track.spoil(bad_wire)
  for done, piece in spoiled {
    invariant if (old self).has_every_cut_queued() { @has_every_cut_queued() }
    invariant has_same_list(old @job, @job)
    invariant if spoiled.is_empty() { @job.rows == (old @job).rows }
    invariant every index, progress in @job.rows {
      progress.in_making
        == pieces_of(index, @track.pieces.items()) + pieces_of(index, spoiled[done..])
    }

    @queue.cancel(piece)
    @job.spoil(piece.ticket, cause)
    _ = Journal.note(@track.at_wheel, :spoiled(piece, cause))
  }
}

fn Driver.observe(edit self, measurement: Measurement, is_spliced: Bool) {
  require @spool is not none or measurement.counts == 0

  claim @track.at_wheel == old @track.at_wheel + measurement.counts
  claim (@fault is none) == (old @fault is none and measurement.fault is none)

  // When the detector sees a splice, all the wire that passed it in that cycle is reported, with
  // 5 mm either side.
  claim if is_spliced {
    @track.has_flaw(
      old @track.at_wheel - @geometry.detector - 50,
      @track.at_wheel - @geometry.detector + 50,
    )
  }

  // So is all that passed the rollers in a cycle that scuffed it, with the scuff's 2 mm and 5 more.
  claim if measurement.is_scuffed {
    @track.has_flaw(old @track.at_wheel - 70, @track.at_wheel + 70)
  }

  claim if measurement.is_scuffed { @track.at_wheel + 70 <= @track.blemishes.marked_to }

  was_at_wheel = @track.at_wheel
  @track.advance(measurement.counts)
  if @fault is none { @fault = measurement.fault }
  @plan_pieces()

  if measurement.is_scuffed {
    @spoil(Span { start: was_at_wheel - scuff_reach, end: @track.at_wheel + scuff_reach }, :slip)
  }

  // The detector doesn't say when in the cycle it saw the splice, so all that passed it is suspect.
  if is_spliced {
    detector = @geometry.detector
    @spoil(Span { start: was_at_wheel - detector, end: @track.at_wheel - detector }, :splice)
  }
}

fn Driver.stamp(edit self, action: Action) {
  // The record is kept on the track that will judge the pieces.
  claim last Track.note_label(_, owner, span) returned _
    and (old @track).labels + [Label { span, owner }] == @track.labels
  claim has_every_label(@track)

  label = @job.row_of(action.piece.ticket).label
  end = @track.at_wheel - @geometry.marker

  // allow(slow-guard): it looks only at the pieces in the machine, once for each label
  @track.note_label(action.piece, Span { start: end - label_width(label), end })
  Line.stamp(label)
  @note(:labeled(action.piece))
}

fn Driver.strip(self, action: Action) {
  claim before Line.close_blades(stroke) { stroke == :strip }

  Line.close_blades(:strip)
  @note(:stripped(action.piece))
}

fn Driver.at_blades(self) -> Int { @track.at_wheel - @geometry.blades }

fn Driver.cut(edit self) {
  // There's one stroke, and the ledger has the wire past the blades in the bin that it fell into.
  spec dropped = old @track.at_wheel
    - old @geometry.blades
    - (old @track.good + old @track.scrap + old @track.wound)
  claim Line.close_blades.calls.size == 1
  claim last Line.close_blades(stroke) returned _ and match stroke {
    :cut(:good) => @track.good == old @track.good + dropped and @track.scrap == old @track.scrap
    :cut(:scrap) => @track.good == old @track.good and @track.scrap == old @track.scrap + dropped
    :strip => false
  }

  // The pieces that are left were there before, and none of them ends at the blades.
  claim every piece in @track.pieces {
    (old @track).pieces.has(piece) and piece.span.end > @track.at_wheel - @geometry.blades
  }

  match @track.cut(@at_blades()) {
    :good(piece) => {
      Line.close_blades(:cut(:good))
      @job.finish(piece.ticket)
      @note(:accepted(piece))
    }
    :scrap(span) => {
      Line.close_blades(:cut(:scrap))
      @note(:scrapped(span))
    }
  }
}

// Cuts off any wire that's past the blades.
inline fn Driver.trim(edit self) {
  claim @track.in_machine <= @geometry.blades

  if @track.lead_end() < @at_blades() { @cut() }
}

fn Driver.do_due_actions(edit self) {
  claim if @is_finished() { @track.in_machine <= @geometry.blades }
  claim has_every_label(@track)
  claim pieces_made(@job) == pieces_made(old @job) + good_cuts()
  claim before Line.close_blades(stroke) {
    if stroke == :cut(:good) {
      last Track.cut returned :good(piece)
        and piece.span.end == old @track.at_wheel - old @geometry.blades
        and old @spool is some(spool)
        and (old @job).rows.get(piece.ticket.row)?.row.wire == spool.wire
        and every flaw in (old @track).flaws { not flaw.overlaps(piece.span) }
    }
  }

  while @queue.take_due(@track.at_wheel) is some(action) {
    invariant @track.at_wheel == old @track.at_wheel and @geometry == old @geometry
    invariant has_every_label(@track)
    invariant old @track.blemishes.marked_to <= @track.blemishes.marked_to
    invariant pieces_made(@job) == pieces_made(old @job) + good_cuts()
    invariant if (old self).has_every_cut_queued() { @has_every_cut_queued() }

    // If this was a piece's cut, the cut that follows takes that piece off the track.
    prove if (old self).has_every_cut_queued() {
      every piece in @track.pieces {
        @queue.has_cut_of(piece, @geometry)
          or (action.step == :cut and piece.span.end == @track.at_wheel - @geometry.blades)
      }
    }

    match action.step {
      :stamp => @stamp(action)
      :trim => @trim()
      :strip => @strip(action)
      :cut => @cut()
    }
  }

  // If the last row was given up, there's no later piece whose trim would take its wire off.
  if @is_finished() { @trim() }
}

// How much of a finished wire goes back on its spool: the stretch between the wheel and the blades,
// or none of it. Nothing goes back on a spool that has run out.
fn Driver.length_to_wind_back(self, has_wire: Bool) -> Size {
  claim if result > 0 { @track.blemishes.marked_to <= @track.at_wheel - result }

  if not @winds_back or not has_wire { return 0 }
  start = max(@track.lead_end(), @at_blades())
  if @track.blemishes.allow_winding_from(start) { @track.at_wheel - start } else { 0 }
}

// Empties the machine, with its last `wound` counts going back on the spool. The rollers can't push
// the last of a spool to the blades, so every piece that's still in the machine is lost. The margin
// around that wire has the next spool's rough end trimmed off.
fn Driver.pull_out(edit self, wound: Size) {
  require wound <= @track.in_machine
  proved require wound == 0 or @track.pieces.is_empty()

  // The ledger has the wire that was pulled out as scrap, and loses what was wound back.
  claim @spool is none
  claim Line.pull_out.calls.size == 1 and @track.good == old @track.good
  claim @track.scrap == old @track.scrap + old @track.in_machine - wound and @track.in_machine == 0
  claim @track.wound == old @track.wound + wound and wound_back() == wound

  // The next spool starts with no blemish.
  claim @track.blemishes.marked_to == @track.at_wheel

  // Winding back costs no piece.
  claim if wound > 0 { @job.rows == (old @job).rows }

  Line.pull_out(wound)
  @spoil(Span { start: @track.lead_end(), end: @track.at_wheel }, :spool_change)
  if @track.in_machine > wound {
    :scrap(span) =
      @track.cut(@track.at_wheel - wound) else panic("every piece in the machine was spoiled")
    @note(:scrapped(span))
  }

  if wound > 0 {
    // allow(slow-guard): it looks only at the splices in the machine, once for each wire
    span = @track.wind_back()
    @note(:wound(span))
  }

  if @spool.take() is some(spool) { @accounts.enter(spool, @track.ledger()) }
  @track.forget_blemishes()
}

// Empties the machine, gives up the rows that no spool is left for, and loads a spool for the next
// piece, if there is one.
fn Driver.change_spool(edit self, wound: Size = 0) {
  proved require wound == 0 or @track.pieces.is_empty()

  // **A row is given up for want of wire only if no spool in stock can hold its piece,** with 5 mm
  // and the distance to the blades.
  claim lacks_wire_with_cause(old @job, @job, old @stock, 50 + @geometry.blades)

  // A spool leaves the stock only to be loaded, and goes into an empty machine.
  claim Stock.take_spool.calls.size == Line.load.calls.size
  claim before Line.load(spool) { last Stock.take_spool returned taken and taken == spool }
  claim @track.in_machine == 0 and @track.wound == old @track.wound + wound_back()
  claim Line.pull_out.calls.size == if old @spool is none { 0 } else { 1 }
  claim @track.blemishes.marked_to
    == if old @spool is none { old @track.blemishes.marked_to } else { @track.at_wheel }
  claim Line.load.calls.size == if @spool is none { 0 } else { 1 }
  claim if @spool is some(spool) { last Line.load(loaded) returned _ and loaded == spool }

  // The type says this too, but `run` would need a long search to carry it over a spool change.
  claim has_each_good_length(@accounts, @job, @track, @spool)

  // Besides a piece, a spool has to hold the trim and the wire that pushes the piece to the blades.
  overhead = flaw_margin + @geometry.blades
  is_first = @spool is none
  if @spool is some(last) {
    @pull_out(wound)

    // No other wire has lost a spool since the last change.
    @job.give_up_without_spool(last.wire, @stock, overhead)
  } else {
    for wire in 0..@stock.shelves.size { @job.give_up_without_spool(wire, @stock, overhead) }
  }

  row = @job.upcoming_row() else return
  spool = @stock.take_spool(row.wire, row.length + overhead)
    else panic("a row with no spool was given up")
  Line.load(spool)
  @spool = spool
  @note(:loaded(spool, is_first))
}

fn Driver.is_wire_finished(self) -> Bool {
  claim if result and @has_every_cut_queued() { @track.pieces.is_empty() }

  @queue.actions.is_empty() and not @can_start_piece()
}

fn Driver.is_finished(self) -> Bool {
  claim if result and @has_every_cut_queued() {
    every progress in @job.rows {
      progress.is_given_up() or progress.made == progress.row.quantity
    }
  }

  @queue.actions.is_empty() and not @job.has_tickets()
}

fn Driver.next_speed(self, speed: Speed, has_wire: Bool) -> Speed {
  if @fault is not none or @spool is none or not has_wire { return motion.slower(speed) }
  if @queue.next_due() is some(due) { return motion.approach(speed, due - @track.at_wheel) }
  if @can_start_piece() { motion.faster(speed) } else { motion.slower(speed) }
}
