// Runs the line. Each cycle it turns the rollers, reads the sensors and updates its plan, and once
// the wire is at rest it does whatever is due there.
//
// `run` begins with its promises, those of SPEC.md first. The terms that they use follow its code,
// and the top of driver.stet says why those have a bare 20, 50 and 70.
part of driver

pub fn run(take job: Job, take stock: Stock, geometry: Geometry, winds_back: Bool) -> Outcome {
  proved require every progress in job.rows { progress.made == 0 and progress.in_making == 0 }

  // **No accepted piece contains a detected splice,** and the detector has seen all of it.
  claim before Line.close_blades(stroke) {
    if stroke == :cut(:good) { has_piece_passed_detector(geometry) }
  }

  claim before Line.close_blades(stroke) {
    if stroke == :cut(:good) { is_piece_clear_of_splices(geometry) }
  }

  // **Each label is recorded as it's printed,** so the track keeps it off every other piece.
  claim before Line.stamp(text) { is_label_recorded(text, job, geometry) }

  // **The blades close only while the feed is stopped,** and the same goes for the marker and for a
  // spool change.
  claim before Line.close_blades(_) { is_feed_stopped() }
  claim before Line.stamp(_) { is_feed_stopped() }
  claim before Line.pull_out(_) { is_feed_stopped() }
  claim before Line.load(_) { is_feed_stopped() }

  // **The ledger's total is what the wheel measured,** less what the operator wound back. The
  // wires' ledgers add up to that total, and the good wire is just the pieces that were made.
  claim result.track.at_wheel == measured(Line.feed.calls)
  claim result.track.wound == wound_back()
  claim result.accounts.total.fed == measured(Line.feed.calls) - wound_back()
  claim result.accounts.total == result.track.ledger()
  claim result.track.good == length_made(result.job)
  claim every wire, ledger in result.accounts.by_wire {
    ledger.good == length_made_of(result.job, wire)
  }

  // Wire goes in a bin, on the line or in the ledger, only in functions that claim to do both.
  // Unless a fault stopped the line, all that has passed the blades ends in one.
  claim never uses Line.close_blades except [Driver.cut, Driver.strip]
  claim never uses Line.pull_out except [Driver.pull_out]
  claim never uses Track.cut except [Driver.cut, Driver.pull_out]
  claim never uses Track.wind_back except [Driver.pull_out]
  claim if result.fault is none { result.track.in_machine <= geometry.blades }

  // **Each row gets as many pieces as it asks for and never more,** unless it was given up or a
  // fault stopped the line. Each piece that's counted as made is one stroke into the good bin.
  claim has_same_list(job, result.job)
  claim has_each_quantity(result)
  claim pieces_made(result.job) == good_cuts()

  // **Each accepted piece is of the wire that its row names.** That's the wire that was loaded
  // last, and every spool before that one was pulled out first.
  claim before Line.close_blades(stroke) {
    if stroke == :cut(:good) { is_piece_of_loaded_wire(job) }
  }

  claim before Line.load(_) { Line.pull_out.calls.size == Line.load.calls.size }
  claim never uses Line.load except [Driver.change_spool]

  // **Every scuff that the monitor finds is recorded as a flaw,** and no accepted piece touches it.
  claim has_every_scuff(result.track, Line.feed.calls, Monitor.measure.calls)
  claim before Line.close_blades(stroke) {
    if stroke == :cut(:good) { is_piece_clear_of_scuffs() }
  }

  // **A fault is reported if the monitor found one,** and only then. After one, no tool is used.
  claim (result.fault is none) == has_had_no_fault()
  claim before Driver.do_due_actions(_) { has_had_no_fault() }
  claim never uses Line.stamp except [Driver.do_due_actions]
  claim never uses Line.close_blades except [Driver.do_due_actions]

  // **Wire is wound back only if that was asked for,** and never with a label or a scuff on it.
  claim before Line.pull_out(wound) {
    if wound > 0 { winds_back and can_wind_back(wound, geometry) }
  }

  claim before Line.pull_out(wound) { has_no_label_past(measured(Line.feed.calls) - wound) }
  claim before Line.pull_out(wound) {
    if wound > 0 { has_no_scuff_past(measured(Line.feed.calls) - wound) }
  }

  // The promises about scuffs and faults rest on these. The monitor is shown each cycle as it was,
  // and the driver is told all that the monitor finds.
  claim before Monitor.measure(_, speed, reading) { is_latest_cycle(speed, reading) }
  claim before Driver.observe(driver, measurement, _) { is_next_measurement(driver, measurement) }
  claim before Line.pull_out(_) { Driver.observe.calls.size == Monitor.measure.calls.size }

  first = Line.feed(0)
  var monitor = Monitor.new(first.wheel)
  var driver = Driver {
    geometry,
    winds_back,
    job,
    accounts: Accounts.new(stock.shelves.size),
    stock,
  }

  if first.is_still { driver.change_spool() }

  var speed: Speed = 0
  loop {
    invariant driver.has_every_cut_queued() and has_same_list(old job, driver.job)
    invariant driver.geometry == geometry and pieces_made(driver.job) == good_cuts()
    invariant has_every_splice(driver.track, Line.feed.calls, geometry.detector)
    invariant has_every_scuff(driver.track, Line.feed.calls, Monitor.measure.calls)
    invariant (driver.fault is none) == has_had_no_fault()
    invariant driver.track.at_wheel == measured(Line.feed.calls)
    invariant driver.track.wound == wound_back() and driver.winds_back == winds_back
    invariant has_every_label(driver.track)
    invariant has_no_scuff_past(driver.track.blemishes.marked_to)
    invariant Driver.observe.calls.size == Monitor.measure.calls.size
    invariant driver.spool is not none or speed == 0
    invariant Line.load.calls.size
      == Line.pull_out.calls.size + if driver.spool is none { 0 } else { 1 }
    invariant if driver.spool is some(spool) {
      last Line.load(loaded) returned _ and loaded == spool
    }

    // The driver's own claim about this takes a long search to carry round the loop.
    invariant has_each_good_length(driver.accounts, driver.job, driver.track, driver.spool)

    invariant Line.feed.calls.last()?.result is some(latest) and latest.wheel == monitor.wheel

    reading = Line.feed(speed)
    spec earlier = driver.track
    driver.observe(monitor.measure(speed, reading), reading.saw_splice)

    // Without these steps, the invariants about splices and scuffs take a long search.
    proof keeps_every_splice(earlier, driver.track, Line.feed.calls, geometry.detector)
    proof keeps_every_scuff(earlier, driver.track, Line.feed.calls, Monitor.measure.calls)

    // After a fault the wire may not be where the driver thinks, so no tool is used again.
    if speed == 0 and driver.fault is not none { break }
    if speed == 0 and reading.is_still {
      // The claims about where a piece is cut are far quicker to prove with this step.
      prove driver.track.at_wheel == measured(Line.feed.calls) and driver.geometry == geometry
      driver.do_due_actions()

      // The last wire stays in the machine, unless it's wound back.
      if driver.is_finished() {
        wound = driver.length_to_wind_back(reading.has_wire)
        if wound > 0 { driver.pull_out(wound) }
        break
      }

      if not reading.has_wire or driver.is_wire_finished() {
        driver.change_spool(driver.length_to_wind_back(reading.has_wire))
      }
    }

    speed = driver.next_speed(speed, reading.has_wire)
  }

  var accounts = copy driver.accounts
  if driver.spool is some(spool) { accounts.enter(spool, driver.track.ledger()) }
  Outcome { job: driver.job, track: driver.track, accounts, fault: driver.fault }
}

// In these terms, "the piece" is the one that the track accepted at its latest cut. A term about it
// is false if that cut was scrap, so nothing else goes in the good bin.

// Whether the piece ends at the blades, and it and the 5 mm behind it have passed the detector.
spec fn has_piece_passed_detector(geometry: Geometry) -> Bool {
  last Track.cut returned :good(piece)
    and piece.span.end == measured(Line.feed.calls) - geometry.blades
    and piece.span.end + 50 <= measured(Line.feed.calls) - geometry.detector
}

// Whether the piece is 5 mm clear of all wire that passed the detector as it saw a splice.
spec fn is_piece_clear_of_splices(geometry: Geometry) -> Bool {
  last Track.cut returned :good(piece) and every at in 1..Line.feed.calls.size {
    if saw_splice(Line.feed.calls[at]) {
      piece.span.end + 50 <= measured(Line.feed.calls[..at]) - geometry.detector
        or measured(Line.feed.calls[..at + 1]) - geometry.detector + 50 <= piece.span.start
    }
  }
}

// Whether the piece is 7 mm clear of all wire that passed the rollers as the monitor found a scuff.
spec fn is_piece_clear_of_scuffs() -> Bool {
  last Track.cut returned :good(piece)
    and Monitor.measure.calls.size == Line.feed.calls.size - 1
    and every at in 1..Line.feed.calls.size {
      if found_scuff(Monitor.measure.calls[at - 1]) {
        piece.span.end + 70 <= measured(Line.feed.calls[..at])
          or measured(Line.feed.calls[..at + 1]) + 70 <= piece.span.start
      }
    }
}

spec fn is_piece_of_loaded_wire(job: Job) -> Bool {
  last Track.cut returned :good(piece)
    and last Line.load(spool) returned _
    and job.rows.get(piece.ticket.row)?.row.wire == spool.wire
}

// Whether the label that was recorded last is all of this text, at 2 mm a character, ending at the
// marker. The text has to be that of the piece that it's recorded for.
spec fn is_label_recorded(text: Str, job: Job, geometry: Geometry) -> Bool {
  last Track.note_label(_, owner, span) returned _
    and span.end == measured(Line.feed.calls) - geometry.marker
    and span.start == span.end - 20 * text.char_count()
    and job.rows.get(owner.ticket.row)?.row.label == text
}

// Whether the rollers were last told to stop, and the drive answered that they were at rest.
spec fn is_feed_stopped() -> Bool {
  last Line.feed(speed) returned reading and speed == 0 and reading.is_still
}

spec fn wound_back() -> Int { Line.pull_out.calls.sum(call => call.args.wound) }

spec fn has_each_quantity(outcome: Outcome) -> Bool {
  every progress in outcome.job.rows {
    progress.made == progress.row.quantity
      or (progress.made < progress.row.quantity
        and (progress.is_given_up() or outcome.fault is not none))
  }
}

spec fn good_cuts() -> Int {
  Line.close_blades.calls.count(call => call.args.stroke == :cut(:good))
}

spec fn has_had_no_fault() -> Bool {
  every Monitor.measure returned measurement { measurement.fault is none }
}

// Whether this much wire is behind the blades, its spool hasn't run out, and there's been no fault.
spec fn can_wind_back(wound: Int, geometry: Geometry) -> Bool {
  last Line.feed(_) returned reading
    and reading.has_wire
    and wound <= geometry.blades
    and has_had_no_fault()
}

spec fn has_no_label_past(position: Int) -> Bool {
  every Track.note_label(_, _, span) returned _ { span.end <= position }
}

// Whether each scuff so far is 7 mm short of a position, or has left the line with its spool.
spec fn has_no_scuff_past(position: Int) -> Bool {
  after Driver.observe(driver, measurement, _) returned _ {
    if measurement.is_scuffed {
      Line.pull_out called or driver.track.at_wheel + 70 <= position
    }
  }
}

// Whether a track knows how far the labels reach.
spec fn has_every_label(track: Track) -> Bool {
  has_no_label_past(min(track.blemishes.marked_to, track.at_wheel))
}

spec fn is_latest_cycle(speed: Speed, reading: Reading) -> Bool {
  last Line.feed(turned) returned sensed and speed == turned and reading == sensed
}

// Whether this is what the monitor found last, and it brings the driver to where the wire is.
spec fn is_next_measurement(driver: Driver, measurement: Measurement) -> Bool {
  last Monitor.measure returned found
    and measurement == found
    and driver.track.at_wheel + measurement.counts == measured(Line.feed.calls)
}
