// Words the events and the result of a run.
import unicode
import ./accounts { Accounts, Ledger }
import ./cutting_list { Row }
import ./driver { Outcome }
import ./inputs { Inputs, Wires }
import ./job { Cause, Job }
import ./journal { Event }
import ./line { Fault }
import ./stock { Spool }
import ./stock_file { StockFile }
import ./track { Piece }
import ./units { Span, meters_text, mm_text }

fn pieces_table(job: Job, wire_names: [Text]?) -> Text {
  var lines: List<List<Text>> = [["label", "length mm", "wanted", "made", "spoiled"]]
  var alignments: List<unicode.Align> = [:left, :right, :right, :right, :right]
  if wire_names is not none {
    lines[0].insert(1, "wire")
    alignments.insert(1, :left)
  }

  for progress in job.rows {
    row = progress.row
    var cells: List<Text> = [
      row.label,
      mm_text(row.length),
      "{row.quantity}",
      "{progress.made}",
      "{progress.spoiled}",
    ]

    if wire_names is some(names) { cells.insert(1, names[row.wire]) }
    lines.push(cells)
  }

  unicode.format_table(lines, alignments)
}

fn ledger_line(name: Str, length: Int) -> List<Text> { [name, "{length}", meters_text(length)] }

fn ledger_table(ledger: Ledger) -> Text {
  lines: List<List<Text>> = [
    ["wire", "counts", "meters"],
    ledger_line("good pieces", ledger.good),
    ledger_line("scrap", ledger.scrap),
    ledger_line("in the machine", ledger.in_machine),
    ledger_line("measured in all", ledger.fed),
  ]

  unicode.format_table(lines, [:left, :right, :right])
}

fn wires_table(accounts: Accounts, wire_names: [Text]) -> Text {
  var lines: List<List<Text>> = [["wire", "good m", "scrap m", "in machine m", "measured m"]]
  for wire, ledger in accounts.by_wire {
    lines.push([
      wire_names[wire],
      meters_text(ledger.good),
      meters_text(ledger.scrap),
      meters_text(ledger.in_machine),
      meters_text(ledger.fed),
    ])
  }

  unicode.format_table(lines, [:left, :right, :right, :right, :right])
}

fn spools_table(accounts: Accounts, wire_names: [Text], file: StockFile) -> Text {
  var lines: List<List<Text>> = [["spool", "wire", "fed m", "left m"]]
  for draw in accounts.draws {
    spool = draw.spool
    lines.push([
      file.name_of(spool),
      wire_names[spool.wire],
      meters_text(draw.fed),
      meters_text(spool.length - draw.fed),
    ])
  }

  unicode.format_table(lines, [:left, :left, :right, :right])
}

fn summary(job: Job, line_time: Duration, spools_used: Int) -> Text {
  made = job.rows.sum(progress => progress.made)
  wanted = job.rows.sum(progress => progress.row.quantity)
  seconds = line_time.seconds()
  clock = "{seconds / 3600}:{(seconds / 60 % 60).zero_pad(2)}:{(seconds % 60).zero_pad(2)}"
  spools = spools_used.with_noun("spool", "spools")
  "Made {made.with_commas()} of {wanted.with_noun("piece", "pieces")} from {spools} in {clock} of line time.\n"
}

table cause_text(cause: Cause) -> Str {
  :splice       => "splices"
  :slip         => "slips"
  :spool_change => "spool changes"
}

table fault_text(fault: Fault) -> Str {
  :jammed          => "the rollers turn but the wire doesn't move"
  :wheel_disagrees => "the wheel moved in a way that the rollers didn't"
  :never_settled   => "the rollers didn't come to rest"
}

fn troubles(job: Job, fault: Fault?) -> Text {
  var lines = ""
  for cause in Cause.all {
    if job.spoiled_by.get(cause) is some(count) {
      lines.add("Pieces spoiled by {cause_text(cause)}: {count}\n")
    }
  }

  tries = job.max_tries.with_noun("try", "tries")
  for progress in job.rows {
    label = progress.row.label
    missing = progress.row.quantity - progress.made
    match progress.given_up {
      some(:out_of_tries) =>
        lines.add("Gave up on {label} after {tries} at one piece: {missing} missing\n")
      some(:no_spool) => lines.add("No spool left for {label}: {missing} missing\n")
      none => {}
    }
  }

  if fault is some(reason) { lines.add("Stopped early: {fault_text(reason)}\n") }
  lines
}

pub fn text(
  outcome: Outcome,
  wires: Wires,
  line_time: Duration,
  spools_used: Int,
  winds_back: Bool,
) -> Text {
  Outcome { job, accounts, .. } = outcome
  ledger = ledger_table(outcome.track.ledger())
  var parts: List<Text> = match wires {
    :unnamed => [pieces_table(job, none), ledger]
    :named(names) => [pieces_table(job, names), ledger, wires_table(accounts, names)]
    :stocked(names, file) => [
      pieces_table(job, names),
      ledger,
      wires_table(accounts, names),
      spools_table(accounts, names, file),
    ]
  }

  wound = if winds_back { "Wound back {meters_text(outcome.track.wound)} m of wire.\n" } else { "" }
  parts.push(troubles(job, outcome.fault) + wound + summary(job, line_time, spools_used))
  parts.join("\n")
}

// A piece is told from others in its row by where it starts along the wire.
fn piece_text(piece: Piece, rows: [Row]) -> Text {
  "{rows[piece.ticket.row].label} at {meters_text(piece.span.start)} m"
}

fn span_text(span: Span) -> Text { "{mm_text(span.length())} mm at {meters_text(span.start)} m" }

// A list with no wire column has only its spool changes logged.
fn load_text(spool: Spool, is_first: Bool, wires: Wires) -> Text? {
  match wires {
    :unnamed => if is_first { none } else { "a new spool" }
    :named(names) => names[spool.wire]
    :stocked(names, file) => "{names[spool.wire]} from {file.name_of(spool)}"
  }
}

// Returns none for an event that the log leaves out.
pub fn event_line(at_wheel: Int, event: Event, inputs: Inputs) -> Text? {
  rows = inputs.rows
  what = match event {
    :labeled(piece) => "label   {piece_text(piece, rows)}"
    :stripped(piece) => "strip   {piece_text(piece, rows)}"
    :accepted(piece) => "accept  {piece_text(piece, rows)}"
    :spoiled(piece, cause) => "spoil   {piece_text(piece, rows)} ({cause.name.replace("_", " ")})"
    :scrapped(span) => "scrap   {span_text(span)}"
    :wound(span) => "wind    {span_text(span)}"
    :loaded(spool, is_first) => "load    {try load_text(spool, is_first, inputs.wires)}"
  }

  "{meters_text(at_wheel).pad_start(10)} m  {what}"
}
