// wirecut [OPTIONS] [LIST]
//
// Reads a cutting list, runs it on a simulated line, and prints a report.
import cli
import io
import ./defects { Defect, Defects, Scatter }
import ./driver
import ./inputs { Inputs, Wires }
import ./job { Job, Tries }
import ./journal { Journal }
import ./line { Geometry, Line }
import ./printer { Printer }
import ./report
import ./sheet { Mistake }
import ./simulator { Simulator }
import ./stock { Count, Stock }
import ./units { Millimeters, counts, counts_per_meter, counts_per_mm }

const default_spool_m = 1000

type StationMm = Int
  where line.min_distance / counts_per_mm <= it <= line.max_distance / counts_per_mm

type SpoolMeters = Int where 1 <= it <= 100_000
type GapMeters = Int where 0 <= it <= 100_000

// Cuts, labels and strips the wires in a cutting list, on a simulated line. LIST is a CSV file with
// the columns label, length_mm, quantity, lead_strip_mm and tail_strip_mm, and perhaps wire. A
// stock is a CSV file with the columns spool, wire and length_m.
data Options {
  list: cli.FileOrDash?,  // the cutting list, or standard input if there's none
  log: Bool,  // print each action as it happens, before the report
  detector_mm: StationMm = 150,  // distance from the wheel to the splice detector
  marker_mm: StationMm = 400,  // distance from the wheel to the marker
  blades_mm: StationMm = 1500,  // distance from the wheel to the blades
  tries: Tries = 10,  // give up on a row after this many tries at one piece
  stock: cli.File?,  // the spools on the shelf, for a list with a wire column
  stock_out: cli.File?,  // write what's left of the stock here, which may be the same file
  spool_m: SpoolMeters?,  // meters of wire on each spool, if not 1000
  spools: Count?,  // how many spools each wire has, if they can run out
  wind_back: Bool,  // wind each finished wire's last stretch back onto its spool
  splice_every_m: GapMeters = 250,  // average meters between random splices, or 0 for none
  slip_every_m: GapMeters = 100,  // average meters between random slips, or 0 for none
  seed: Int = 1,  // chooses the random splices and slips
  splice_at_mm: List<Millimeters>,  // put a splice this far along the wire
  slip_at_mm: List<Millimeters>,  // make the rollers slip by 10 mm there
  jam_at_mm: Millimeters?,  // jam the wire there
}
  where detector_mm + line.flaw_margin / counts_per_mm <= blades_mm,
    "the splice detector must come at least 5 mm before the blades",
    marker_mm < blades_mm, "the marker must come before the blades",
    stock is none or (spool_m is none and spools is none),
    "--stock can't be used with --spool-m or --spools",
    stock_out is none or stock is not none, "--stock-out needs --stock"

Options is cli.Cli {
  list as "LIST", stock as "--stock FILE", stock_out as "--stock-out FILE"
}

fn Options.geometry(self) -> Geometry {
  Geometry {
    detector: @detector_mm * counts_per_mm,
    marker: @marker_mm * counts_per_mm,
    blades: @blades_mm * counts_per_mm,
  }
}

fn Options.defects(self) -> Defects {
  var listed = @splice_at_mm.map(at => Defect { position: counts(at), kind: :splice })
  for at in @slip_at_mm {
    listed.push(Defect { position: counts(at), kind: :slip(10 * counts_per_mm) })
  }

  if @jam_at_mm is some(at) { listed.push(Defect { position: counts(at), kind: :jam }) }
  scatter = Scatter {
    seed: @seed,
    splice_gap: @splice_every_m * counts_per_meter,
    slip_gap: @slip_every_m * counts_per_meter,
  }

  Defects.new(listed, scatter)
}

fn Options.spools_for(self, wires: Wires) -> Stock {
  if wires is :stocked(names, file) { return Stock.new(wires.count(), file.lots(names)) }
  Stock.uniform(wires.count(), (@spool_m else default_spool_m) * counts_per_meter, @spools)
}

// Fails if --stock-out leads to the file that was named as the list, or if that can't be told.
fn protect_list(options: Options) {
  list = options.list?.path() else return
  out = options.stock_out else return
  if io.is_same_file(list, out.path()) {
    fail Mistake { message: "--stock-out is the same file as the cutting list" }
  }
}

fn read_inputs(options: Options) -> Inputs {
  // A --stock-out that can't be looked up doesn't stop the run. `save_stock` asks again.
  protect_list(options) catch io.Error(_) {}

  inputs.read(options.list?.path(), options.stock)
}

// Writes the stock for the next job, if that was asked for. Returns false if it couldn't.
fn save_stock(options: Options, wires: Wires, outcome: driver.Outcome) -> Bool {
  out = options.stock_out else return true
  :stocked(_, file) = wires else panic("--stock-out needs --stock")
  {
    protect_list(options)
    io.save_or_print(out.path(), add => add(file.text_after(outcome.accounts.draws)))
  } catch e {
    io.print_error("wirecut: the stock wasn't written: {e}")
    return false
  }

  true
}

fn main() -> u8 {
  // The line runs once, on the list that was read.
  claim driver.run.calls.size <= 1
  claim before driver.run(job, _, _) {
    last inputs.read_list returned list and job.rows.map(progress => progress.row) == list.rows
  }

  // **After a run, the exit code is 0 only if every piece was made,** and 1 only if some are
  // missing.
  claim if result == 0 and driver.run called {
    last driver.run returned outcome
      and every progress in outcome.job.rows { progress.made == progress.row.quantity }
  }

  claim if result == 1 and driver.run called {
    last driver.run returned outcome
      and any progress in outcome.job.rows { progress.made < progress.row.quantity }
  }

  // Every run is followed by saving the stock, and the exit code is 3 if that failed.
  claim after driver.run(_, _, _) returned _ { save_stock called }
  claim before save_stock(_, _, _) { driver.run returned _ }
  claim if save_stock returned false { result == 3 }

  // **No file is written until it's known not to be the list that was named.**
  claim never uses files except [files.read, io.save_or_print]
  claim before io.save_or_print(out, _) {
    any cli.read<Options>(_, _, _, _, _) returned options {
      if options.list?.path() is some(list) and out is some(target) {
        io.is_same_file(list, target) returned false
      }
    }
  }

  options = cli.read<Options>("wirecut", reject_repeats: true) catch e { return cli.report(e) }
  inputs = read_inputs(options) catch e { return io.report(2, "wirecut: {e}") }

  job = Job.new(inputs.rows, inputs.wires.count(), options.tries)
  var machine = Simulator.new(options.geometry(), options.defects())
  var printer = Printer(inputs, is_on: options.log, must_finish: options.stock_out is not none)
  outcome = with Line = edit machine, Journal = edit printer {
    driver.run(job, options.spools_for(inputs.wires), options.geometry(), options.wind_back)
  }

  printer.finish()

  // The stock is saved whether or not the log and the report reach anyone.
  is_stock_saved = save_stock(options, inputs.wires, outcome)
  if printer.failure is some(e) { return io.report(3, "wirecut: the log was lost: {e}") }

  line_time = Duration.from_ms(machine.cycles)
  text = report.text(outcome, inputs.wires, line_time, machine.spools_used, options.wind_back)
  io.write_stdout(text) catch e { return io.report(3, "wirecut: the report was lost: {e}") }

  if not is_stock_saved { return 3 }
  if outcome.job.is_complete() { 0 } else { 1 }
}
