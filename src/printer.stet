// Prints the log, as the driver notes each event.
import io
import ./inputs { Inputs }
import ./journal { Event, Journal }
import ./report

pub const batch_bytes = 8192

// An ordinary print ends the program if its reader has gone. A run that has a stock to save has to
// finish, so it writes its log in batches, and goes on if one is lost.
pub type Printer {
  is_on: Bool,
  must_finish: Bool,
  inputs: Inputs,
  batch: Text = "",
  pub readonly failure: io.Error? = none,
}

pub fn Printer.new(take inputs: Inputs, is_on: Bool, must_finish: Bool) -> Printer {
  Printer { is_on, must_finish, inputs }
}

fn Printer.print(edit self, text: Str) {
  if not @must_finish { return Console.print(text) }
  @batch.add("{text}\n")
  if @batch.size >= batch_bytes { @flush() }
}

fn Printer.flush(edit self) {
  if @failure is none and not @batch.is_empty() {
    io.write_stdout(@batch) catch e { @failure = e }
  }

  @batch.clear()
}

// Ends the log with the blank line that sets it off from the report.
pub fn Printer.finish(edit self) {
  if @is_on { @print("") }
  @flush()
}

pub Printer is Journal {
  fn note(edit self, at_wheel: Int, event: Event) -> Journal.note {
    if @is_on and report.event_line(at_wheel, event, @inputs) is some(text) { @print(text) }
    :noted
  }
}
