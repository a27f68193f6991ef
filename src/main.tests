// Helpers for the tests in command/, which has a file for each subject. Those run the real main,
// with fake files and streams.
import server/scenarios { CommandResult }

pub const header: Str = "label,length_mm,quantity,lead_strip_mm,tail_strip_mm\n"

pub const list: Str =
  "label,length_mm,quantity,lead_strip_mm,tail_strip_mm\nGND,1200.5,3,6,6\nK1-4,80,10,4,\n"

pub const wire_header: Str = "label,wire,length_mm,quantity,lead_strip_mm,tail_strip_mm\n"

pub const flawless: Str = "--splice-every-m 0 --slip-every-m 0"

const red_list: Str = "label,wire,length_mm,quantity,lead_strip_mm,tail_strip_mm\nA,red,1000,2,,\n"

pub const small_stock: Str = "spool,wire,length_m\nR1,red,10\n"

pub const job_with_stock: Str = "red.csv {flawless} --stock stock.csv"

// Runs a scene on a disk that has list.csv, red.csv and stock.csv.
pub fn with_tool(scene: fn()) {
  files = [("list.csv", list.bytes), ("red.csv", red_list.bytes), ("stock.csv", small_stock.bytes)]
  scenarios.run(main, autostart: false, files: files, scene)
}

const transcripts = embed "command/transcripts/"

// A test first expects the few lines that it's about. It then compares the whole run with this,
// which has the output that's kept in command/transcripts/NAME.txt.
pub fn transcript(name: Str, exit_code: Int = 0) -> CommandResult {
  file = transcripts.first_where(file => file.0 == "{name}.txt") else panic("no transcript {name}")
  CommandResult { exit_code, stdout: file.1.utf8_lossy() }
}

// The lines that a run printed, with one space between their words.
pub fn printed(result: CommandResult) -> List<Text> {
  result.stdout.lines().map(line => line.words().list().join(" "))
}

// What the log says of each action of one kind, such as "load".
pub fn logged(result: CommandResult, action: Str) -> List<Text> {
  log = printed(result).filter(line => line.get(0)?.is_digit() == true)
  log.filter_map(line => Text(try line.cut_text(" m {action} ").1))
}
