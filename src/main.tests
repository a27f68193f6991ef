// These tests run the real main, with fake files and streams.
import server/scenarios { CommandResult, read_file, run_command, start_command, write_file }

pub const header: Str = "label,length_mm,quantity,lead_strip_mm,tail_strip_mm\n"

pub const list: Str =
  "label,length_mm,quantity,lead_strip_mm,tail_strip_mm\nGND,1200.5,3,6,6\nK1-4,80,10,4,\n"

pub const wire_header: Str = "label,wire,length_mm,quantity,lead_strip_mm,tail_strip_mm\n"

pub const flawless: Str = "--splice-every-m 0 --slip-every-m 0"

const red_list: Str = "label,wire,length_mm,quantity,lead_strip_mm,tail_strip_mm\nA,red,1000,2,,\n"

pub const small_stock: Str = "spool,wire,length_m\nR1,red,10\n"

pub const job_with_stock: Str = "red.csv {flawless} --stock stock.csv"

// Runs a scene on a disk that has list.csv, red.csv and stock.csv.
pub fn with_tool(scene: fn()) {
  files = [("list.csv", list.bytes), ("red.csv", red_list.bytes), ("stock.csv", small_stock.bytes)]
  scenarios.run(main, autostart: false, files: files, scene)
}

const transcripts = embed "command/transcripts/"

// A test first expects the few lines that it's about. It then compares the whole run with this,
// which has the output that's kept in command/transcripts/NAME.txt.
pub fn transcript(name: Str, exit_code: Int = 0) -> CommandResult {
  file = transcripts.first_where(file => file.0 == "{name}.txt") else panic("no transcript {name}")
  CommandResult { exit_code, stdout: file.1.utf8_lossy() }
}

// The lines that a run printed, with one space between their words.
pub fn printed(result: CommandResult) -> List<Text> {
  result.stdout.lines().map(line => line.words().list().join(" "))
}

// What the log says of each action of one kind, such as "load".
pub fn logged(result: CommandResult, action: Str) -> List<Text> {
  printed(result).filter_map(line => Text(try line.cut_text(" m {action} ").1))
}

test "a list is read from a file or standard input, and reported" with scenarios {
  expected = """
    label  length mm  wanted  made  spoiled
    GND       1200.5       3     3        0
    K1-4          80      10    10        0

    wire             counts  meters
    good pieces       44015  4.4015
    scrap                 0  0.0000
    in the machine    15000  1.5000
    measured in all   59015  5.9015

    Made 13 of 13 pieces from 1 spool in 0:00:06 of line time.

    """

  with_tool(() => {
    expect run_command("list.csv {flawless}") == CommandResult { stdout: expected }
    expect run_command(flawless, input: list) == CommandResult { stdout: expected }
  })
}

test "a spliced piece is remade, or reported missing once it's out of tries" with scenarios {
  with_tool(() => {
    remade = run_command("list.csv {flawless} --splice-at-mm 500")
    expect remade.exit_code == 0
    expect remade.stdout.contains("Pieces spoiled by splices: 1\nMade 13 of 13")

    short = run_command("list.csv {flawless} --splice-at-mm 1500 --tries 1")
    expect short.exit_code == 1
    expect short.stdout.contains(
      "Gave up on GND after 1 try at one piece: 2 missing\nMade 11 of 13"
    )
  })
}

test "a slip is recovered from, and a jam is reported" with scenarios {
  with_tool(() => {
    slipped = run_command("list.csv {flawless} --slip-at-mm 500")
    expect slipped.exit_code == 0
    expect slipped.stdout.contains("Pieces spoiled by slips: 1\nMade 13 of 13")

    jammed = run_command("list.csv {flawless} --jam-at-mm 3000")
    expect jammed.exit_code == 1
    expect jammed.stdout.contains("the rollers turn but the wire doesn't move\nMade 1 of 13")
  })
}

test "a last piece that's given up is reported as scrap" with scenarios {
  with_tool(() => {
    options = "{flawless} --splice-at-mm 40000 --tries 1"
    result = run_command(options, input: "{header}A,50000,1,,\n")
    expect result.exit_code == 1

    // The splice reaches the detector at 40.15 m, and the line then brakes.
    expect result.stdout.contains("""
      good pieces           0   0.0000
      scrap            386940  38.6940
      in the machine    15000   1.5000
      measured in all  401940  40.1940
      """)
  })
}

test "a seed repeats a run on bad wire" with scenarios {
  with_tool(() => {
    command = "list.csv --splice-every-m 3 --slip-every-m 2 --seed"
    first = run_command("{command} 1")
    expect first.stdout.contains("by splices") and first.stdout.contains("by slips")
    expect run_command("{command} 1") == first and run_command("{command} 2") != first
  })
}

test "the log shows each action at the length fed so far" with scenarios {
  // The splice reaches the detector at 250 mm, and the first spool ends 50.5 mm too soon.
  expected = [
    "    0.2505 m  spoil   A at 0.0000 m (splice)",
    "    0.6625 m  label   A at 0.2505 m",
    "    0.9455 m  label   A at 0.2505 m",
    "    1.7505 m  scrap   250.5 mm at 0.0000 m",
    "    1.7555 m  strip   A at 0.2505 m",
    "    2.0000 m  spoil   A at 0.2505 m (spool change)",
    "    2.0000 m  scrap   1749.5 mm at 0.2505 m",
    "    2.0000 m  load    a new spool",
    "    2.4170 m  label   A at 2.0050 m",
    "    2.7000 m  label   A at 2.0050 m",
    "    3.5050 m  scrap   5 mm at 2.0000 m",
    "    3.5100 m  strip   A at 2.0050 m",
    "    3.8050 m  accept  A at 2.0050 m",
  ]

  with_tool(() => {
    options = "{flawless} --splice-at-mm 100 --spool-m 2"
    report = run_command(options, input: "{header}A,300,1,5,\n").stdout
    expect run_command("--log {options}", input: "{header}A,300,1,5,\n")
      == CommandResult { stdout: "{expected.join("\n")}\n\n{report}" }
  })
}

test "the stations can be moved, and rows that share a label are kept apart" with scenarios {
  expected = """
        0.2620 m  label   A at 0.0000 m
        0.5450 m  label   A at 0.0000 m
        0.5590 m  label   Ω1 at 0.3000 m
        0.7450 m  label   Ω1 at 0.3000 m
        0.7570 m  label   A at 0.5000 m
        0.7660 m  label   A at 0.5000 m
        0.8050 m  strip   A at 0.0000 m
        0.9505 m  spoil   Ω1 at 0.3000 m (splice)
        1.1000 m  accept  A at 0.0000 m
        1.2095 m  label   Ω1 at 0.9505 m
        1.3000 m  scrap   200 mm at 0.3000 m
        1.3210 m  accept  A at 0.5000 m
        1.3955 m  label   Ω1 at 0.9505 m
        1.7505 m  scrap   429.5 mm at 0.5210 m
        1.9505 m  accept  Ω1 at 0.9505 m

    label  length mm  wanted  made  spoiled
    A            300       1     1        0
    Ω1           200       1     1        1
    A             21       1     1        0

    wire             counts  meters
    good pieces        5210  0.5210
    scrap              6295  0.6295
    in the machine     8000  0.8000
    measured in all   19505  1.9505

    Pieces spoiled by splices: 1
    Made 3 of 3 pieces from 1 spool in 0:00:01 of line time.

    """

  with_tool(() => {
    options =
      "--log {flawless} --marker-mm 250 --detector-mm 600 --blades-mm 800 --splice-at-mm 350"
    input = "{header}A,300,1,5,\nΩ1,200,1,,\nA,21,1,,\n"
    expect run_command(options, input: input) == CommandResult { stdout: expected }
  })
}

test "stations may be from 50 mm to 10 m past the wheel" with scenarios {
  with_tool(() => {
    result = run_command("list.csv {flawless} --detector-mm 50 --marker-mm 50 --blades-mm 10000")
    expect result.exit_code == 0 and result.stdout.contains("in the machine   100000  10.0000")
  })
}

test "a piece has 10 tries by default" with scenarios {
  with_tool(() => {
    result = run_command("--splice-every-m 1 --slip-every-m 0", input: "{header}A,90000,1,,\n")
    expect result.exit_code == 1
    expect result.stdout.contains(
      "splices: 10\nGave up on A after 10 tries at one piece: 1 missing"
    )
  })
}

test "a report that can't be written isn't taken for success" with scenarios {
  with_tool(() => {
    tool = start_command(flawless, piped_input: list, has_piped_output: true)
    tool.close_output()
    tool.close_input()
    expect tool.wait_for_exit(1s) == 3
    expect tool.stderr().starts_with("wirecut: the report was lost: ")
  })
}

test "a log of several batches is the same with --stock-out as without" with scenarios {
  with_tool(() => {
    input = "{wire_header}A,red,20,300,,\n"
    plain = run_command("--log --stock stock.csv", input: input)
    expect plain.stdout.size > 2 * log_batch_bytes
    expect run_command("--log --stock stock.csv --stock-out next.csv", input: input) == plain
  })
}

test "honest notes, a wire number and several slips are still accepted" with scenarios {
  expected = """
    label  wire   length mm  wanted  made  spoiled
    A      red         1000       2     2        2
    B      black        800       1     1        0

    wire             counts  meters
    good pieces       28000  2.8000
    scrap             27120  2.7120
    in the machine    15000  1.5000
    measured in all   70120  7.0120

    wire   good m  scrap m  in machine m  measured m
    red    2.0000   2.7070        0.0000      4.7070
    black  0.8000   0.0050        1.5000      2.3050

    Pieces spoiled by slips: 2
    Made 3 of 3 pieces from 2 spools in 0:01:33 of line time.

    """

  input = """
    label,wire,length_mm,quantity,lead_strip_mm,tail_strip_mm,wire no,note
    A,red,1000,2,,,17,"door, left, front, upper, inner, 1, 2, 3"
    B,black,800,1,,,18,"1, 2, 3, 4,
    5, 6, 7"

    """

  with_tool(() => {
    expect run_command("{flawless} --slip-at-mm 500 --slip-at-mm 1200", input: input)
      == CommandResult { stdout: expected }
  })
}

test "splices and slips add up, and a repeated flag is harmless" with scenarios {
  with_tool(() => {
    flaws = "--splice-at-mm 100 --slip-at-mm 900 --splice-at-mm 1300 --slip-at-mm 2100"
    command = "{job_with_stock} {flaws} --log --wind-back"
    once = run_command(command)
    expect once.stdout.contains("by splices: 2\nPieces spoiled by slips: 2\n")
    expect run_command("{command} --wind-back --log") == once
  })
}
