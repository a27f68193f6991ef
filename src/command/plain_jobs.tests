// The lists and lines that the command accepts, and the report and the log that it prints.
import server/scenarios { CommandResult, run_command, start_command, write_file }
import ../main { flawless, header, list, logged, printed, transcript, wire_header, with_tool }
import ../printer

test "a list is read from a file or standard input, and reported" with scenarios {
  expected = """
    label  length mm  wanted  made  spoiled
    GND       1200.5       3     3        0
    K1-4          80      10    10        0

    wire             counts  meters
    good pieces       44015  4.4015
    scrap                 0  0.0000
    in the machine    15000  1.5000
    measured in all   59015  5.9015

    Made 13 of 13 pieces from 1 spool in 0:00:06 of line time.

    """

  with_tool(() => {
    expect run_command("list.csv {flawless}") == CommandResult { stdout: expected }
    expect run_command(flawless, input: list) == CommandResult { stdout: expected }
  })
}

test "a spreadsheet's list is read, and a piece has two labels only if they fit" with scenarios {
  with_tool(() => {
    columns = "\u{feff}Quantity, Label ,note,TAIL_STRIP_MM,lead_strip_mm,length_mm\r\n"
    rows = "1,\"A,1\",one label,,,26\r\n0,SPARE,,,,500\r\n,,,,,\r\n1,\"A,1\",two labels,,,27\r\n1, GND ,shortest,6,6,28\r\n"
    write_file("list.csv", "{columns}{rows}")
    result = run_command("list.csv --log {flawless}")
    expect logged(result, "label")
      == ["A,1 at 0.0000 m", "A,1 at 0.0260 m", "A,1 at 0.0260 m", "GND at 0.0530 m"]
    expect result == transcript("shortest_pieces")
  })
}

test "honest notes, a wire number and several slips are still accepted" with scenarios {
  input = """
    label,wire,length_mm,quantity,lead_strip_mm,tail_strip_mm,wire no,note
    A,red,1000,2,,,17,"door, left, front, upper, inner, 1, 2, 3"
    B,black,800,1,,,18,"1, 2, 3, 4,
    5, 6, 7"

    """

  with_tool(() => {
    result = run_command("{flawless} --slip-at-mm 500 --slip-at-mm 1200", input: input)
    expect result.stdout.contains("by slips: 2\nMade 3 of 3 pieces from 2 spools")
    expect result == transcript("honest_notes")
  })
}

test "the stations can be moved, and rows that share a label are kept apart" with scenarios {
  with_tool(() => {
    options =
      "--log {flawless} --marker-mm 250 --detector-mm 600 --blades-mm 800 --splice-at-mm 350"
    result = run_command(options, input: "{header}A,300,1,5,\nΩ1,200,1,,\nA,21,1,,\n")
    expect printed(result)[0] == "0.2620 m label A at 0.0000 m"
    expect printed(result).has("0.9505 m spoil Ω1 at 0.3000 m (splice)")
    expect printed(result).has("1.1000 m accept A at 0.0000 m")
    expect printed(result).has("A 300 1 1 0") and printed(result).has("A 21 1 1 0")
    expect result == transcript("moved_stations")
  })
}

test "stations may be from 50 mm to 10 m past the wheel" with scenarios {
  with_tool(() => {
    result = run_command("list.csv {flawless} --detector-mm 50 --marker-mm 50 --blades-mm 10000")
    expect result.exit_code == 0 and result.stdout.contains("in the machine   100000  10.0000")
  })
}

test "the log shows each action at the length fed so far" with scenarios {
  // The splice reaches the detector at 250 mm, and the first spool ends 50.5 mm too soon.
  expected = [
    "    0.2505 m  spoil   A at 0.0000 m (splice)",
    "    0.6625 m  label   A at 0.2505 m",
    "    0.9455 m  label   A at 0.2505 m",
    "    1.7505 m  scrap   250.5 mm at 0.0000 m",
    "    1.7555 m  strip   A at 0.2505 m",
    "    2.0000 m  spoil   A at 0.2505 m (spool change)",
    "    2.0000 m  scrap   1749.5 mm at 0.2505 m",
    "    2.0000 m  load    a new spool",
    "    2.4170 m  label   A at 2.0050 m",
    "    2.7000 m  label   A at 2.0050 m",
    "    3.5050 m  scrap   5 mm at 2.0000 m",
    "    3.5100 m  strip   A at 2.0050 m",
    "    3.8050 m  accept  A at 2.0050 m",
  ]

  with_tool(() => {
    options = "{flawless} --splice-at-mm 100 --spool-m 2"
    report = run_command(options, input: "{header}A,300,1,5,\n").stdout
    expect run_command("--log {options}", input: "{header}A,300,1,5,\n")
      == CommandResult { stdout: "{expected.join("\n")}\n\n{report}" }
  })
}

test "a log of several batches is the same with --stock-out as without" with scenarios {
  with_tool(() => {
    input = "{wire_header}A,red,20,300,,\n"
    plain = run_command("--log --stock stock.csv", input: input)
    expect plain.stdout.size > 2 * printer.batch_bytes
    expect run_command("--log --stock stock.csv --stock-out next.csv", input: input) == plain
  })
}

test "a report that can't be written isn't taken for success" with scenarios {
  with_tool(() => {
    tool = start_command(flawless, piped_input: list, has_piped_output: true)
    tool.close_output()
    tool.close_input()
    expect tool.wait_for_exit(1s) == 3
    expect tool.stderr().starts_with("wirecut: the report was lost: ")
  })
}
