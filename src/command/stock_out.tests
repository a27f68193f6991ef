// --stock-out, which writes the stock for the next job. What it refuses is in refusals.tests.
import server/scenarios { read_file, run_command, start_command, write_file }
import ../main {
  flawless, job_with_stock, logged, printed, small_stock, transcript, wire_header, with_tool,
}

test "the next job starts from the stock that the last one left" with scenarios {
  with_tool(() => {
    write_file(
      "stock.csv",
      """
        spool,wire,length_m,shelf
        K1,2.5 black,50,A1
        R1,0.5 red,3.5049,A2
        R2,0.5 red,6.5,A2
        B1,0.35 blue,12,B4
        R3,0.5 red,3.505,A3
        R4,0.5 red,100,A3

        """,
    )

    // R1 is one count too short for an IGN, and R3 is just long enough.
    options = "--log {flawless} --tries 1 --stock stock.csv --stock-out stock.csv"
    input = "{wire_header}IGN,0.5 red,2000,4,,\nGND,2.5 black,1200,1,,\n"
    first = run_command(options, input: input)
    expect logged(first, "load")
      == ["0.5 red from R2", "0.5 red from R3", "0.5 red from R4", "2.5 black from K1"]
    expect first == transcript("stock_first_job")

    expect read_file("stock.csv") == """
      spool,wire,length_m,shelf
      K1,2.5 black,47.2950,A1
      R1,0.5 red,3.5049,A2
      R2,0.5 red,0.0000,A2
      B1,0.35 blue,12.0000,B4
      R3,0.5 red,0.0000,A3
      R4,0.5 red,96.4950,A3

      """

    next_input = "{wire_header}HORN,0.5 red,1500,10,6,6\nGND,2.5 black,1200,5,,\n"
    next = run_command("{flawless} --stock stock.csv", input: next_input)
    expect printed(next).has("R1 0.5 red 3.5049 0.0000")
    expect printed(next).has("R4 0.5 red 15.0050 81.4900")
    expect next == transcript("stock_next_job")
  })
}

test "the stock is written after a fault too, and only where it's asked for" with scenarios {
  with_tool(() => {
    expect run_command("{job_with_stock} --stock-out next.csv --jam-at-mm 2000.5").exit_code == 1
    expect read_file("next.csv") == "spool,wire,length_m\nR1,red,7.9995\n"
    expect read_file("stock.csv") == small_stock
  })
}

test "a stock that can't be written stays whole, and the report is still printed" with scenarios {
  with_tool(() => {
    command = "{job_with_stock}{each("", " --jam-at-mm 2000")}"
    report = run_command(command).stdout
    scenarios.main_host().edit_disk(disk => { disk.free_bytes = 0 })
    result = run_command("{command} --stock-out stock.csv")
    expect result.exit_code == 3 and result.stdout == report
    expect result.stderr.starts_with("wirecut: the stock wasn't written: \"stock.csv\": ")
    expect read_file("stock.csv") == small_stock
  })
}

test "a --stock-out in a missing folder exits with 3, after the whole report" with scenarios {
  with_tool(() => {
    write_file("stock.csv", "spool,wire,length_m\nR1,red,10.0000\n")
    options = "{flawless} --stock stock.csv --stock-out missing/next.csv"
    result = run_command(options, input: "{wire_header}A,red,1000,2,,\n")
    expect result.exit_code == 3
    expect result.stderr
      == "wirecut: the stock wasn't written: \"missing/next.csv\": no such file or folder\n"
    expect result.stdout == transcript("stock_not_written").stdout
  })
}

test "a kill, a power cut or a failing disk leaves the old stock or the new one" with scenarios {
  with_tool(() => scenarios.check_all_or_nothing("{job_with_stock} --stock-out stock.csv"))
}

test "the stock is written even if nobody reads the report or the log" with scenarios {
  (option, lost) = each(("", "report"), (" --log", "log"))
  with_tool(() => {
    command = "{flawless} --stock stock.csv --stock-out stock.csv{option}"
    tool =
      start_command(command, piped_input: "{wire_header}A,red,20,100,,\n", has_piped_output: true)
    tool.close_output()
    tool.close_input()
    expect tool.wait_for_exit(1s) == 3
      and tool.stderr().starts_with("wirecut: the {lost} was lost: ")
    expect read_file("stock.csv") == "spool,wire,length_m\nR1,red,6.5000\n"
  })
}
