// Spool changes, lack of wire, lists with several wires, and spools from a --stock.
import server/scenarios { run_command, write_file }
import ../main { flawless, header, logged, printed, transcript, wire_header, with_tool }

test "spools are changed until the stock runs out" with scenarios {
  with_tool(() => {
    changed = run_command("list.csv {flawless} --spool-m 4")
    expect changed.exit_code == 0
    expect changed.stdout.contains("by spool changes: 6\nMade 13 of 13 pieces from 2 spools")

    short = run_command("list.csv {flawless} --spool-m 4 --spools 1")
    expect short.exit_code == 1
    expect short.stdout.contains(
      "No spool left for GND: 1 missing\nNo spool left for K1-4: 10 missing\nMade 2 of 13"
    )
  })
}

test "pieces that wait in the machine through many spool changes are still made" with scenarios {
  with_tool(() => {
    result =
      run_command("{flawless} --spool-m 11 --blades-mm 10000", input: "{header}B,100,200,,\n")
    expect result.exit_code == 0 and result.stdout.contains("Made 200 of 200")
  })
}

test "lack of wire gives up rows, and doesn't stop the line" with scenarios {
  with_tool(() => {
    input = "{header}LONG,9000,1,,\nA,2000,6,,\n"
    result = run_command("{flawless} --spool-m 10 --spools 1", input: input)
    expect printed(result).has("No spool left for LONG: 1 missing")
    expect printed(result).has("No spool left for A: 2 missing")
    expect result == transcript("lack_of_wire", exit_code: 1)
  })
}

test "a row isn't given up because the piece ahead of it is too long for a spool" with scenarios {
  with_tool(() => {
    result = run_command("{flawless} --spool-m 10", input: "{header}LONG,9000,1,,\nB,100,50,,\n")
    expect result.exit_code == 1
    expect result.stdout.contains("No spool left for LONG: 1 missing\nMade 50 of 51")
  })
}

test "no spool is loaded if there's nothing that one could make" with scenarios {
  with_tool(() => {
    (rows, exit_code) = each(("", 0), ("A,100,0,,\n", 0), ("A,9000,1,,\n", 1))
    result = run_command("--spool-m 10", input: "{header}{rows}")
    expect result.exit_code == exit_code
    expect result.stdout.ends_with(" from 0 spools in 0:00:00 of line time.\n")
  })
}

test "wires run in the order of their first rows, and each has its own ledger line" with scenarios {
  with_tool(() => {
    input = "{wire_header}IGN,0.5 red,800,2,,\nGND,2.5 black,1200.5,1,6,\nLAMP,0.5 red,600,1,,\n"
    result = run_command("--log {flawless}", input: input)
    expect logged(result, "accept").map(piece => Text(piece.cut(' ').0))
      == ["IGN", "IGN", "LAMP", "GND"]
    expect printed(result).has("0.5 red 2.2000 1.5000 0.0000 3.7000")
    expect printed(result).has("2.5 black 1.2005 0.0050 1.5000 2.7055")
    expect result == transcript("two_wires")
  })
}

test "a jam leaves wire in the machine on its own wire's ledger line" with scenarios {
  with_tool(() => {
    input = "{wire_header}IGN,0.5 red,800,2,,\nGND,2.5 black,1000,3,,\nCAN,0.35 blue,900,1,,\n"
    result = run_command("--log {flawless} --splice-at-mm 1200 --jam-at-mm 6800", input: input)
    expect printed(result).has("in the machine 21445 2.1445")
    expect printed(result).has("2.5 black 1.0000 0.0050 2.1445 3.1495")
    expect result == transcript("jam_in_second_wire", exit_code: 1)
  })
}

test "each wire has the spools that the options give, and the log names every load" with scenarios {
  with_tool(() => {
    input = "{wire_header}A,red,2000,2,,\nB,black,2000,1,,\n"
    result = run_command("--log {flawless} --spool-m 4 --spools 1", input: input)
    expect result.stdout.lines().filter(line => line.contains(" m  load "))
      == ["    0.0000 m  load    red", "    4.0000 m  load    black"]
    expect result.stdout.contains("""
      label  wire   length mm  wanted  made  spoiled
      A      red         2000       2     1        1
      B      black       2000       1     1        0
      """)
    expect result.stdout.contains(
      "No spool left for A: 1 missing\nMade 2 of 3 pieces from 2 spools"
    )
  })
}

test "rows that the stock can't hold are given up, and the spools that were loaded are listed"
    with scenarios {
  with_tool(() => {
    write_file(
      "stock.csv",
      "spool,wire,length_m\nR1,0.5 red,10.0000\nR2,0.5 red,4.0000\nK1,2.5 black,20.0000\n",
    )
    input = "{wire_header}CAN,0.35 blue,900,2,,\nBATT,0.5 red,3000,5,8,8\nGND,2.5 black,1000,3,,\nK1,0.5 red,300,4,,\n"
    result = run_command("{flawless} --stock stock.csv", input: input)

    // There's no blue at all, and R2 is too short for a BATT but is loaded for the next red row.
    expect printed(result).has("No spool left for CAN: 2 missing")
    expect printed(result).has("No spool left for BATT: 3 missing")
    expect printed(result).has("R2 0.5 red 2.7050 1.2950")
    expect result == transcript("short_stock", exit_code: 1)
  })
}

test "a stock with no spool for the list loads none" with scenarios {
  with_tool(() => {
    write_file("stock.csv", "spool,wire,length_m\nR1,red,1.6049\nK1,black,50\n")
    result = run_command("--stock stock.csv", input: "{wire_header}A,red,100,1,,\n")
    expect result.exit_code == 1 and result.stdout.ends_with("""
      spool  wire  fed m  left m

      No spool left for A: 1 missing
      Made 0 of 1 piece from 0 spools in 0:00:00 of line time.

      """)
  })
}
