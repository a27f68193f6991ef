// What the command refuses: first options, then lists and stocks. Each exits with 2 before any wire
// is fed.
import server/scenarios { CommandResult, read_file, run_command, write_file }
import ../main { flawless, header, job_with_stock, small_stock, wire_header, with_tool }

fn refused(message: Str) -> CommandResult {
  CommandResult { exit_code: 2, stderr: "wirecut: {message}\n" }
}

test "a station that's out of order or out of range is refused" with scenarios {
  with_tool(() => {
    for options in [
      "--marker-mm 1500", "--detector-mm 1500", "--marker-mm 49", "--blades-mm 10001",
    ] {
      result = run_command("list.csv {options}")
      expect result.exit_code == 2 and result.stdout == ""
    }
  })
}

test "a detector that's too near the blades to see a piece's margin is refused" with scenarios {
  with_tool(() => {
    // This run used to accept a piece that ended 1 mm from the splice.
    command = "{flawless} --splice-at-mm 101 --detector-mm"
    input = "{header}A,100,2,,\n"
    result = run_command("{command} {each(1496, 1499)}", input: input)
    expect result.exit_code == 2 and result.stdout == ""
    expect result.stderr.contains("the splice detector must come at least 5 mm before the blades")

    expect run_command("{command} 1495", input: input).stdout.contains("by splices: 2\nMade 2 of 2")
  })
}

test "a second --stock or --jam-at-mm doesn't replace the first unseen" with scenarios {
  with_tool(() => {
    write_file("b.csv", "spool,wire,length_m\nS1,red,50\n")
    (options, name) = each(
      ("--stock b.csv --stock-out stock.csv", "--stock"),
      ("--jam-at-mm 500 --jam-at-mm 9000 --stock-out stock.csv", "--jam-at-mm"),
    )

    result = run_command("{job_with_stock} {options}")
    expect result.exit_code == 2 and result.stdout == ""
    expect result.stderr.contains("{name} was given twice")
    expect read_file("stock.csv") == small_stock
  })
}

test "each option in the help that takes one value is refused twice, even with the same value"
    with scenarios {
  with_tool(() => {
    var refusals = 0
    for text in run_command("--help").stdout.lines() {
      [name, "N" | "FILE", ..] = text.words().list() else continue
      if name is "--splice-at-mm" | "--slip-at-mm" { continue }
      expect run_command("red.csv {name} 500 --log {name}=500")
        == refused("{name} was given twice (see --help)")
      refusals += 1
    }

    expect refusals == 12
  })
}

test "a stock needs a wire column, and rules out the other options for spools" with scenarios {
  with_tool(() => {
    write_file("stock.csv", "spool,wire,length_m\nR1,0.5 red,100\n")
    expect run_command("--stock stock.csv", input: "{header}IGN,800,1,,\n")
      == refused("--stock needs a list with a column named wire")

    option = each("--spool-m 1000", "--spools 1")
    result = run_command("--stock stock.csv {option}", input: "{wire_header}IGN,0.5 red,800,1,,\n")
    expect result.exit_code == 2 and result.stdout == ""
    expect result.stderr.contains("--stock can't be used with --spool-m or --spools")
  })
}

test "--stock-out needs --stock, and isn't written if the run is refused" with scenarios {
  with_tool(() => {
    result = run_command("{each("red.csv", "missing.csv --stock stock.csv")} --stock-out next.csv")
    expect result.exit_code == 2 and result.stdout == "" and read_file("next.csv") is none
  })
}

test "the stock isn't written over the cutting list" with scenarios {
  with_tool(() => {
    before = read_file("red.csv")
    expect run_command("red.csv --log --stock stock.csv --stock-out {each("", "./")}red.csv")
      == refused("--stock-out is the same file as the cutting list")
    expect read_file("red.csv") == before
  })
}

test "a list that's missing, isn't text or has a mistake is refused" with scenarios {
  with_tool(() => {
    expect run_command("x") == refused("\"x\": no such file or folder")
    expect run_command("", input: [0xff]) == refused("the list isn't UTF-8")
    expect run_command("", input: "{header}A,100,1,,\n,100,1,,\n")
      == refused("line 3: the label is blank")
  })
}

test "a list whose wire column is misnamed isn't cut from one spool" with scenarios {
  heading = each("Wire Type", "wire\u{a0}")
  with_tool(() => {
    columns = "label,{heading},length_mm,quantity,lead_strip_mm,tail_strip_mm\n"
    expect run_command("", input: "{columns}A,red,1000,1,,\nB,black,1000,1,,\n")
      == refused("there's no column named wire, but one is headed \"{heading}\"")
  })
}

test "a wrong stock is refused by name, before any wire is fed" with scenarios {
  with_tool(() => {
    command = "--log --stock s.csv"
    input = "{wire_header}IGN,0.5 red,800,1,,\n"
    expect run_command(command, input: input)
      == refused("the stock \"s.csv\": no such file or folder")

    write_file("s.csv", [0xff])
    expect run_command(command, input: input) == refused("the stock \"s.csv\": it isn't UTF-8")

    write_file("s.csv", "spool,wire,length_m\nR1,0.5 red,100\nR1,2.5 black,40\n")
    expect run_command(command, input: input)
      == refused("the stock \"s.csv\": line 3: there's already a spool named R1")
  })
}

test "ditto marks don't make a row of the list or the stock vanish" with scenarios {
  problem = "quotes here enclose a line break and enough commas to hide a whole row"
  with_tool(() => {
    columns = "label,note,wire,length_mm,quantity,lead_strip_mm,tail_strip_mm\n"
    input = "{columns}A,door,red,1000,1,,\nB,\",red,800,2,,\nC,\",red,1200,3,,\n"
    expect run_command("", input: input) == refused("line 3: {problem}")

    stock = "spool,note,wire,length_m\nR1,\",red,10\nR2,\",red,20\n"
    write_file("s.csv", stock)
    expect run_command("--stock s.csv --stock-out s.csv", input: "{wire_header}A,red,1000,1,,\n")
      == refused("the stock \"s.csv\": line 2: {problem}")
    expect read_file("s.csv") == stock
  })
}

test "three ditto marks in each of two rows don't make the second vanish" with scenarios {
  input = """
    label,length_mm,quantity,lead_strip_mm,tail_strip_mm,car,side,note
    A,1000,1,,,van,left,door
    B,800,2,,,",","
    C,1200,3,,,",","

    """

  with_tool(() => {
    expect run_command("", input: input)
      == refused("line 3: quotes here enclose a line break and enough commas to hide a whole row")
  })
}
