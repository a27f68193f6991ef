// Splices, slips and jams, and the tries that they use up.
import server/scenarios { run_command }
import ../main { flawless, header, job_with_stock, logged, printed, transcript, with_tool }

test "a spliced piece is remade, or reported missing once it's out of tries" with scenarios {
  with_tool(() => {
    remade = run_command("list.csv {flawless} --splice-at-mm 500")
    expect remade.exit_code == 0
    expect remade.stdout.contains("Pieces spoiled by splices: 1\nMade 13 of 13")

    short = run_command("list.csv {flawless} --splice-at-mm 1500 --tries 1")
    expect short.exit_code == 1
    expect short.stdout.contains(
      "Gave up on GND after 1 try at one piece: 2 missing\nMade 11 of 13"
    )
  })
}

test "labeled pieces behind a spliced one keep their places, and it's remade after them"
    with scenarios {
  with_tool(() => {
    stations = "--detector-mm 700 --marker-mm 200 --blades-mm 900"
    input = "{header}A,300,1,,\nB,200,1,4,\nC,250,1,,\n"
    result = run_command("--log {flawless} {stations} --splice-at-mm 100", input: input)
    expect logged(result, "accept") == ["B at 0.3000 m", "C at 0.5000 m", "A at 0.8015 m"]
    expect result == transcript("late_detector")
  })
}

test "a slip is recovered from, and a jam is reported" with scenarios {
  with_tool(() => {
    slipped = run_command("list.csv {flawless} --slip-at-mm 500")
    expect slipped.exit_code == 0
    expect slipped.stdout.contains("Pieces spoiled by slips: 1\nMade 13 of 13")

    jammed = run_command("list.csv {flawless} --jam-at-mm 3000")
    expect jammed.exit_code == 1
    expect jammed.stdout.contains("the rollers turn but the wire doesn't move\nMade 1 of 13")
  })
}

test "splices and slips add up, and a repeated flag is harmless" with scenarios {
  with_tool(() => {
    flaws = "--splice-at-mm 100 --slip-at-mm 900 --splice-at-mm 1300 --slip-at-mm 2100"
    command = "{job_with_stock} {flaws} --log --wind-back"
    once = run_command(command)
    expect once.stdout.contains("by splices: 2\nPieces spoiled by slips: 2\n")
    expect run_command("{command} --wind-back --log") == once
  })
}

test "a seed repeats a run on bad wire" with scenarios {
  with_tool(() => {
    command = "list.csv --splice-every-m 3 --slip-every-m 2 --seed"
    first = run_command("{command} 1")
    expect first.stdout.contains("by splices") and first.stdout.contains("by slips")
    expect run_command("{command} 1") == first and run_command("{command} 2") != first
  })
}

test "a piece has 10 tries by default" with scenarios {
  with_tool(() => {
    result = run_command("--splice-every-m 1 --slip-every-m 0", input: "{header}A,90000,1,,\n")
    expect result.exit_code == 1
    expect result.stdout.contains(
      "splices: 10\nGave up on A after 10 tries at one piece: 1 missing"
    )
  })
}

test "after a piece's last try, its row is given up and the next row is made" with scenarios {
  with_tool(() => {
    options = "--log {flawless} --tries 2 --splice-at-mm 2500 --splice-at-mm 3500"
    result = run_command(options, input: "{header}LONG,2000,3,,\nB,500,1,,\n")
    expect logged(result, "accept") == ["LONG at 0.0000 m", "B at 3.6515 m"]
    expect printed(result).has("Gave up on LONG after 2 tries at one piece: 2 missing")
    expect result == transcript("out_of_tries", exit_code: 1)
  })
}

test "a last piece that's given up is reported as scrap" with scenarios {
  with_tool(() => {
    options = "{flawless} --splice-at-mm 40000 --tries 1"
    result = run_command(options, input: "{header}A,50000,1,,\n")
    expect result.exit_code == 1

    // The splice reaches the detector at 40.15 m, and the line then brakes.
    expect result.stdout.contains("""
      good pieces           0   0.0000
      scrap            386940  38.6940
      in the machine    15000   1.5000
      measured in all  401940  40.1940
      """)
  })
}
