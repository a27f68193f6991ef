// --wind-back: first what's wound back, and then what keeps a stretch off its spool.
import server/scenarios { read_file, run_command, write_file }
import ../main {
  flawless, header, job_with_stock, logged, printed, transcript, wire_header, with_tool,
}

test "--wind-back logs each stretch, and takes it off the ledgers" with scenarios {
  with_tool(() => {
    input = "{wire_header}IGN,0.5 red,800,2,,\nGND,2.5 black,1200.5,1,6,\nLAMP,0.5 red,600,1,,\n"
    result = run_command("--log {flawless} --wind-back", input: input)
    expect logged(result, "wind") == ["1500 mm at 2.2000 m", "1500 mm at 4.9055 m"]
    expect printed(result).has("in the machine 0 0.0000")
    expect printed(result).has("measured in all 34055 3.4055")
    expect result == transcript("two_wires_wound_back")
  })
}

test "the next job uses the wire that was wound back" with scenarios {
  with_tool(() => {
    write_file(
      "stock.csv",
      "spool,wire,length_m\nK1,2.5 black,6.0000\nR1,0.5 red,6.5000\nB1,0.35 blue,12.0000\nR2,0.5 red,100.0000\n",
    )
    options = "{flawless} --stock stock.csv --wind-back"
    input = "{wire_header}IGN,0.5 red,2000,4,,\nGND,2.5 black,1200,2,,\n"
    first = run_command("{options} --stock-out stock.csv", input: input)
    expect read_file("stock.csv")
      == "spool,wire,length_m\nK1,2.5 black,3.5950\nR1,0.5 red,0.0000\nB1,0.35 blue,12.0000\nR2,0.5 red,95.9950\n"
    expect first == transcript("wound_back_first_job")

    // K1 can hold this GND only with the 1.5 m that it got back.
    next_input = "{wire_header}GND,2.5 black,2000,1,,\nHORN,0.5 red,1500,3,6,6\n"
    next = run_command(options, input: next_input)
    expect printed(next).has("K1 2.5 black 2.0000 1.5950")
    expect next == transcript("wound_back_next_job")
  })
}

test "a list with no wire column is wound back too, from wherever the blades are" with scenarios {
  with_tool(() => {
    options = "--log {flawless} --blades-mm 900 --wind-back --splice-at-mm 1200"
    result = run_command(options, input: "{header}A,1000,3,5,5\n")
    expect logged(result, "wind") == ["900 mm at 3.3502 m"]
    expect result == transcript("near_blades_wound_back")
  })
}

test "--wind-back reports its total even if that's zero" with scenarios {
  with_tool(() => {
    options = "{flawless} --spool-m 10 --wind-back --spools 1"
    result = run_command(options, input: "{header}A,2000,6,,\n")
    expect printed(result).has("Wound back 0.0000 m of wire.")
    expect result == transcript("nothing_wound_back", exit_code: 1)
  })
}

test "a spool that runs out at its wire's last cut isn't wound back" with scenarios {
  with_tool(() => {
    write_file(
      "stock.csv",
      "spool,wire,length_m\nR1,0.5 red,20.0000\nK1,2.5 black,3.5050\nB1,0.35 blue,30.0000\n",
    )
    input = "{wire_header}IGN,0.5 red,2000,1,,\nGND,2.5 black,1000,2,,\nCAN,0.35 blue,900,3,,\n"
    result = run_command("{flawless} --stock stock.csv --wind-back", input: input)
    expect printed(result).has("K1 2.5 black 3.5050 0.0000")
    expect printed(result).has("Wound back 3.0000 m of wire.")
    expect result == transcript("run_out_at_last_cut")
  })
}

test "a wire that a fault stopped isn't wound back" with scenarios {
  with_tool(() => {
    input = "{wire_header}IGN,0.5 red,800,2,,\nGND,2.5 black,1000,3,,\n"
    result = run_command("{flawless} --wind-back --jam-at-mm 6200", input: input)
    expect printed(result).has("in the machine 20950 2.0950")
    expect printed(result).has("Wound back 1.5000 m of wire.")
    expect result == transcript("jam_not_wound_back", exit_code: 1)
  })
}

test "a spoiled piece's label doesn't go back on the shelf" with scenarios {
  with_tool(() => {
    command = "{job_with_stock} --log --tries 1 --splice-at-mm 1500 --stock-out next.csv"
    plain = run_command(command).stdout
    expect plain.contains("label   A at 1.0000 m\n") and plain.contains("spoil   A at 1.0000 m")
    expect run_command("{command} --wind-back").stdout
      == plain.replace("Made 1 of 2", "Wound back 0.0000 m of wire.\nMade 1 of 2")
    expect read_file("next.csv") == "spool,wire,length_m\nR1,red,7.5000\n"
  })
}

test "a label keeps its own wire off the shelf, and a whole splice in the next goes back"
    with scenarios {
  with_tool(() => {
    write_file("stock.csv", "spool,wire,length_m\nR1,red,10.0000\nK1,black,10.0000\n")
    options = "--log {flawless} --tries 1 --stock stock.csv --wind-back --stock-out next.csv"
    input = "{wire_header}A,red,1000,2,,\nB,black,800,1,,\n"
    result = run_command("{options} --splice-at-mm 1500 --splice-at-mm 4200", input: input)
    expect logged(result, "wind") == ["1500 mm at 3.3050 m"]
    expect read_file("next.csv") == "spool,wire,length_m\nR1,red,7.5000\nK1,black,9.1950\n"
    expect result == transcript("label_not_wound_back", exit_code: 1)
  })
}

test "a stretch that starts in a splice isn't wound back" with scenarios {
  with_tool(() => {
    options = "--log {flawless} --detector-mm 1465 --tries 1 --wind-back --splice-at-mm 3000"
    result = run_command(options, input: "{header}A,5000,1,,\n")
    expect logged(result, "scrap") == ["3009 mm at 0.0000 m"] and logged(result, "wind") == []
    expect result == transcript("splice_at_blades", exit_code: 1)
  })
}

test "a scuff that spoiled no piece doesn't go back on the shelf" with scenarios {
  with_tool(() => {
    write_file("stock.csv", "spool,wire,length_m\nR1,red,100.0000\n")
    options = "{flawless} --stock stock.csv --wind-back --slip-at-mm 2700 --stock-out stock.csv"
    result = run_command(options, input: "{wire_header}A,red,1000,2,6,6\n")
    expect printed(result).has("Wound back 0.0000 m of wire.")
    expect read_file("stock.csv") == "spool,wire,length_m\nR1,red,96.5000\n"
    expect result == transcript("scuff_in_no_piece")
  })
}

test "a scuff keeps its own stretch off the spool, and not one that's clear of it" with scenarios {
  with_tool(() => {
    write_file("stock.csv", "spool,wire,length_m\nR1,red,20.0000\nK1,black,20.0000\n")
    options = "{flawless} --log --stock stock.csv --wind-back --slip-at-mm 2000 --slip-at-mm 3000"
    result = run_command(options, input: "{wire_header}IGN,red,1200,1,,\nGND,black,800,1,,\n")
    expect logged(result, "scrap")[0] == "1500 mm at 1.2000 m"
    expect logged(result, "wind") == ["1500 mm at 3.8075 m"]
    expect result == transcript("scuff_on_each_wire")
  })
}

test "a scuff at the end of one spool adds to the next one's trim, but doesn't keep it off"
    with scenarios {
  with_tool(() => {
    input = "{wire_header}A,red,1000,1,,\nB,black,800,1,,\n"
    result = run_command("--log {flawless} --wind-back --slip-at-mm 2499", input: input)
    expect logged(result, "scrap") == ["1500 mm at 1.0000 m", "6 mm at 2.5000 m"]
    expect logged(result, "wind") == ["1500 mm at 3.3060 m"]
    expect result == transcript("scuff_at_change_of_wire")
  })
}

test "wire that jams on a last try doesn't go back on the shelf" with scenarios {
  with_tool(() => {
    write_file("stock.csv", "spool,wire,length_m\nR1,red,20.0000\n")
    options = "{flawless} --log --tries 1 --stock stock.csv --wind-back --jam-at-mm 300"
    result = run_command(options, input: "{wire_header}A,red,1200,1,,\n")
    expect logged(result, "spoil") == ["A at 0.0000 m (slip)"] and logged(result, "wind") == []
    expect result == transcript("jam_on_last_try", exit_code: 1)
  })
}
