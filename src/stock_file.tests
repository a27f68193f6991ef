import ./sheet { refusal }

const header: Str = "spool,wire,length_m\n"

test "a stock is read like the list, with lengths in whole counts" {
  expect parse(
    " Length_M ,shelf,WIRE,spool\r\n3.5049,A2, red , R1\r\n, ,,\r\n0,,blue,r1\r\n"
  ).entries
    == [
      Entry { name: "R1", wire_name: "red", length: 35_049, row_number: 2 },
      Entry { name: "r1", wire_name: "blue", length: 0, row_number: 4 },
    ]
}

test "a spool has 0 to 100,000 m, to four decimal places" {
  expect parse("{header}R1,red,100000").entries[0].length == 1_000_000_000
  expect refusal(parse, "{header}R1,red,{each("100000.0001", "-0.0001", "1.00001", "", "ten")}")
    .contains("line 2")
}

test "a stock with a mistake is refused, even in a wire that no list may use" {
  expect refusal(parse, "spool,wire,length\n") == "there's no column named length_m"
  expect refusal(parse, "{header}R1,red,1\n R1,blue,1")
    == "line 3: there's already a spool named R1"
  expect refusal(parse, "{header}\u{ad},red,1") == "line 2: the spool is blank"
  expect refusal(parse, "{header}R1,,1") == "line 2: the wire is blank"
  expect refusal(parse, "{header}R\t1,red,1")
    == "line 2: the spool has a character that can't be printed"
  expect refusal(parse, "{header}R1,r\u{1b}d,1")
    == "line 2: the wire has a character that can't be printed"
  expect refusal(parse, "{header}R1,red").contains("line 2")
}

test "only the spools of the list's wires go on the shelves" {
  file = parse("{header}K1,black,1\nX1,Red,2\nR1,red,3\nK2,black,4")
  expect file.lots(["red", "green", "black"]) == [
    Lot { spool: Spool { wire: 2, length: 10_000, entry: 0 }, count: 1 },
    Lot { spool: Spool { wire: 0, length: 30_000, entry: 2 }, count: 1 },
    Lot { spool: Spool { wire: 2, length: 40_000, entry: 3 }, count: 1 },
  ]
}

test "only the lengths change when the file is rewritten" {
  before = "\u{feff}Note, Length_M ,wire,spool\r\n\r\n\"two\nlines\", 10 ,red,R1\r\n,,,\r\n=1+1,\"2.5\", blue ,\"B,1\"\r\n007,0.1,red,R2"
  file = parse(before)
  draws = file.lots(["red"]).reversed().map(lot => Draw { spool: lot.spool, fed: 1000 })
  expect file.text_after(draws)
    == "\u{feff}Note, Length_M ,wire,spool\r\n\r\n\"two\nlines\",9.9000,red,R1\r\n,,,\r\n=1+1,\"2.5000\", blue ,\"B,1\"\r\n007,0.0000,red,R2"
}
