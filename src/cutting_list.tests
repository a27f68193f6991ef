import ./sheet { refusal }

const header: Str = "label,length_mm,quantity,lead_strip_mm,tail_strip_mm\n"

test "lengths are read as whole counts, and an empty strip cell means no strip" {
  expect parse("{header}GND,250.5,3,6,\n,,,,\n , ,,,\n\"A,1\", 90 ,0,,4.5\n").rows == [
    Row { label: "GND", length: 2505, quantity: 3, lead_strip: 60, tail_strip: 0 },
    Row { label: "A,1", length: 900, quantity: 0, lead_strip: 0, tail_strip: 45 },
  ]
}

test "columns may come in any order and case, beside others" {
  expect parse(
    "Quantity, Label,note,tail_strip_mm,lead_strip_mm,length_mm\r\n2,A,red,1,2,50\r\n"
  ).rows == [Row { label: "A", length: 500, quantity: 2, lead_strip: 20, tail_strip: 10 }]
}

test "wires are trimmed, compared exactly, and numbered in the order of their first rows" {
  list = parse(" Wire ,{header}red,A,50,0,,\nRed,B,50,1,,\n,,,,,\n red\t,C,50,1,,\nblue,D,50,1,,\n")
  expect list.rows.map(row => row.wire) == [0, 1, 0, 2]
  expect list.wire_names == ["red", "Red", "blue"]
}

test "only a list with a wire column has wire names, even if it has no rows" {
  expect parse(header).wire_names is none
  expect parse("wire,{header}").wire_names == []
}

// What a person might put around a word in a heading.
type Affix = Int where 0 <= it < affixes.size

const affixes: List<Text> = ["", " ", "\t", "\u{a0}", "\u{200b}", "_", "s", "Type", "2", ",", "Ω"]

test "any heading that mentions wire keeps the wires apart, or the list is refused" (
  before: Affix,
  is_capital: [Bool; 4],
  after: Affix,
  is_first: Bool,
) {
  word = List.filled_by(4, at => if is_capital[at] { "WIRE"[at] } else { "wire"[at] })
  heading = "{affixes[before]}{word.utf8_lossy()}{affixes[after]}"
  text = if is_first {
    "\"{heading}\",{header}red,A,50,1,,\nblack,B,50,1,,\n"
  } else {
    "{header.trim()},\"{heading}\"\nA,50,1,,,red\nB,50,1,,,black\n"
  }

  if [before, after].all(affix => affixes[affix] is "" | " " | "\t") {
    expect parse(text).wire_names == ["red", "black"]
  } else {
    expect refusal(parse, text) == "there's no column named wire, but one is headed \"{heading}\""
  }
}

test "a heading is ignored beside a real wire column, or if it doesn't mention wire" {
  expect parse("wire no,Wire,Wire Type,{header}17,red,flry,A,50,1,,\n").wire_names == ["red"]
  expect parse("color,{header}red wire,A,50,1,,\n").wire_names is none
}

test "a mistake in a row is reported ahead of a misnamed wire column" {
  expect refusal(parse, "wires,{header}red,,50,1,,\n") == "line 2: the label is blank"
}

test "a wire that's blank or can't be printed is refused" {
  expect refusal(parse, "wire,{header}red,A,50,1,,\n{each("", " ", "\u{a0}", "\u{ad}")},B,50,0,,")
    == "line 3: the wire is blank"
  expect refusal(parse, "wire,{header}{each("r\u{1b}d", "r\td", "\"red\n\"")},A,50,1,,")
    == "line 2: the wire has a character that can't be printed"
}

test "a piece must have room for its label and stripped ends" {
  expect refusal(parse, "{header}GND,28,1,6,6") == "accepted"
  expect refusal(parse, "{header}GND,27.9,1,6,6")
    == "line 2: the label and stripped ends need a length of at least 28 mm"
}

test "a label takes 2 mm a character, however many bytes that is" {
  expect refusal(parse, "{header}Ω-ü,16,1,,") == "accepted"
  expect refusal(parse, "{header}Ω-ü,15.9,1,,").ends_with("at least 16 mm")
}

test "a length may be 100 km, and a quantity may fill 32 bits" {
  [row] = parse("{header}A,100000000,4294967295,,").rows else panic("there's one row")
  expect row.length == 1_000_000_000 and row.quantity == 4_294_967_295
  expect refusal(parse, "{header}{each("A,100000000.1,1,,", "A,100,4294967296,,")}")
    .contains("line 2")
}

test "a list that can't be cut as written is refused" {
  expect refusal(parse, "") == "there's no column named label"
  expect refusal(parse, "label,length_mm,quantity,lead_strip,tail_strip_mm\n")
    == "there's no column named lead_strip_mm"
  expect refusal(parse, "{header}{each(" ", "\u{a0}")},100,1,,") == "line 2: the label is blank"
  expect refusal(parse, "{header}A{each("\u{1b}", "\t")}B,100,1,,")
    == "line 2: the label has a character that can't be printed"

  row = each("A,100.05,1,,", "A,-100,1,,", "A,100,-1,,", "A,100,1,-1,", "A,100000001,1,,", "A,100")
  expect refusal(parse, "{header}{row}").contains("line 2")
}

test "a label with nothing visible in it is blank" {
  // These are a soft hyphen, a Hangul filler, a variation selector and a mixture with spaces.
  invisible = each("\u{ad}", "\u{3164}", "\u{fe0f}", "\u{ad} \u{a0}\u{200b}\u{ad}")
  expect refusal(parse, "{header}{invisible},100,1,,") == "line 2: the label is blank"
  expect refusal(parse, "{header}A{invisible},100,1,,") == "accepted"
}

test "labels stay clear of the stripped ends and of each other" (length: u16, lead: u8, tail: u8) {
  row = Row { label: "W12", length, quantity: 1, lead_strip: lead, tail_strip: tail }
  if row.problem() is not none { return }

  (first, second) = row.label_offsets()
  expect first >= row.lead_strip + 50
  expect (second else first) + 60 + 50 <= row.length - row.tail_strip
  if second is some(offset) { expect offset >= first + 60 + 50 }
}

test "a piece has two labels as soon as they'd be 5 mm apart" {
  row = Row { label: "AB", length: 230, quantity: 1, lead_strip: 0, tail_strip: 0 }
  expect row.label_offsets() == (50, 140)
  expect Row { ..row, length: 229 }.label_offsets() == (94, none)
}
