// Why a kind of sheet refuses a text, or else "accepted".
pub fn refusal<T>(parse: fn(Str) -> T fails Mistake, text: Str) -> Text {
  _ = parse(text) catch e { return e.message }
  "accepted"
}

const hidden_row: Str = "quotes here enclose a line break and enough commas to hide a whole row"

// The cells of the column `id`, with spaces between them, or else why the sheet was refused.
fn ids_or_refusal(text: Str) -> Text {
  var ids = List<Text>()
  {
    var file = open(text, ["id"])
    file.read_rows(reader => ids.push(reader.get("id") else "?"))
  } catch e {
    return "refused: {e.message}"
  }

  ids.join(" ")
}

type Few = Int where 0 <= it <= 3

// Which lines have the marks is drawn, and so is how many columns are on each side of them.
test "quote marks in a notes column never lose a row, even if one is in the header" (
  before: Few,
  after: Few,
  is_marked: [Bool; 5],
  blank_lines: Few,
) {
  (ending, mark) = (each("\n", "\r\n", "\n\n"), each("\"", "\" "))
  var text = "\n".repeat(blank_lines), lines = List<Int>()
  for index, has_mark in is_marked {
    if has_mark { lines.push(text.count("\n") + 1) }
    id = if index == 0 { "id" } else { "R{index}" }
    note = if has_mark { mark } else { "door" }
    text.add("{id}{",".repeat(before)},{note}{",".repeat(after)}{ending}")
  }

  answer = ids_or_refusal(text)
  expect if lines.is_empty() { answer == "R1 R2 R3 R4" } else { answer.starts_with("refused: ") }
  if lines.size >= 2 and mark == "\"" { expect answer == "refused: line {lines[0]}: {hidden_row}" }
}

test "a cell is refused only if it has both a line break and the commas of a whole row" {
  commas = each(0..6)
  line_break = each("", "\n", "\r\n", "\r")
  note = "\"a{",".repeat(commas / 2)}{line_break}{",".repeat(commas - commas / 2)}b\""
  (text, line) = each(
    ("id,x,y,z\nR1,\"two\nlines\",,\nR2,{note},\"1,2,3\",\n", 4),
    ("id,x,y,{note}\nR1,,,\nR2,,,\n", 1),
  )

  is_refused = commas >= 3 and line_break != ""
  expect ids_or_refusal(text)
    == if is_refused { "refused: line {line}: {hidden_row}" } else { "R1 R2" }
}

test "ditto marks in any of three notes columns never lose a row" {
  id_column = each(0..4)
  var text = ""
  for id in ["id", "R1", "R2", "R3"] {
    var cells: List<Text> = ["x", "y", "z"]
    if id != "id" { cells = cells.map(note => each(note, "\"")) }
    cells.insert(id_column, id)
    text.add("{cells.join(",")}\n")
  }

  answer = ids_or_refusal(text)
  expect answer == "R1 R2 R3" or (text.has('"') and answer.starts_with("refused: "))
}

test "other cells' commas count only against a cell that runs from one ditto mark to another" {
  (note, other, is_refused) = each(
    (",\n,", "1,2", true),
    (" \n, ", "1,2,3", true),
    (",\n,", "1", false),
    (",\n,b", "1,2,3", false),
    ("a,\n,", "1,2,3", false),
    (",,", "1,2,3", false),
  )

  expect ids_or_refusal("id,x,y,z\nR1,\"{note}\",\"{other}\",\n")
    == if is_refused { "refused: line 2: {hidden_row}" } else { "R1" }
}
