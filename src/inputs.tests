import system { FakeDisk }

const header: Str = "label,length_mm,quantity,lead_strip_mm,tail_strip_mm\n"

with Fs, Disk, FileInfo, FileControl = FakeDisk.new()

test "a list has the wires that it names, or one if it has no wire column" {
  (text, count) = each(
    (header, 1),
    ("wire,{header}", 0),
    (" Wire ,{header}red,A,50,0,,\nRed,B,50,1,,\n,,,,,\n red\t,C,50,1,,\nblue,D,50,1,,\n", 3),
  )

  io.save("list.csv", text)
  expect read("list.csv", none).wires.count() == count
}
