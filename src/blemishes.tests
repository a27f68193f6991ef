test "a stretch has to start behind a label or a scuff, and may start on either side of a splice" {
  kind = each(Kind.all)
  var blemishes = Blemishes.new(0)
  blemishes.add(kind, Span { start: 100, end: 200 })
  expect [100, 101, 199, 200].map(start => blemishes.allow_winding_from(start))
    == [kind is :splice, false, false, true]
}

test "a splice still counts while any of it hasn't been cut off" {
  var blemishes = Blemishes.new(0)
  blemishes.add(:splice, Span { start: 100, end: 199 })
  blemishes.add(:splice, Span { start: 150, end: 200 })
  blemishes.forget_before(199)
  expect blemishes.splices.size == 1 and not blemishes.allow_winding_from(199)
}
