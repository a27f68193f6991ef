fn defects_before(end: Int, listed: [Defect], scatter: Scatter) -> List<Defect> {
  var defects = Defects.new(listed, scatter), met = List<Defect>()
  while defects.next_position() is some(position) and position < end {
    met.push(Defect { position, kind: defects.take_at(position) else panic("it's next") })
  }

  met
}

test "listed and random defects come in order, at about the rates asked for" {
  jam = Defect { position: 123_456, kind: :jam }
  met = defects_before(1_000_000, [jam], Scatter { seed: 1, splice_gap: 1000, slip_gap: 250 })
  expect met.map(defect => defect.position).is_sorted() and met.has(jam)
  expect 900 < met.count(defect => defect.kind is :splice) < 1100
  expect 3800 < met.count(defect => defect.kind is :slip(_)) < 4200
}

test "a seed puts the splices in the same places, with or without slips" (seed: Int) {
  alone = defects_before(20_000, [], Scatter { seed, splice_gap: 1000 })
  mixed = defects_before(20_000, [], Scatter { seed, splice_gap: 1000, slip_gap: 300 })
  expect alone == mixed.filter(defect => defect.kind is :splice)
}
