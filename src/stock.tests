fn lot(length: Int, count: Count? = 1) -> Lot { Lot { spool: Spool { wire: 0, length }, count } }

test "the first listed spool that's long enough is taken, and only once" {
  var stock = Stock.new(1, [lot(99), lot(300), lot(100), lot(200)])
  expect List.filled_by(4, _ => stock.take_spool(0, 100)?.length) == [300, 100, 200, none]
  expect stock.has_spool(0, 99) and not stock.has_spool(0, 100)
}

test "each wire has spools of its own" {
  var stock = Stock.uniform(3, 100, count: 1)
  expect stock.take_spool(1, 100) == Spool { wire: 1, length: 100 }
  expect [0, 1, 2].map(wire => stock.has_spool(Size(wire), 100)) == [true, false, true]
}

test "a lot has as many spools as its count, or no end of them" {
  var stock = Stock.new(1, [lot(100, count: 2), lot(200, count: none)])
  expect List.filled_by(5, _ => stock.take_spool(0, 100)?.length) == [100, 100, 200, 200, 200]
}
