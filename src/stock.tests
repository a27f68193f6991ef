fn lot(length: Int, count: Count? = 1) -> Lot { Lot { spool: Spool { length }, count } }

test "the first listed spool that's long enough is taken, and only once" {
  var stock = Stock.new([lot(99), lot(300), lot(100), lot(200)])
  expect List.filled_by(4, _ => stock.take_spool(100)?.length) == [300, 100, 200, none]
  expect stock.has_spool(99) and not stock.has_spool(100)
}

test "a lot has as many spools as its count, or no end of them" {
  var stock = Stock.new([lot(100, count: 2), lot(200, count: none)])
  expect List.filled_by(5, _ => stock.take_spool(100)?.length) == [100, 100, 200, 200, 200]
}
