// Measures a cycle in which the wheel moved by `counts`.
fn Monitor.cycle(edit self, speed: Speed, counts: Int, is_still: Bool = false) -> Measurement {
  @measure(speed, Reading {
    wheel: u16.wrap(@wheel + counts),
    is_still,
    saw_splice: false,
    has_wire: true,
  })
}

test "the wheel's count is followed as it wraps" {
  var monitor = Monitor.new(65_530)
  expect monitor.cycle(30, 30) == Measurement { counts: 30 } and monitor.wheel == 24
}

test "a slip scuffs once it passes 2 mm, even across a pause" {
  var monitor = Monitor.new(0)
  expect monitor.cycle(30, 10) == Measurement { counts: 10 }
  expect monitor.cycle(0, 0) == Measurement { counts: 0 }
  expect monitor.cycle(1, 0) == Measurement { counts: 0, is_scuffed: true }

  // A cycle with full grip ends the slip.
  expect monitor.cycle(2, 2) == Measurement { counts: 2 }
  expect monitor.cycle(3, 0) == Measurement { counts: 0 }
}

test "rollers that turn more than 100 mm with no wire moving are jammed" {
  var monitor = Monitor.new(0)
  for _ in 0..50 { expect monitor.cycle(20, 0).fault is none }
  expect monitor.cycle(each(1, 20), 0).fault == :jammed
}

test "rollers that have run out of wire are neither slipping nor jammed" {
  var monitor = Monitor.new(0)
  empty = Reading { wheel: 0, is_still: false, saw_splice: false, has_wire: false }
  for _ in 0..100 {
    expect monitor.measure(30, empty) == Measurement { counts: 0 }
  }
}

test "a slip or a stall at the end of one spool isn't held against the next" {
  var monitor = Monitor.new(0)
  for _ in 0..50 { _ = monitor.cycle(20, 0) }
  _ = monitor.measure(0, Reading { wheel: 0, is_still: true, saw_splice: false, has_wire: false })
  expect monitor.cycle(1, 0) == Measurement { counts: 0 }
}

test "a wheel that outruns the rollers or turns backward is a fault" {
  var monitor = Monitor.new(0)
  (speed, counts) = each((5, 6), (5, -1), (0, 1))
  expect monitor.cycle(Speed.of(speed) else panic("it's a speed"), counts)
    == Measurement { counts: 0, fault: :wheel_disagrees }
}

test "rollers that don't come to rest within a second are a fault" {
  var monitor = Monitor.new(0)
  for _ in 0..1000 { expect monitor.cycle(0, 0).fault is none }
  expect monitor.cycle(0, 0).fault == :never_settled
}
