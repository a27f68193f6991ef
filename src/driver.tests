import ./bench { Run, run_checked }
import ./cutting_list { Row }

const short_line = Geometry { detector: 500, marker: 1000, blades: 3000 }

fn row(label: Str, length: Int, quantity: Size = 1) -> Row {
  Row { label, length, quantity, lead_strip: 40, tail_strip: 60 }
}

fn Run.lengths(self) -> List<Int> { @offcuts.map(offcut => offcut.length) }

test "flawless wire is cut in the list's order, with no scrap" {
  run = run_checked([row("A", 300, 2), row("B", 70_000), row("C", 2000)], short_line)
  expect run.lengths() == [300, 300, 70_000, 2000]
  expect run.outcome.track.in_machine == 3000
}

test "an empty list feeds no wire" { expect run_checked([], short_line).outcome.track.fed == 0 }

// Generated jobs are small, so that pieces, stations and faults often meet at the same count.
type Extra = Int where 0 <= it <= 2500
type Few = Int where 0 <= it <= 4
data Order { spare: Extra, quantity: Few, lead: Few, tail: Few }
data Layout { detector: Extra, marker: Extra, gap: Extra }

fn rows_of(orders: [Order]) -> List<Row> {
  List.filled_by(min(orders.size, 6), index => {
    order = orders[index]
    length = 140 + 25 * (order.lead + order.tail) + order.spare
    Row {
      label: "W{index}",
      length,
      quantity: order.quantity,
      lead_strip: 25 * order.lead,
      tail_strip: 25 * order.tail,
    }
  })
}

fn Layout.geometry(self) -> Geometry {
  blades = 501 + max(@detector, @marker) + @gap
  Geometry { detector: 500 + @detector, marker: 500 + @marker, blades }
}

test "any list is made in full on any line" (orders: [Order], layout: Layout) {
  rows = rows_of(orders)
  run = run_checked(rows, layout.geometry())
  expect run.made == rows.map(row => Int(row.quantity))
  expect run.outcome.job.is_complete()
}
