// Cutting lists for generated tests. They're small, so that pieces, stations and faults often meet
// at the same count.
import ./bench { wire_count }
import ./cutting_list { Row }

pub type Few = Size where it <= 4
pub type Extra = Size where it <= 2500
pub type Wire = Size where it < wire_count

// What's drawn for one row of a list.
pub trait Order { row(self, label: Str) -> Row }

// A row of any length, and with any stripped ends, on the first wire.
pub data FineOrder { spare: Extra, quantity: Few, lead: Few, tail: Few }

pub FineOrder is Order {
  fn row(self, label: Str) -> Row {
    length = 140 + 25 * (@lead + @tail) + @spare
    Row { label, length, quantity: @quantity, lead_strip: 25 * @lead, tail_strip: 25 * @tail }
  }
}

// A row on any wire. Its length is a few steps, so that a spool often just holds it, or just
// doesn't.
pub data SteppedOrder { wire: Wire, steps: Few, quantity: Few }

pub const step = 300

pub SteppedOrder is Order {
  fn row(self, label: Str) -> Row {
    length = step * (1 + @steps)
    Row { label, wire: @wire, length, quantity: @quantity, lead_strip: 0, tail_strip: 0 }
  }
}

// Each row has its own label, which is how the bench tells their pieces apart.
pub fn rows_of<T: Order>(orders: [T]) -> List<Row> {
  List.filled_by(min(orders.size, 6), index => orders[index].row("W{index}"))
}
