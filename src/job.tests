fn job_of(quantities: [Size]) -> Job {
  rows = quantities.map(quantity => {
    Row { label: "A", length: 1000, quantity, lead_strip: 0, tail_strip: 0 }
  })

  Job.new(rows, wire_count: 1, max_tries: 2)
}

fn Job.next(edit self) -> Ticket { @next_ticket() else panic("a piece is still owed") }

test "pieces are started in the list's order, skipping rows that want none" {
  var job = job_of([0, 2, 0, 1, 0])
  tickets = [job.next(), job.next(), job.next()]
  expect tickets.map(ticket => ticket.row) == [1, 1, 3]
  expect job.next_ticket() is none

  for ticket in tickets {
    expect not job.is_complete()
    job.finish(ticket)
  }

  expect job.is_complete()
}

test "pieces are started a wire at a time, and in the list's order within each" {
  wires: [Size; 5] = [0, 1, 0, 2, 1]
  rows = wires.map(wire => Row {
    label: "A",
    wire,
    length: 1000,
    quantity: 1,
    lead_strip: 0,
    tail_strip: 0,
  })

  var job = Job.new(rows, wire_count: 3, max_tries: 2)
  expect List.filled_by(5, _ => job.next().row) == [0, 2, 1, 4, 3]
}

test "a spoiled piece is remade before anything else is started" {
  var job = job_of([1, 1])
  job.spoil(job.next(), :splice)
  expect [job.next(), job.next()] == [Ticket { row: 0, failed_tries: 1 }, Ticket { row: 1 }]
  expect not job.has_tickets()
}

test "remakes keep the order that they were spoiled in" {
  var job = job_of([1, 1, 1])
  for ticket in [job.next(), job.next()] { job.spoil(ticket, :spool_change) }
  expect [job.next().row, job.next().row, job.next().row] == [0, 1, 2]
}

test "a spool change never uses a try" {
  var job = job_of([1])
  for _ in 0..5 { job.spoil(job.next(), :spool_change) }
  expect job.next() == Ticket { row: 0, failed_tries: 0 }
}

test "a row is given up when one piece has had all its tries, and the next row goes on" {
  var job = job_of([9, 1])
  (unlucky, waiting, late, sound) = (job.next(), job.next(), job.next(), job.next())
  job.spoil(unlucky, :splice)
  again = job.next()
  job.spoil(waiting, :splice)
  expect not job.rows[0].is_given_up()

  job.spoil(again, :splice)
  job.spoil(late, :splice)
  job.finish(sound)
  expect job.next() == Ticket { row: 1 } and not job.has_tickets()
  expect job.rows[0].is_given_up() and job.rows[0].made == 1 and job.rows[0].spoiled == 4
}
