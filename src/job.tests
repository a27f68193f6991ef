fn job_of(quantities: [Size]) -> Job {
  Job.new(quantities.map(quantity => {
    Row { label: "A", length: 1000, quantity, lead_strip: 0, tail_strip: 0 }
  }))
}

fn Job.next(edit self) -> Ticket { @next_ticket() else panic("a piece is still owed") }

test "pieces are started in the list's order, skipping rows that want none" {
  var job = job_of([0, 2, 0, 1, 0])
  tickets = [job.next(), job.next(), job.next()]
  expect tickets.map(ticket => ticket.row) == [1, 1, 3]
  expect job.next_ticket() is none

  for ticket in tickets {
    expect not job.is_complete()
    job.finish(ticket)
  }

  expect job.is_complete()
}
