// Decides which piece to make next, and counts those that are finished.
import ./cutting_list { Row }

// One piece that's owed. `row` is its place in the cutting list.
pub data Ticket { row: Size }

pub data Progress { row: Row, unstarted: Size, made: Size = 0 }

pub type Job { pub readonly rows: List<Progress>, next_row: Size = 0 }

pub fn Job.new(rows: [Row]) -> Job {
  var job = Job { rows: rows.map(row => Progress { row, unstarted: row.quantity }) }
  job.skip_started_rows()
  job
}

fn Job.skip_started_rows(edit self) {
  while @next_row < @rows.size and @rows[@next_row].unstarted == 0 { @next_row += 1 }
}

pub fn Job.row_of(self, ticket: Ticket) -> read Row { @rows[ticket.row].row }

pub fn Job.has_tickets(self) -> Bool { @next_row < @rows.size }

pub fn Job.next_ticket(edit self) -> Ticket? {
  if not @has_tickets() { return none }
  ticket = Ticket { row: @next_row }
  @rows[ticket.row].unstarted -= 1
  @skip_started_rows()
  ticket
}

pub fn Job.finish(edit self, ticket: Ticket) { @rows[ticket.row].made += 1 }

pub fn Job.is_complete(self) -> Bool {
  @rows.all(progress => progress.made == progress.row.quantity)
}
