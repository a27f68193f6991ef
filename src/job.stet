// Decides which piece to make next, and counts those that are finished.
import ./cutting_list { Row }

// One piece that's owed. `row` is its place in the cutting list.
pub data Ticket { row: Size, failed_tries: Size = 0 }

// Why a piece was spoiled.
pub type Cause = splice | slip | spool_change

pub data Progress {
  row: Row,
  unstarted: Size,
  made: Size = 0,
  spoiled: Size = 0,
  is_given_up: Bool = false,
}

pub type Tries = Int where it >= 1

pub type Job {
  pub readonly rows: List<Progress>,
  pub readonly max_tries: Tries,
  pub readonly spoiled_by: Map<Cause, Int> = Map(),
  next_row: Size = 0,
  remakes: Deque<Ticket> = Deque(),
}

pub fn Job.new(rows: [Row], max_tries: Tries) -> Job {
  var job = Job { rows: rows.map(row => Progress { row, unstarted: row.quantity }), max_tries }
  job.skip_started_rows()
  job
}

fn Job.skip_started_rows(edit self) {
  while @next_row < @rows.size and @rows[@next_row].unstarted == 0 { @next_row += 1 }
}

pub fn Job.row_of(self, ticket: Ticket) -> read Row { @rows[ticket.row].row }

pub fn Job.has_tickets(self) -> Bool { not @remakes.is_empty() or @next_row < @rows.size }

// Remakes come first, so that each is cut as near as it can be to the rest of its row.
pub fn Job.next_ticket(edit self) -> Ticket? {
  if @remakes.pop_front() is some(remake) { return remake }
  if not @has_tickets() { return none }
  ticket = Ticket { row: @next_row }
  @rows[ticket.row].unstarted -= 1
  @skip_started_rows()
  ticket
}

pub fn Job.finish(edit self, ticket: Ticket) { @rows[ticket.row].made += 1 }

// Has a spoiled piece made again. If it has had all its tries, the rest of its row would most
// likely waste as much wire, so no more of that row is started.
pub fn Job.spoil(edit self, ticket: Ticket, cause: Cause) {
  @spoiled_by.increment(cause)
  edit progress = @rows[ticket.row]
  progress.spoiled += 1
  if progress.is_given_up { return }

  failed_tries = ticket.failed_tries + 1
  if failed_tries < @max_tries {
    @remakes.push_back(Ticket { ..ticket, failed_tries })
    return
  }

  progress.is_given_up = true
  progress.unstarted = 0
  @remakes.retain(remake => remake.row != ticket.row)
  @skip_started_rows()
}

pub fn Job.is_complete(self) -> Bool {
  @rows.all(progress => progress.made == progress.row.quantity)
}
