// Decides which piece to make next, and counts those that are finished.
import ./cutting_list { Row }

// One piece that's owed. `row` is its place in the cutting list.
pub data Ticket { row: Size, failed_tries: Size = 0 }

// Why a piece was spoiled.
pub type Cause = splice | slip | spool_change

pub data Progress {
  row: Row,
  unstarted: Size,
  in_making: Size = 0,  // tickets that have been handed out, and not yet finished or spoiled
  made: Size = 0,
  spoiled: Size = 0,
  is_given_up: Bool = false,
}

pub type Tries = Int where it >= 1

pub type Job {
  pub readonly rows: List<Progress>,
  pub readonly max_tries: Tries,
  pub readonly spoiled_by: Map<Cause, Int> = Map(),
  next_row: Size = 0,
  remakes: Deque<Ticket> = Deque(),
}
  // **Each piece that was asked for is made, in the making or waiting its turn,** and there are no
  // others. Only a row that's given up is short of any.
  claim every index, progress in @rows {
    counted = progress.made + progress.in_making + waiting(progress, index, @remakes.items())
    if progress.is_given_up {
      counted < progress.row.quantity
    } else {
      counted == progress.row.quantity
    }
  }

  // Nothing more of such a row is started.
  claim every index, progress in @rows {
    if progress.is_given_up { waiting(progress, index, @remakes.items()) == 0 }
  }

  // No row is passed over.
  claim every index, progress in @rows {
    if index < @next_row { progress.unstarted == 0 }
  }

  // Only a spoiled piece can end its row.
  claim every method except [spoil] {
    every index, progress in @rows { progress.is_given_up == (old @rows).get(index)?.is_given_up }
  }

  // Only a finished piece counts as made.
  claim every method except [finish] {
    pieces_made(self) == pieces_made(old self) and length_made(self) == length_made(old self)
  }

  // The list itself never changes.
  claim every method { has_same_list(old self, self) }

// How many of a row's pieces are waiting to be started or remade.
spec fn waiting(progress: Progress, index: Int, remakes: [Ticket]) -> Int {
  progress.unstarted + remakes.count(remake => remake.row == index)
}

pub spec fn pieces_made(job: Job) -> Int { job.rows.sum(progress => progress.made) }

pub spec fn length_made(job: Job) -> Int {
  job.rows.sum(progress => progress.made * progress.row.length)
}

spec fn one_if(condition: Bool) -> Int {
  if condition { 1 } else { 0 }
}

pub spec fn has_same_list(a: Job, b: Job) -> Bool {
  a.rows.size == b.rows.size
    and every index, progress in a.rows { b.rows[index].row == progress.row }
}

pub fn Job.new(rows: [Row], max_tries: Tries) -> Job {
  claim result.rows == rows.map(row => Progress { row, unstarted: row.quantity })

  var job = Job { rows: rows.map(row => Progress { row, unstarted: row.quantity }), max_tries }
  job.skip_started_rows()
  job
}

fn Job.skip_started_rows(edit self) {
  while @next_row < @rows.size and @rows[@next_row].unstarted == 0 { @next_row += 1 }
}

pub fn Job.row_of(self, ticket: Ticket) -> read Row { @rows[ticket.row].row }

pub fn Job.has_tickets(self) -> Bool {
  // With no tickets left, no piece is waiting.
  claim result or every progress in @rows {
    progress.is_given_up or progress.made + progress.in_making == progress.row.quantity
  }

  not @remakes.is_empty() or @next_row < @rows.size
}

// Remakes come first, so that each is cut as near as it can be to the rest of its row.
pub fn Job.next_ticket(edit self) -> Ticket? {
  claim (result is not none) == (old self).has_tickets()
  claim every index, progress in @rows {
    was = (old @rows)[index]
    progress.made == was.made and progress.in_making == was.in_making + one_if(result?.row == index)
  }

  if not @has_tickets() { return none }
  if @remakes.pop_front() is some(remake) {
    @rows[remake.row].in_making += 1
    return remake
  }

  ticket = Ticket { row: @next_row }
  @rows[ticket.row].unstarted -= 1
  @rows[ticket.row].in_making += 1
  @skip_started_rows()
  ticket
}

pub fn Job.finish(edit self, ticket: Ticket) {
  claim every index, progress in @rows {
    was = (old @rows)[index]
    progress.made == was.made + one_if(index == ticket.row)
      and progress.in_making == was.in_making - one_if(index == ticket.row)
  }

  claim pieces_made(self) == pieces_made(old self) + 1
  claim length_made(self) == length_made(old self) + @rows[ticket.row].row.length

  @rows[ticket.row].in_making -= 1
  @rows[ticket.row].made += 1
}

// Has a spoiled piece made again. If it has had all its tries, the rest of its row would most
// likely waste as much wire, so no more of that row is started.
pub fn Job.spoil(edit self, ticket: Ticket, cause: Cause, uses_a_try: Bool = true) {
  claim every index, progress in @rows {
    was = (old @rows)[index]
    progress.made == was.made and progress.in_making == was.in_making - one_if(index == ticket.row)
  }

  // A row is given up when one of its pieces has had all its tries, and not before.
  claim every index, progress in @rows {
    is_last_try = index == ticket.row and uses_a_try and ticket.failed_tries + 1 >= @max_tries
    progress.is_given_up == ((old @rows)[index].is_given_up or is_last_try)
  }

  @spoiled_by.increment(cause)
  edit progress = @rows[ticket.row]
  progress.in_making -= 1
  progress.spoiled += 1
  if progress.is_given_up { return }

  if not uses_a_try {
    @remakes.push_back(ticket)
    return
  }

  failed_tries = ticket.failed_tries + 1
  if failed_tries < @max_tries {
    @remakes.push_back(Ticket { ..ticket, failed_tries })
    return
  }

  progress.is_given_up = true
  progress.unstarted = 0
  @remakes.retain(remake => remake.row != ticket.row)
  @skip_started_rows()
}

pub fn Job.is_complete(self) -> Bool {
  @rows.all(progress => progress.made == progress.row.quantity)
}
