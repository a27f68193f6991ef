// Decides which piece to make next, and counts those that are finished.
import ./cutting_list { Row }
import ./stock { Stock }

// One piece that's owed. `row` is its place in the cutting list.
pub data Ticket { row: Size, failed_tries: Size = 0 }

// Why a piece was spoiled.
pub type Cause = splice | slip | spool_change

// Why a row was given up.
pub type Reason = out_of_tries | no_spool

pub data Progress {
  row: Row,
  unstarted: Size,
  in_making: Size = 0,  // tickets that have been handed out, and not yet finished or spoiled
  made: Size = 0,
  spoiled: Size = 0,
  given_up: Reason? = none,
}

pub fn Progress.is_given_up(self) -> Bool { @given_up is not none }

pub type Tries = Int where it >= 1

pub type Job {
  pub readonly rows: List<Progress>,
  pub readonly max_tries: Tries,
  pub readonly spoiled_by: Map<Cause, Int> = Map(),
  to_start: Deque<Size>,  // rows, a wire at a time, and in the list's order within each
  remakes: Deque<Ticket> = Deque(),
  // For each wire, the rows that may yet lack a spool, with the longest piece last.
  by_length: List<List<Size>>,
}
  // **Each piece that was asked for is made, in the making or waiting its turn,** and there are no
  // others. Only a row that's given up is short of any.
  claim every index, progress in @rows {
    counted = progress.made + progress.in_making + waiting(progress, index, @remakes.items())
    if progress.is_given_up() {
      counted < progress.row.quantity
    } else {
      counted == progress.row.quantity
    }
  }

  // Nothing more of such a row is started.
  claim every index, progress in @rows {
    if progress.is_given_up() { waiting(progress, index, @remakes.items()) == 0 }
  }

  // No row is passed over.
  claim every index, progress in @rows {
    if progress.unstarted > 0 { @to_start.has(index) }
  }

  // Only a spoiled piece or a lack of wire can end a row.
  claim every method except [spoil, give_up_without_spool, give_up] {
    every index, progress in @rows { progress.given_up == (old @rows)[index].given_up }
  }

  // Only a finished piece counts as made.
  claim every method except [finish] {
    pieces_made(self) == pieces_made(old self) and length_made(self) == length_made(old self)
  }

  claim every method except [finish] {
    every wire: Int { length_made_of(self, wire) == length_made_of(old self, wire) }
  }

  // The list itself never changes.
  claim every method { has_same_list(old self, self) }

// How many of a row's pieces are waiting to be started or remade.
spec fn waiting(progress: Progress, index: Int, remakes: [Ticket]) -> Int {
  progress.unstarted + remakes.count(remake => remake.row == index)
}

pub spec fn pieces_made(job: Job) -> Int { job.rows.sum(progress => progress.made) }

pub spec fn length_made(job: Job) -> Int {
  job.rows.sum(progress => progress.made * progress.row.length)
}

pub spec fn length_made_of(job: Job, wire: Int) -> Int {
  job.rows.sum(progress => if progress.row.wire == wire {
    progress.made * progress.row.length
  } else {
    0
  })
}

// Whether each row that `later` has given up for want of wire had been already in `earlier`, or
// else has a piece that, with `overhead` more, is longer than every spool of its wire in `stock`.
pub spec fn lacks_wire_with_cause(earlier: Job, later: Job, stock: Stock, overhead: Int) -> Bool {
  every index, progress in later.rows {
    if progress.given_up == :no_spool {
      earlier.rows.get(index)?.given_up == :no_spool
        or not stock.could_supply(progress.row.wire, progress.row.length + overhead)
    }
  }
}

spec fn one_if(condition: Bool) -> Int {
  if condition { 1 } else { 0 }
}

pub spec fn has_same_list(a: Job, b: Job) -> Bool {
  a.rows.size == b.rows.size
    and every index, progress in a.rows { b.rows[index].row == progress.row }
}

pub fn Job.new(rows: [Row], wire_count: Size, max_tries: Tries) -> Job {
  claim result.rows == rows.map(row => Progress { row, unstarted: row.quantity })

  indexes = List.filled_by(rows.size, index => Size(index))
  var by_length = List.filled(wire_count, List<Size>())
  for index in indexes.sorted_by(index => rows[index].length) {
    by_length[rows[index].wire].push(index)
  }

  var job = Job {
    rows: rows.map(row => Progress { row, unstarted: row.quantity }),
    max_tries,
    to_start: Deque.of(indexes.sorted_by(index => rows[index].wire)),
    by_length,
  }

  job.skip_started_rows()
  job
}

fn Job.skip_started_rows(edit self) {
  while @to_start.first() is some(index) and @rows[index].unstarted == 0 { @to_start.pop_front() }
}

pub fn Job.row_of(self, ticket: Ticket) -> read Row { @rows[ticket.row].row }

pub fn Job.has_tickets(self) -> Bool {
  // With no tickets left, no piece is waiting.
  claim result or every progress in @rows {
    progress.is_given_up() or progress.made + progress.in_making == progress.row.quantity
  }

  not @remakes.is_empty() or not @to_start.is_empty()
}

fn Job.upcoming_index(self) -> Size? { @remakes.first()?.row else @to_start.first() }

// The row of the piece that `next_ticket` would hand out.
pub fn Job.upcoming_row(self) -> read Row? { @rows[try @upcoming_index()].row }

// Remakes come first, so that each is cut as near as it can be to the rest of its row.
pub fn Job.next_ticket(edit self) -> Ticket? {
  claim (result is not none) == (old self).has_tickets()
  claim result?.row == (old self).upcoming_index()
  claim every index, progress in @rows {
    was = (old @rows)[index]
    progress.made == was.made and progress.in_making == was.in_making + one_if(result?.row == index)
  }

  if not @has_tickets() { return none }
  if @remakes.pop_front() is some(remake) {
    @rows[remake.row].in_making += 1
    return remake
  }

  ticket = Ticket { row: @to_start[0] }
  @rows[ticket.row].unstarted -= 1
  @rows[ticket.row].in_making += 1
  @skip_started_rows()
  ticket
}

pub fn Job.finish(edit self, ticket: Ticket) {
  claim every index, progress in @rows {
    was = (old @rows)[index]
    progress.made == was.made + one_if(index == ticket.row)
      and progress.in_making == was.in_making - one_if(index == ticket.row)
  }

  claim pieces_made(self) == pieces_made(old self) + 1
  claim length_made(self) == length_made(old self) + @rows[ticket.row].row.length
  claim every wire: Int {
    row = @rows[ticket.row].row
    length_made_of(self, wire)
      == length_made_of(old self, wire) + if row.wire == wire { row.length } else { 0 }
  }

  @rows[ticket.row].in_making -= 1
  @rows[ticket.row].made += 1
}

// Has a spoiled piece made again. If it has had all its tries, the rest of its row would most
// likely waste as much wire, so no more of that row is started.
pub fn Job.spoil(edit self, ticket: Ticket, cause: Cause) {
  claim every index, progress in @rows {
    was = (old @rows)[index]
    progress.made == was.made and progress.in_making == was.in_making - one_if(index == ticket.row)
  }

  // A row is given up when one of its pieces has had all its tries, and not before. A spool change
  // never uses a try.
  claim every index, progress in @rows {
    was = (old @rows)[index]
    is_last_try =
      index == ticket.row and cause != :spool_change and ticket.failed_tries + 1 >= @max_tries
    if is_last_try and was.given_up is none {
      progress.given_up == :out_of_tries
    } else {
      progress.given_up == was.given_up
    }
  }

  @spoiled_by.increment(cause)
  edit progress = @rows[ticket.row]
  progress.in_making -= 1
  progress.spoiled += 1
  if progress.is_given_up() { return }

  if cause is :spool_change {
    @remakes.push_back(ticket)
    return
  }

  failed_tries = ticket.failed_tries + 1
  @remakes.push_back(Ticket { ..ticket, failed_tries })
  if failed_tries >= @max_tries { @give_up(ticket.row, :out_of_tries) }
}

// Starts no more of a row, if any of it is waiting.
fn Job.give_up(edit self, index: Size, reason: Reason) {
  claim every other, progress in @rows {
    was = (old @rows)[other]
    is_ended =
      other == index and was.given_up is none and was.made + was.in_making < was.row.quantity
    progress.made == was.made
      and progress.in_making == was.in_making
      and if is_ended { progress.given_up == reason } else { progress.given_up == was.given_up }
  }

  edit progress = @rows[index]
  if progress.is_given_up() or progress.made + progress.in_making == progress.row.quantity {
    return
  }

  progress.given_up = reason
  progress.unstarted = 0
  @remakes.retain(remake => remake.row != index)
  @skip_started_rows()
}

// Gives up each unfinished row of a wire if no spool in stock can hold its piece and `overhead`
// more. Call it only while the machine is empty.
pub fn Job.give_up_without_spool(edit self, wire: Size, stock: Stock, overhead: Int) {
  claim lacks_wire_with_cause(old self, self, stock, overhead)

  // It ends no row for any other reason.
  claim every index, progress in @rows {
    was = (old @rows)[index]
    progress.made == was.made
      and progress.in_making == was.in_making
      and (progress.given_up == was.given_up
        or (was.given_up is none and progress.given_up == :no_spool))
  }

  // A spool that holds the longest piece holds the rest, so a long list isn't read at every load.
  while @by_length[wire].last() is some(index) {
    row = @rows[index].row
    if stock.has_spool(row.wire, row.length + overhead) { return }
    @by_length[wire].pop()
    @give_up(index, :no_spool)
  }
}

pub fn Job.is_complete(self) -> Bool {
  @rows.all(progress => progress.made == progress.row.quantity)
}
