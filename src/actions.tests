import ./job { Ticket }
import ./units { Span }

const geometry = Geometry { detector: 500, marker: 600, blades: 2000 }

fn Queue.plan_at(edit self, start: Int, length: Int, strip: Int = 0) {
  piece = Piece { span: Span { start, end: start + length }, ticket: Ticket { row: 0 } }
  row = Row { label: "AB", length, quantity: 1, lead_strip: strip, tail_strip: strip }
  @plan(piece, row, geometry)
}

// Empties the queue, and lists each action's position, step and the start of its piece.
fn Queue.drain(edit self) -> List<(Int, Step, Int)> {
  var steps = List<(Int, Step, Int)>()
  while @next_due() is some(due) {
    expect @take_due(due - 1) is none
    action = @take_due(due) else panic("it's due")
    steps.push((action.due, action.step, action.piece.span.start))
  }

  steps
}

test "short pieces are all labeled before the first is cut" {
  var queue = Queue.new()
  queue.plan_at(0, 200)
  queue.plan_at(200, 200)
  expect queue.drain() == [
    (720, :stamp, 0),
    (920, :stamp, 200),
    (2000, :trim, 0),
    (2200, :cut, 0),
    (2200, :trim, 200),
    (2400, :cut, 200),
  ]
}

test "a long piece has its lead stripped before its tail is labeled" {
  var queue = Queue.new()
  queue.plan_at(0, 5000, strip: 60)
  expect queue.drain() == [
    (750, :stamp, 0),
    (2000, :trim, 0),
    (2060, :strip, 0),
    (5490, :stamp, 0),
    (6940, :strip, 0),
    (7000, :cut, 0),
  ]
}

test "canceling a piece leaves the others' actions in order" {
  var queue = Queue.new()
  queue.plan_at(0, 200)
  queue.plan_at(200, 200)
  queue.cancel(queue.actions[0].piece)
  expect queue.drain() == [(920, :stamp, 200), (2200, :trim, 200), (2400, :cut, 200)]
}
