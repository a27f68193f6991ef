import sim
import tasks

const ticket = Ticket { row: 0 }

fn Track.ledger(self) -> (Int, Int, Int, Int) { (@fed, @good, @scrap, @in_machine) }

test "pieces are laid end to end, and accepted as they're cut off" {
  var track = Track.new()
  first = track.lay_out(ticket, 300)
  second = track.lay_out(ticket, 200)
  expect second.span == Span { start: 300, end: 500 }

  track.advance(1000)
  expect track.cut(300) == :good(first)
  expect track.cut(500) == :good(second)
  expect track.cut(540) == :scrap(Span { start: 500, end: 540 })
  expect track.ledger() == (1000, 500, 40, 460)
  expect track.next_start() == 540
}

type Mistake = short_cut | long_cut | stray_label

fn make(mistake: Mistake) {
  var track = Track.new()
  piece = track.lay_out(ticket, 300)
  track.advance(1000)
  match mistake {
    :short_cut => _ = track.cut(299)
    :long_cut => _ = track.cut(301)
    :stray_label => track.note_label(piece, Span { start: 261, end: 301 })
  }
}

test "a cut or a label that's out by one count panics" {
  mistake = each(Mistake.all)
  sim.allow_panics(1)
  expect tasks.isolated(() => make(mistake)) fails tasks.StopReport { .. }
}
