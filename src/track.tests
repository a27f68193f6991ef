import sim
import tasks

const ticket = Ticket { row: 0 }

test "pieces are laid end to end, and accepted as they're cut off" {
  var track = Track.new()
  first = track.lay_out(ticket, 300)
  second = track.lay_out(ticket, 200)
  expect second.span == Span { start: 300, end: 500 }

  track.advance(1000)
  expect track.cut(300) == :good(first)
  expect track.cut(500) == :good(second)
  expect track.cut(540) == :scrap(Span { start: 500, end: 540 })
  expect track.ledger() == Ledger { fed: 1000, good: 500, scrap: 40, in_machine: 460 }
  expect track.next_start() == 540
}

test "a flaw spoils the pieces that it touches, and no others" {
  var track = Track.new()
  pieces = List.filled_by(4, _ => track.lay_out(ticket, 100))
  track.advance(350)
  expect track.spoil(Span { start: 100, end: 201 }) == [pieces[1], pieces[2]]
  expect track.next_start() == 400

  track.advance(650)
  expect track.cut(100) == :good(pieces[0])
  expect track.cut(300) == :scrap(Span { start: 100, end: 300 })
  expect track.cut(400) == :good(pieces[3])
}

test "after a long piece is spoiled, the next starts on wire that can't have been labeled" {
  var track = Track.new()
  piece = track.lay_out(ticket, 50_000)
  track.advance(900)
  expect track.spoil(Span { start: 10, end: 20 }) == [piece]
  expect track.next_start() == 900

  expect track.spoil(Span { start: 890, end: 950 }) == []
  expect track.next_start() == 950
}

test "wire that's wound back leaves the ledger, and positions run on" {
  var track = Track.new()
  first = track.lay_out(ticket, 300)
  track.advance(1000)
  track.note_label(first, Span { start: 260, end: 300 })
  expect track.cut(300) == :good(first)
  expect track.wind_back() == Span { start: 300, end: 1000 }
  expect track.ledger() == Ledger { fed: 300, good: 300 } and track.wound == 700

  second = track.lay_out(ticket, 200)
  track.advance(900)
  expect second.span.start == 1000 and track.cut(1200) == :good(second)
  expect track.ledger() == Ledger { fed: 1200, good: 500, in_machine: 700 }
}

type Mistake = short_cut | long_cut | stray_label | wound_piece | wound_label

fn make(mistake: Mistake) {
  var track = Track.new()
  piece = track.lay_out(ticket, 300)
  track.advance(1000)
  match mistake {
    :short_cut => _ = track.cut(299)
    :long_cut => _ = track.cut(301)
    :stray_label => track.note_label(piece, Span { start: 261, end: 301 })
    :wound_piece => _ = track.wind_back()
    :wound_label => {
      track.note_label(piece, Span { start: 60, end: 100 })
      _ = track.spoil(piece.span)
      _ = track.cut(99)
      _ = track.wind_back()
    }
  }
}

test "a cut or a label that's out by one count panics, as does winding back a piece or a label" {
  mistake = each(Mistake.all)
  sim.allow_panics(1)
  expect tasks.isolated(() => make(mistake)) fails tasks.StopReport { .. }
}
