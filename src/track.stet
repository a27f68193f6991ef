// Knows which stretch of the wire in the machine belongs to which piece, and accounts for every
// count that's measured. Only `cut` can accept a piece. Wire that's in no piece is scrap,
// unless it's wound back.
import ./accounts { Ledger }
import ./blemishes { Blemishes }
import ./job { Ticket }
import ./lemmas { filter_keeps_order }
import ./units { Span }

pub data Piece { span: Span, ticket: Ticket }

// What the track makes of the wire that a cut drops.
pub type Verdict = good(Piece) | scrap(Span)

// A label that was printed, and the piece that it was printed for.
pub data Label { span: Span, owner: Piece }

pub type Track {
  // The position that's under the wheel. Positions run on when wire is wound back.
  pub readonly at_wheel: Int = 0,
  pub readonly wound: Int = 0,
  pub readonly good: Int = 0,
  pub readonly scrap: Int = 0,
  pub readonly in_machine: Int = 0,
  // The pieces in the making, from the blades back to the wheel.
  pub readonly pieces: Deque<Piece> = Deque(),
  // No new piece may start before this position.
  clean_from: Int = 0,
  // What would keep the loaded spool's wire from being wound back. Nothing else depends on these.
  pub readonly blemishes: Blemishes = Blemishes.new(0),
  pub readonly labels: ProofOnly<List<Label>> = proof_only([]),
  pub readonly flaws: ProofOnly<List<Span>> = proof_only([]),
}
  // **The ledger balances.**
  claim @at_wheel - @wound == @good + @scrap + @in_machine
  claim @good >= 0 and @scrap >= 0 and @in_machine >= 0 and @wound >= 0

  // **A piece contains no flaw that has been reported.**
  claim every piece in @pieces {
    every flaw in @flaws { not flaw.overlaps(piece.span) }
  }

  // **A piece carries no other piece's label.**
  claim every piece in @pieces {
    every label in @labels {
      if label.span.overlaps(piece.span) { label.owner == piece }
    }
  }

  // These say why a new piece can't land on an old piece, flaw or label.
  claim every flaw in @flaws { flaw.end <= @clean_from }
  claim every piece in @pieces { @good + @scrap + @wound <= piece.span.start < piece.span.end }
  claim every i in 0..@pieces.size {
    every j in i + 1..@pieces.size { @pieces[i].span.end <= @pieces[j].span.start }
  }

  claim every label in @labels {
    label.span.end <= @at_wheel and label.span.end <= free_from(@pieces, @clean_from)
  }

  claim @good + @scrap + @wound <= free_from(@pieces, @clean_from)

  // Every label counts against winding back.
  claim every label in @labels { label.span.end <= @blemishes.marked_to }

  // No label or flaw is ever forgotten.
  claim every method {
    (old @labels).is_prefix_of(@labels) and (old @flaws).is_prefix_of(@flaws)
  }

  // Only a cut moves wire into a bin, and only winding moves it back to a spool.
  claim every method except [cut] { @good == old @good and @scrap == old @scrap }
  claim every method except [wind_back] { @wound == old @wound }

fn free_from(pieces: Deque<Piece>, clean_from: Int) -> Int {
  if pieces.last() is some(last) { max(last.span.end, clean_from) } else { clean_from }
}

pub fn Track.new() -> Track { Track {} }

pub fn Track.ledger(self) -> Ledger {
  Ledger { fed: @at_wheel - @wound, good: @good, scrap: @scrap, in_machine: @in_machine }
}

// The position of the wire's free end, where it was last cut or loaded.
pub fn Track.lead_end(self) -> Int { @good + @scrap + @wound }

// Whether all of a stretch of wire has been reported as a flaw.
pub spec fn Track.has_flaw(self, start: Int, end: Int) -> Bool {
  any flaw in @flaws { flaw.start <= start and end <= flaw.end }
}

// Wire that has been reported as a flaw is still one after more are added.
pub proof fn flaw_stays(earlier: Track, later: Track, start: Int, end: Int) {
  about earlier.has_flaw(start, end), later.has_flaw(start, end)

  require earlier.flaws.is_prefix_of(later.flaws), earlier.has_flaw(start, end)

  claim later.has_flaw(start, end)
}

// Where the next piece would start.
pub fn Track.next_start(self) -> Int { free_from(@pieces, @clean_from) }

pub fn Track.advance(edit self, measured: Size) {
  claim @at_wheel == old @at_wheel + measured and @good == old @good and @scrap == old @scrap

  @at_wheel += measured
  @in_machine += measured
}

// Sets aside the next free stretch of wire for a piece.
pub fn Track.lay_out(edit self, ticket: Ticket, length: Int) -> Piece {
  require length > 0
  claim result.span.length() == length and result.ticket == ticket
  claim @pieces.items() == (old @pieces).items() + [result]

  start = @next_start()
  piece = Piece { span: Span { start, end: start + length }, ticket }
  @pieces.push_back(piece)
  piece
}

// Call this before a label is printed. It panics unless the label lies on its own piece.
pub fn Track.note_label(edit self, owner: Piece, span: Span) {
  require @pieces.has(owner), owner.span.contains(span), span.end <= @at_wheel
  claim @labels == old @labels + [Label { span, owner }]

  @labels = proof_only(@labels + [Label { span, owner }])
  @blemishes.add(:label, span)
}

pub fn Track.note_blemish(edit self, kind: blemishes.Kind, span: Span) {
  @blemishes.add(kind, span)
}

// A spool's blemishes leave with it, even a scuff that reaches past the wheel.
pub fn Track.forget_blemishes(edit self) { @blemishes = Blemishes.new(@at_wheel) }

// Turns every piece that a flaw touches into scrap, and returns those pieces. The others keep their
// places, since they may be labeled already.
pub fn Track.spoil(edit self, flaw: Span) -> List<Piece> {
  claim @flaws == old @flaws + [flaw]
  claim every piece in old @pieces {
    if flaw.overlaps(piece.span) { result.has(piece) } else { @pieces.has(piece) }
  }

  // Each piece is in one place or the other, once.
  claim result == (old @pieces).items().filter(piece => flaw.overlaps(piece.span))
  claim @pieces.items() == (old @pieces).items().filter(piece => not flaw.overlaps(piece.span))

  proof filter_keeps_order(
    @pieces.items(),
    piece => not flaw.overlaps(piece.span),
    (a, b) => a.span.end <= b.span.start,
  )

  spoiled = @pieces.filter(piece => flaw.overlaps(piece.span)).into_list()
  @pieces.retain(piece => not flaw.overlaps(piece.span))
  @flaws = proof_only(@flaws + [flaw])

  // What's left of a long piece needn't be wasted, but any wire that has been measured may carry
  // that piece's label.
  @clean_from = max(@clean_from, max(flaw.end, @at_wheel))
  spoiled
}

// Accounts for a cut at a position, and says whether the wire that drops is a good piece.
pub fn Track.cut(edit self, position: Int) -> Verdict {
  require @lead_end() < position <= @at_wheel
  claim @at_wheel == old @at_wheel and @lead_end() == position

  claim if result is :scrap(span) { @good == old @good and @scrap == old @scrap + span.length() }

  // A piece is accepted if and only if the wire that drops is exactly that piece.
  claim (result is :good(_))
    == (old @pieces).any(piece => { piece.span == Span { start: old @lead_end(), end: position } })

  claim if result is :good(piece) {
    piece.span.start == old @lead_end() and piece.span.end == position
  }

  claim if result is :good(piece) {
    (old @pieces).has(piece) and @good == old @good + piece.span.length() and @scrap == old @scrap
  }

  claim if result is :good(piece) {
    every flaw in @flaws { not flaw.overlaps(piece.span) }
  }

  claim if result is :good(piece) {
    every label in @labels {
      if label.span.overlaps(piece.span) { label.owner == piece }
    }
  }

  claim every piece in @pieces { position <= piece.span.start }

  // No other piece leaves the track.
  claim (old @pieces).items()
    == if result is :good(piece) { [piece] + @pieces.items() } else { @pieces.items() }

  span = Span { start: @lead_end(), end: position }
  @in_machine -= span.length()
  @clean_from = max(@clean_from, position)
  @blemishes.forget_before(position)
  if @pieces.first() is some(piece) and piece.span.overlaps(span) {
    if piece.span != span { panic("the blades missed the end of a piece") }
    @pieces.pop_front()
    @good += span.length()
    return :good(piece)
  }

  @scrap += span.length()
  :scrap(span)
}

// Accounts for all the wire in the machine going back on its spool, and returns that stretch.
pub fn Track.wind_back(edit self) -> Span {
  require @pieces.is_empty(), @blemishes.allow_winding_from(@lead_end())
  claim result == Span { start: old @lead_end(), end: @at_wheel } and @at_wheel == old @at_wheel
  claim @wound == old @wound + old @in_machine and @in_machine == 0

  span = Span { start: @lead_end(), end: @at_wheel }
  @wound += @in_machine
  @in_machine = 0
  @clean_from = max(@clean_from, @at_wheel)
  span
}
