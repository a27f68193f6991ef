// What keeps a stretch of wire from being wound back onto its spool: whatever could spoil a piece
// of the next job unseen. A stretch always ends at the wheel, so it's known by where it starts.
import ./units { Span }

pub type Kind = label | scuff | splice

// The blemishes of one spool.
pub type Blemishes {
  // No label or scuff reaches past this position.
  pub readonly marked_to: Int,
  splices: Deque<Span> = Deque(),  // in order along the wire
}

// For a spool whose wire starts at this position.
pub fn Blemishes.new(start: Int) -> Blemishes { Blemishes { marked_to: start } }

pub fn Blemishes.add(edit self, kind: Kind, span: Span) {
  match kind {
    // No sensor would find these again, so none of one may be on the stretch.
    :label | :scuff => @marked_to = max(@marked_to, span.end)

    // The detector will see a whole splice again, but might miss just the end of one.
    :splice => @splices.push_back(span)
  }
}

// Forgets the splices on wire that has been cut off.
pub fn Blemishes.forget_before(edit self, position: Int) {
  while @splices.first() is some(splice) and splice.end <= position { @splices.pop_front() }
}

pub fn Blemishes.allow_winding_from(self, start: Int) -> Bool {
  @marked_to <= start and not @splices.any(splice => splice.start < start < splice.end)
}
