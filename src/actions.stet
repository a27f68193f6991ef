// The queue of things to do to the wire, in the order that they come due. The marker is well ahead
// of the blades, so later pieces are labeled before earlier ones are cut.
import ./cutting_list { Row, label_width }
import ./lemmas { filter_keeps_order }
import ./line { Geometry }
import ./track { Piece }

pub type Step = trim | stamp | strip | cut

// `due` is the position at the wheel when the right point of the piece is at the right station.
pub data Action { due: Int, step: Step, piece: Piece }

pub type Queue { pub readonly actions: Deque<Action> = Deque() }
  claim every i in 0..@actions.size {
    every j in i + 1..@actions.size { @actions[i].due <= @actions[j].due }
  }

pub fn Queue.new() -> Queue { Queue {} }

// Actions that are due at the same position are done in the order that they were added.
fn Queue.add(edit self, action: Action) {
  claim @actions.size == old @actions.size + 1

  // It goes in among the others, which all stay, and ahead of only those that are due later.
  claim any at in 0..=old @actions.size {
    @actions.items() == (old @actions).items()[..at] + [action] + (old @actions).items()[at..]
      and every later in (old @actions).items()[at..] { action.due < later.due }
  }

  claim every other: Action {
    @actions.has(other) == (other == action or (old @actions).has(other))
  }

  var at = @actions.size
  while at > 0 and @actions[at - 1].due > action.due { at -= 1 }
  @actions.insert(at, action)
}

// Whether an action is one that its piece needs, if it's to be made as a row asks.
pub spec fn is_needed(action: Action, row: Row, geometry: Geometry) -> Bool {
  span = action.piece.span
  at_blades = action.due - geometry.blades
  match action.step {
    :trim => at_blades == span.start
    :cut => at_blades == span.end
    :strip => (row.lead_strip > 0 and at_blades == span.start + row.lead_strip)
      or (row.tail_strip > 0 and at_blades == span.end - row.tail_strip)
    :stamp => {
      offset = action.due - geometry.marker - label_width(row.label) - span.start
      (first, second) = row.label_offsets()
      offset == first or (second is some(other) and offset == other)
    }
  }
}

pub spec fn Queue.has_cut_of(self, piece: Piece, geometry: Geometry) -> Bool {
  any action in @actions {
    action.step == :cut and action.piece == piece and action.due == piece.span.end + geometry.blades
  }
}

// Adds everything that has to be done to a piece.
pub fn Queue.plan(edit self, piece: Piece, row: Row, geometry: Geometry) {
  // The queue gains just what the piece needs, and loses nothing.
  claim every action: Action {
    @actions.has(action)
      == ((old @actions).has(action)
        or (action.piece == piece and is_needed(action, row, geometry)))
  }

  claim @has_cut_of(piece, geometry)
  claim every other: Piece {
    if (old self).has_cut_of(other, geometry) { @has_cut_of(other, geometry) }
  }

  (first_label, second_label) = row.label_offsets()
  at_marker = piece.span.start + label_width(row.label) + geometry.marker
  @add(Action { due: at_marker + first_label, step: :stamp, piece })
  if second_label is some(offset) {
    @add(Action { due: at_marker + offset, step: :stamp, piece })
  }

  // Every piece gets a trim, since the wire ahead of it may turn into scrap later. It follows the
  // cut of the piece ahead, which is due at the same position and leaves nothing to trim.
  lead = piece.span.start + geometry.blades
  tail = piece.span.end + geometry.blades
  @add(Action { due: lead, step: :trim, piece })
  if row.lead_strip > 0 {
    @add(Action { due: lead + row.lead_strip, step: :strip, piece })
  }

  if row.tail_strip > 0 {
    @add(Action { due: tail - row.tail_strip, step: :strip, piece })
  }

  @add(Action { due: tail, step: :cut, piece })
}

// Drops what's still to be done to a piece that has been spoiled.
pub fn Queue.cancel(edit self, piece: Piece) {
  claim every action in @actions { action.piece != piece }

  // The other pieces keep all their actions, in the same order.
  claim @actions.items() == (old @actions).items().filter(action => action.piece != piece)

  proof filter_keeps_order(
    @actions.items(),
    action => action.piece != piece,
    (a, b) => a.due <= b.due,
  )
  @actions.retain(action => action.piece != piece)
}

pub fn Queue.next_due(self) -> Int? {
  claim (result is none) == @actions.is_empty()
  claim if result is some(due) {
    every action in @actions { due <= action.due }
  }

  @actions.first()?.due
}

// Removes and returns the next action, if it's due at exactly this position.
pub fn Queue.take_due(edit self, at_wheel: Int) -> Action? {
  claim if result is some(action) { action.due == at_wheel }
  claim (result is not none) == ((old @actions).first()?.due == at_wheel)

  // No other action leaves the queue.
  claim if result is some(action) {
    (old @actions).items() == [action] + @actions.items()
  } else {
    @actions == old @actions
  }

  claim every action in old @actions { result == action or @actions.has(action) }

  if @next_due() != at_wheel { return none }

  action = @actions.pop_front()
  prove every i in 0..@actions.size { @actions[i] == (old @actions)[i + 1] }
  action
}
