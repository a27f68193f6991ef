// What the simulated wire has in store for the driver.

// At a slip, the wire stands still while the rollers turn that many counts. At a jam it never
// moves again.
pub type Kind = splice | slip(u16) | jam

pub data Defect { position: Int, kind: Kind }

// The defects that haven't reached the wheel yet. The nearest is last.
pub type Defects { ahead: List<Defect> }

pub fn Defects.new(listed: [Defect]) -> Defects {
  Defects { ahead: listed.sorted_by(defect => -defect.position) }
}

pub fn Defects.next_position(self) -> Int? { @ahead.last()?.position }

pub fn Defects.take_at(edit self, position: Int) -> Kind? {
  if @next_position() == position { @ahead.pop()?.kind } else { none }
}
