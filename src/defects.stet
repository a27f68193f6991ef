// What the simulated wire has in store for the driver.
import random
import ./units { counts_per_mm }

const longest_random_slip = 6 * counts_per_mm

// At a slip, the wire stands still while the rollers turn that many counts. At a jam it never
// moves again.
pub type Kind = splice | slip(u16) | jam

pub data Defect { position: Int, kind: Kind }

// Splices and slips at random, this many counts apart on average. 0 means none.
pub data Scatter { seed: Int = 0, splice_gap: Size = 0, slip_gap: Size = 0 }

// An endless run of random defects of one kind. Each has its own generator, so a seed puts the
// splices in the same places whatever the slips are.
type Series { rng: random.Rng, mean_gap: Size, is_slip: Bool }

type Upcoming { defect: Defect, series: Series? = none }

// The listed defects that haven't reached the wheel yet, and the next of each series. The nearest
// is last.
pub type Defects { ahead: List<Upcoming> }

pub fn Defects.new(listed: [Defect], scatter: Scatter = Scatter {}) -> Defects {
  sorted = listed.sorted_by(defect => -defect.position)
  var defects = Defects { ahead: sorted.map(defect => Upcoming { defect }) }
  for index, (mean_gap, is_slip) in [(scatter.splice_gap, false), (scatter.slip_gap, true)] {
    if mean_gap > 0 {
      defects.add_next(Series { rng: random.stream(scatter.seed, index), mean_gap, is_slip }, 0)
    }
  }

  defects
}

fn Defects.add_next(edit self, take series: Series, after: Int) {
  // Exponential gaps make a defect equally likely at every count.
  gap = -F64(series.mean_gap) * (1.0 - series.rng.float()).ln()
  position = after + 1 + (gap.to_int() else panic("a gap is under 40 times the mean"))
  kind: Kind = if series.is_slip {
    :slip(u16(series.rng.between(1, longest_random_slip)))
  } else {
    :splice
  }

  at = @ahead.partition_point(upcoming => upcoming.defect.position > position)
  @ahead.insert(at, Upcoming { defect: Defect { position, kind }, series })
}

pub fn Defects.next_position(self) -> Int? { @ahead.last()?.defect.position }

pub fn Defects.take_at(edit self, position: Int) -> Kind? {
  if @next_position() != position { return none }
  upcoming = try @ahead.pop()
  if upcoming.series is some(series) { @add_next(series, position) }
  upcoming.defect.kind
}
