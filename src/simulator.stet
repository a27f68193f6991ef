// A simulated line. It keeps its own record of what's on the wire, and knows nothing of the
// driver's plan, so tests can judge the driver by what falls in the bins. It panics if the driver
// does something that would damage a real machine.
import ./cutting_list { label_width }
import ./defects { Defects }
import ./line { Bin, Geometry, Line, Reading, Speed, Stroke }
import ./stock { Spool }
import ./units { Span, counts_per_mm }

// These times are in cycles.
const settling_time = 10
const stamp_time = 40
const stroke_time = 60
const spool_change_time = 90_000

const splice_length = 20 * counts_per_mm

// A slip that's longer than `scuffing_slip` damages the insulation this far either side of it.
const scuffing_slip = 2 * counts_per_mm
const scuff_reach = 2 * counts_per_mm

// The wheel's counter starts just short of wrapping, so that every run crosses that point.
const first_count = 65_000

pub type Mark = label(Text) | strip | splice | scuff
pub data Feature { span: Span, mark: Mark }

// A length of wire in a bin. Its features' positions are from its own lead end.
pub data Offcut { bin: Bin, length: Int, features: List<Feature> }

pub type Simulator {
  geometry: Geometry,
  defects: Defects,
  pub readonly spools_used: Int = 0,
  pub readonly cycles: Int = 0,
  pub readonly at_wheel: Int = 0,
  pub readonly lead_end: Int = 0,
  pub readonly last_offcut: Offcut? = none,
  pub readonly features: List<Feature> = [],  // on the wire that's in the machine
  undetected: Deque<Span> = Deque(),          // splices that haven't wholly passed the detector
  spool_end: Int = 0,                         // the position of the spool's tail
  slip_left: Int = 0,
  is_jammed: Bool = false,
  speed: Speed = 0,
  still_from: Int = 0,
}

pub fn Simulator.new(geometry: Geometry, take defects: Defects) -> Simulator {
  Simulator { geometry, defects }
}

fn Simulator.is_still(self) -> Bool { @speed == 0 and @cycles >= @still_from }

fn Simulator.left_on_spool(self) -> Int { @spool_end - @at_wheel }

fn Simulator.meet_defects(edit self) {
  while @defects.take_at(@at_wheel) is some(kind) {
    match kind {
      :splice => {
        span = Span { start: @at_wheel, end: @at_wheel + splice_length }
        @features.push(Feature { span, mark: :splice })
        @undetected.push_back(span)
      }
      :slip(counts) => {
        @slip_left += counts
        span = Span { start: @at_wheel - scuff_reach, end: @at_wheel + scuff_reach }
        if counts > scuffing_slip { @features.push(Feature { span, mark: :scuff }) }
      }
      :jam => @is_jammed = true
    }
  }
}

fn Simulator.turn_rollers(edit self, counts: Int) {
  var left = counts
  while left > 0 and @left_on_spool() > 0 {
    @meet_defects()
    if @is_jammed { return }

    slipped = min(left, @slip_left)
    @slip_left -= slipped
    left -= slipped

    var moved = min(left, @left_on_spool())
    if @defects.next_position() is some(next) { moved = min(moved, next - @at_wheel) }
    @at_wheel += moved
    left -= moved
  }
}

// Returns whether some of a splice has passed the detector since `was_at_wheel`.
fn Simulator.detect_splice(edit self, was_at_wheel: Int) -> Bool {
  passed = Span { start: was_at_wheel - @geometry.detector, end: @at_wheel - @geometry.detector }
  while @undetected.first() is some(splice) and splice.end <= passed.start {
    @undetected.pop_front()
  }

  passed.length() > 0 and @undetected.first() is some(splice) and splice.overlaps(passed)
}

// Leaves a mark on the `width` counts of wire that have just passed a station.
fn Simulator.leave_mark(edit self, station: Int, width: Int, take mark: Mark) {
  end = @at_wheel - station
  if end - width < @lead_end { panic("a tool was used where there's no wire") }
  @features.push(Feature { span: Span { start: end - width, end }, mark })
}

// Puts the wire up to a position in a bin.
fn Simulator.drop_wire(edit self, end: Int, bin: Bin) {
  span = Span { start: @lead_end, end }
  if span.length() <= 0 { panic("there's no wire to take off") }

  features = @features.filter(feature => feature.span.start < span.end).map(feature => {
    start = feature.span.start - span.start
    Feature { ..feature, span: Span { start, end: start + feature.span.length() } }
  })

  // A feature that the blades went through is on both sides of the cut.
  @features.retain(feature => feature.span.end > span.end)
  @last_offcut = Offcut { bin, length: span.length(), features }
  @lead_end = span.end
}

pub Simulator is Line {
  pub fn feed(edit self, speed: Speed) -> Reading {
    if (speed - @speed).abs() > 1 { panic("the motor stalled on a sudden change of speed") }
    @speed = speed
    @cycles += 1
    if speed > 0 { @still_from = @cycles + settling_time }

    was_at_wheel = @at_wheel
    @turn_rollers(speed)
    Reading {
      wheel: u16.wrap(first_count + @at_wheel),
      is_still: @is_still(),
      saw_splice: @detect_splice(was_at_wheel),
      has_wire: @left_on_spool() > 0,
    }
  }

  pub fn stamp(edit self, label: Str) {
    if not @is_still() { panic("the marker stamped moving wire") }
    @cycles += stamp_time
    @leave_mark(@geometry.marker, label_width(label), :label(label))
  }

  pub fn close_blades(edit self, stroke: Stroke) {
    if not @is_still() { panic("the blades closed on moving wire") }
    @cycles += stroke_time
    match stroke {
      :strip => @leave_mark(@geometry.blades, 0, :strip)
      :cut(bin) => @drop_wire(@at_wheel - @geometry.blades, bin)
    }
  }

  pub fn pull_out(edit self, wound: Size) {
    if not @is_still() { panic("the operator reached into a running feed") }
    if wound > 0 and @left_on_spool() == 0 { panic("wire was wound onto a spool that had run out") }
    if @at_wheel - wound < @lead_end { panic("more wire was wound back than the machine held") }
    if @lead_end < @at_wheel - wound { @drop_wire(@at_wheel - wound, :scrap) }
    @lead_end = @at_wheel
    @features.clear()
    @undetected.clear()
    @spool_end = @at_wheel
  }

  pub fn load(edit self, spool: Spool) {
    if not @is_still() { panic("the operator reached into a running feed") }
    if @lead_end < @spool_end { panic("a spool was loaded behind the old wire") }

    // The first spool is loaded before the clock starts.
    if @spools_used > 0 { @cycles += spool_change_time }
    @spools_used += 1
    @spool_end = @at_wheel + spool.length
  }
}
