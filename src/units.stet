// The driver works in whole counts of the measuring wheel's encoder. People give lengths in
// millimeters to one decimal place, which is exactly one count, so nothing is ever rounded.

pub const counts_per_mm = 10
pub const counts_per_meter = 1000 * counts_per_mm

pub type Tenths = Decimal(1)
pub type Meters = Decimal(4)

// The upper limit, 100 km, is only there to keep sums of lengths far from overflow.
pub type Millimeters = Tenths where 0 <= it <= 100_000_000

pub fn counts(length: Millimeters) -> Int { length.units }

pub fn mm_text(length: Int) -> Text { Tenths.units(length).text().without_trailing_zeros() }

pub fn meters_text(length: Int) -> Text { Meters.units(length).text() }

// A stretch of wire, from `start` up to but not including `end`. A position along the wire is the
// number of counts that the wheel had measured when that point passed under it.
pub data Span { start: Int, end: Int }

pub fn Span.length(self) -> Int { @end - @start }

pub fn Span.overlaps(self, other: Span) -> Bool {
  // The track's claims rest on this test, so it's proved to mean that a count is in both spans.
  claim if @start < @end and other.start < other.end {
    result == any at in @start..@end { other.start <= at < other.end }
  }

  @start < other.end and other.start < @end
}

pub fn Span.contains(self, other: Span) -> Bool { @start <= other.start and other.end <= @end }

expect counts(12.5) == 125
expect mm_text(125) == "12.5" and mm_text(1000) == "100" and mm_text(0) == "0"
expect meters_text(12_345) == "1.2345"

test "two spans overlap when they share a count, and not when they only meet" (a: u8, b: u8) {
  first = Span { start: a, end: Int(a) + 3 }
  second = Span { start: b, end: Int(b) + 5 }
  shared_counts =
    List.filled_by(3, i => first.start + i).count(at => second.start <= at < second.end)
  expect first.overlaps(second) == (shared_counts > 0)
  expect second.contains(first) == (shared_counts == 3)
}
