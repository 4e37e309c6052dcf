// What an agent says about the probes that it sent.
import ./network { Pair }
import ./rejection { Rejection }
import ./routes { Span }

pub const max_age = 1h  // A report is kept for this long after its span ends.
const max_duration = 1h
const max_clock_error = 1m  // How far an agent's clock may be ahead of ours.

// There's always a probe, since a report of none would make a path look healthy.
pub data Probes { sent: Int, received: Int } where sent >= 1 and 0 <= received <= sent

pub type Percent = Decimal(2)

// The rate of loss that probes are weighed against. Being within it isn't enough to make a path
// healthy, since src/weighing.stet also asks for a margin.
pub type Tolerance = Percent where 0 <= it < 100

pub fn Probes.lost(self) -> Int { @sent - @received }

pub fn Probes.plus(self, other: Probes) -> Probes {
  Probes { sent: @sent + other.sent, received: @received + other.received }
}

// Adds these to a total, which is none until it has some probes.
pub fn Probes.added_to(self, total: Probes?) -> Probes {
  if total is some(others) { others.plus(self) } else { self }
}

// Whether more than that percentage of the probes were lost. A unit is a hundredth of a percent.
pub spec fn Probes.exceeds(self, tolerance: Tolerance) -> Bool {
  @received * 10_000 < @sent * (10_000 - tolerance.units)
}

pub fn Probes.is_over(self, tolerance: Tolerance) -> Bool {
  claim result == @exceeds(tolerance)

  // Whatever the tolerance, losing every probe is over it, and losing none isn't.
  claim if @received == 0 { result }
  claim if @received == @sent { not result }

  i128(@lost()) * 10_000 > i128(@sent) * tolerance.units
}

// All of the probes were sent during the span, though they may have arrived after it.
pub data Report { pair: Pair, span: Span, probes: Probes }

// No report that still counts began before this, so older routes aren't needed.
pub fn earliest_start(now: Moment) -> Moment { now - max_age - max_duration }

pub fn Report.check_times(self, now: Moment) {
  claim if succeeds { @span.start >= earliest_start(now) }

  if @span.end - @span.start > max_duration { fail Rejection.span_too_long }
  if @span.end > now + max_clock_error { fail Rejection.in_future }
  if @span.end <= now - max_age { fail Rejection.too_old }
}
