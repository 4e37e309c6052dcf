// Decides whether probes are firm evidence, or could have come out as they did by chance, and
// what that makes of a path.
import ./reports { Probes, Report, Tolerance }

// How far a loss has to be from the tolerated one, in square roots of that.
pub type Margin = Int where 0 <= it <= 5

pub type Minutes = Int where 1 <= it <= 60

// A report is recent if its span ended less than `recent` minutes ago.
pub data Criteria { tolerance: Tolerance, margin: Margin, recent: Minutes }

pub spec fn Criteria.finds_recent(self, report: Report, now: Moment) -> Bool {
  now - report.span.end < 1m * @recent
}

// The reports that end after this time are recent.
pub fn Criteria.recent_cutoff(self, now: Moment) -> Moment {
  claim every report: Report { (report.span.end > result) == @finds_recent(report, now) }

  now - 1m * @recent
}

pub type Weight = good | bad | neither

// Whether `gap` is more than the margin times the square root of `allowed`, and whether it's at
// least that. Both are in ten-thousandths of a probe.
spec fn passes_margin(gap: Int, allowed: Int, margin: Int) -> Bool {
  gap > 0 and gap * gap > margin * margin * allowed * 10_000
}

spec fn reaches_margin(gap: Int, allowed: Int, margin: Int) -> Bool {
  gap >= 0 and gap * gap >= margin * margin * allowed * 10_000
}

pub spec fn Criteria.finds_bad(self, probes: Probes) -> Bool {
  (allowed, lost) = (probes.sent * @tolerance.units, (probes.sent - probes.received) * 10_000)
  probes.received == 0 or passes_margin(lost - allowed, allowed, @margin)
}

pub spec fn Criteria.finds_good(self, probes: Probes) -> Bool {
  (allowed, lost) = (probes.sent * @tolerance.units, (probes.sent - probes.received) * 10_000)
  reaches_margin(allowed - lost, allowed, @margin)
}

pub fn Criteria.weigh(self, probes: Probes) -> Weight {
  claim never panics
  claim (result is :bad) == @finds_bad(probes)
  claim (result is :good) == @finds_good(probes)

  // A margin only ever withholds what the plain tolerance would say, and one of 0 never does.
  claim if result is :bad { probes.exceeds(@tolerance) and probes.received < probes.sent }
  claim if result is :good { not probes.exceeds(@tolerance) and probes.received > 0 }
  claim if @margin == 0 { result is not :neither }

  if probes.received == 0 { return :bad }

  // These are in ten-thousandths of a probe, and squares are compared, so that nothing is rounded.
  allowed = i128(probes.sent) * @tolerance.units
  excess = i128(probes.lost()) * 10_000 - allowed
  margin_squared = allowed * (@margin * @margin * 10_000)
  side: Weight = if excess > 0 { :bad } else { :good }

  // A square that doesn't fit is far beyond any margin.
  excess_squared = excess.checked_mul(excess) else return side
  is_firm = excess_squared > margin_squared or (excess_squared == margin_squared and side is :good)
  if is_firm { side } else { :neither }
}

// A path that's `lossy(:recent_only)` has bad recent probes, but not over the whole window.
pub type Verdict = healthy | lossy(Extent) | inconclusive(Doubt)
pub type Extent = window | recent_only

// A `stale` path has no recent report. Of the others, one that's `too_close` lost more than the
// tolerance, and one with `too_few` probes didn't.
pub type Doubt = stale | too_close | too_few

// `probes` are all of a path's in the window, and `recent` are those in its recent reports.
pub fn Criteria.judge(self, probes: Probes, recent: Probes?) -> Verdict {
  spec is_recently_bad = recent is some(latest) and @finds_bad(latest)
  claim never panics
  claim (result is :lossy(:window)) == @finds_bad(probes)
  claim (result is :lossy(:recent_only)) == (is_recently_bad and not @finds_bad(probes))
  claim (result is :healthy) == (@finds_good(probes) and recent is not none and not is_recently_bad)
  claim if result is :inconclusive(doubt) {
    (doubt is :stale) == (recent is none)
      and (doubt is :too_close) == (recent is not none and probes.exceeds(@tolerance))
  }

  weight = @weigh(probes)
  if weight is :bad { return :lossy(:window) }
  latest = recent else return :inconclusive(:stale)
  if @weigh(latest) is :bad { return :lossy(:recent_only) }
  if weight is :good { return :healthy }
  :inconclusive(if probes.is_over(@tolerance) { :too_close } else { :too_few })
}
