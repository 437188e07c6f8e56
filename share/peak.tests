// The square has Steps of 300 m² and a Lawn of 1,000.
import ./helpers { minute, seen, square, withdrawn }
import ./reading { known_density, taken_by }

fn peak_of(start: Int, end: Int, log: [Reading]) -> Peak {
  Peak(square, log, Period { start: minute(start), end: minute(end) })
}

// The range, the minutes that its ends are from, and how many zones have gaps.
fn outline(peak: Peak) -> Text {
  (low_at, high_at) = ((peak.low_at - minute(0)) / 1m, (peak.high_at - minute(0)) / 1m)
  "{peak.range.range_text()} at {low_at} and {high_at}, gaps in {peak.zones_with_gaps}"
}

test "with no readings, the peak is anything from empty to packed" {
  expect outline(peak_of(5, 15, [])) == "0–6,500 at 5 and 5, gaps in 2"
}

test "a crowd that moves between zones isn't counted twice, even within one instant" {
  log = [
    seen("lawn", :loose, 0), seen("steps", :packed, 0), seen("lawn", :dense, 9),
    seen("steps", :empty, 9),
  ]
  expect outline(peak_of(0, 15, log)) == "2,200–3,500 at 0 and 0, gaps in 0"
}

test "a period includes its start, and not its end" {
  log = [seen("steps", :empty, 0), seen("lawn", :loose, 0), seen("lawn", :packed, 10)]
  expect outline(peak_of(0, 10, log)) == "1,000–2,060 at 0 and 0, gaps in 0"
  expect outline(peak_of(10, 20, log)) == "4,000–5,060 at 10 and 10, gaps in 0"
  expect outline(peak_of(9, 21, log)) == "4,000–6,500 at 10 and 20, gaps in 1"
}

test "a replaced reading counts for the time that it stood, and a withdrawn one never does" {
  (steps, packed, loose) =
    (seen("steps", :empty, 0), seen("lawn", :packed, 5), seen("lawn", :loose, 5))
  moments_later = Reading { ..loose, taken_at: minute(5) + 1us }
  expect peak_of(5, 15, [steps, packed, moments_later]).range.range_text() == "4,000–5,060"
  expect peak_of(5, 15, [steps, packed, loose]).range.range_text() == "1,000–2,060"
  expect peak_of(5, 15, [steps, loose, withdrawn(packed)]).range.range_text() == "1,000–2,060"
}

test "the briefest gap allows for packed" {
  (first, next) = (seen("lawn", :loose, 0), seen("lawn", :loose, 20))
  late = Reading { ..next, taken_at: minute(20) + 1us }
  expect outline(peak_of(0, 30, [first, next])) == "1,000–3,500 at 0 and 0, gaps in 1"
  expect outline(peak_of(0, 30, [first, late])) == "1,000–6,500 at 0 and 20, gaps in 2"
}

// The model counts afresh at each half minute, which is every time that anything can change.
fn slow_peak(log: [Reading], period: Period) -> Peak {
  times = List.filled_by((period.end - period.start) / 30s, i => period.start + 30s * i)
  ranges = times.map(at => estimate.total(square, taken_by(log, at), at))
  low = ranges.map(it => it.low).max() else panic("a period isn't empty")
  high = ranges.map(it => it.high).max() else panic("a period isn't empty")
  Peak {
    period,
    range: Headcount { low, high },
    low_at: times[ranges.find_where(it => it.low == low) else panic("it's one of them")],
    high_at: times[ranges.find_where(it => it.high == high) else panic("it's one of them")],
    zones_with_gaps: square.count(zone => {
      times.any(at => known_density(taken_by(log, at), zone.id, at) is none)
    }),
  }
}

data Visit { is_lawn: Bool, density: Density, gap: u8, is_withdrawn: Bool, is_put_back: Bool }

test "the peak matches a count of every instant, even if the server's clock is put back" (
  visits: List<Visit>,
  start: u8,
  length: u8,
) {
  var log = List<Reading>(), now = minute(0)
  for visit in visits {
    now += if visit.is_put_back { -30s * (Int(visit.gap) % 8) } else { 30s * (Int(visit.gap) % 45) }
    zone_id = if visit.is_lawn { "lawn" } else { "steps" }
    entry = Reading { ..seen(zone_id, visit.density, 0), taken_at: now }
    log.push(if visit.is_withdrawn { withdrawn(entry) } else { entry })
  }

  from = minute(Int(start) % 60 - 5)
  period = Period { start: from, end: from + 30s * (Int(length) + 1) }
  expect Peak(square, log, period) == slow_peak(log, period)
}
