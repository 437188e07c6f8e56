import ./helpers { minute, seen, square, withdrawn, zone_of }

fn range_at(at: Int, log: [Reading]) -> Text { total(square, log, minute(at)).range_text() }
fn best_at(at: Int, log: [Reading]) -> Text? { best_to_check(square, log, minute(at))?.id }

test "a zone with no reading counts from empty to packed" {
  expect range_at(0, []) == "0–6,500"
  expect range_at(0, [seen("lawn", :dense, 0)]) == "2,000–4,500"
}

test "a second visit replaces the first, even in the same instant" {
  expect range_at(5, [seen("lawn", :dense, 0), seen("lawn", :loose, each(0, 5))]) == "1,000–3,500"
}

test "a reading is stale at exactly twenty minutes" {
  log = [seen("lawn", :dense, 0)]
  expect total(square, log, minute(20) - 1us).range_text() == "2,000–4,500"
  expect range_at(20, log) == "0–6,500"
}

test "a withdrawal brings back the reading before it, for the rest of its own time" {
  log = [seen("lawn", :dense, 0), withdrawn(seen("lawn", :packed, 15))]
  expect range_at(19, log) == "2,000–4,500"
  expect range_at(21, log) == "0–6,500"
}

test "a reading that's dated far in the future doesn't count" {
  expect range_at(0, [seen("lawn", :dense, 1)]) == "2,000–4,500"
  expect range_at(0, [seen("lawn", :dense, each(2, 500_000))]) == "0–6,500"
}

test "part of a person is rounded outward" {
  expect Headcount.for_area(13, :empty) == Headcount { low: 0, high: 3 }
  expect Headcount.for_area(13, :sparse) == Headcount { low: 2, high: 13 }
}

test "a claim on either end of the range is plausible" {
  range = Headcount { low: 100, high: 200 }
  expect [99, 100, 200, 201].map(claimed => range.judge(claimed).name)
    == ["too_low", "plausible", "plausible", "too_high"]
}

test "the best zone to check is the largest with no recent reading" {
  log = [seen("lawn", :dense, 0), seen("steps", :dense, 10)]
  expect best_at(0, []) == "lawn"
  expect best_at(0, log[..1]) == "steps"
  expect best_at(10, log) is none
  expect best_at(20, log) == "lawn"
  expect best_to_check([zone_of("a", 5), zone_of("b", 5)], [], minute(0))?.id == "a"
  expect best_to_check([], log, minute(0)) is none
  expect sure_gain(square[1], [], minute(0)) == 4_000
}

data Visit { is_lawn: Bool, density: Density, gap: u8, is_withdrawn: Bool }

// The model is a whiteboard, on which each visit rubs out what was there for its zone.
test "the range matches a whiteboard" (visits: List<Visit>) {
  var log = List<Reading>(), now = 0
  var whiteboard = [(Density.empty, -99), (Density.empty, -99)]
  for visit in visits {
    place = if visit.is_lawn { 1 } else { 0 }
    entry = seen(square[place].id, visit.density, now)
    log.push(if visit.is_withdrawn { withdrawn(entry) } else { entry })
    if not visit.is_withdrawn { whiteboard[place] = (visit.density, now) }
    now += Int(visit.gap) % 25

    var expected = Headcount { low: 0, high: 0 }
    for i, tens_of_meters in [30, 100] {
      (band, written) = whiteboard[i]
      expected.low += tens_of_meters * (if now - written < 20 { band.low } else { 0 })
      expected.high += tens_of_meters * (if now - written < 20 { band.high } else { 50 })
    }

    expect total(square, log, minute(now)) == expected
  }
}
