fn quoted(low: Int, high: Int, claimed: Int) -> Text {
  quoted_range(Headcount { low, high }, claimed).range_text()
}

test "the low end goes down to two figures, and the high end goes up" {
  expect quoted(15_840, 22_400, 18_750) == "15,000–23,000"
  expect quoted(99, 132, 500) == "99–140"
  expect quoted(109, 991, 500) == "100–1,000"
  expect quoted(49_900, 99_800, 250_000) == "49,000–100,000"
  expect quoted(1_234_000, 1_851_000, 250_000) == "1,200,000–1,900,000"
  expect quoted(4_099_999_999, 5_000_000_001, 100_000_000) == "4,000,000,000–5,100,000,000"
}

test "an end that's already round stays, as does one under 100" {
  expect quoted(0, 5_000, 1_500) == "0–5,000"
  expect quoted(66, 99, 500) == "66–99"
  expect quoted(100, 17_000, 20_000) == "100–17,000"
}

test "an end keeps more figures only where two would reach a claim outside the range" {
  (claimed, range) = each(
    (9_999, "10,000–20,000"),
    (10_000, "10,400–20,000"),
    (10_400, "10,440–20,000"),
    (10_440, "10,444–20,000"),
    (10_444, "10,000–20,000"),
    (19_333, "10,000–20,000"),
    (19_340, "10,000–19,333"),
    (19_400, "10,000–19,340"),
    (20_000, "10,000–19,400"),
    (20_001, "10,000–20,000"),
  )
  expect quoted(10_444, 19_333, claimed) == range
}

// The ways to round a number, from two figures to all of them, each as what it's a multiple of.
fn units_for(people: Int) -> List<Int> {
  List.filled_by(max(1, "{people}".size - 1), zeros => Int(10).pow(zeros)).reversed()
}

test "each end is the roundest that keeps the verdict" (low: u32, width: u16, offset: i16) {
  exact = Headcount { low: Int(low), high: Int(low) + width }
  claimed = max(1, each(exact.low, exact.high) + offset)
  lows = units_for(exact.low).map(unit => exact.low / unit * unit)
  highs = units_for(exact.high).map(unit => exact.high.ceil_div(unit) * unit)
  range = quoted_range(exact, claimed)
  expect lows.first_where(it => (claimed < it) == (claimed < exact.low)) == range.low
  expect highs.first_where(it => (claimed > it) == (claimed > exact.high)) == range.high
}
