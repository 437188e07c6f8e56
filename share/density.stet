// How tightly people are standing. Nobody can judge that exactly by eye, so each choice is a band.

// `low` and `high` are people to ten square meters, which keeps the sums in whole numbers.
pub table Density | label: Str | low: Int | high: Int | hint: Str {
  empty           | "Empty"    | 0        | 2         | "A stray person at most"
  sparse          | "Sparse"   | 2        | 10        | "Walk straight through"
  loose           | "Loose"    | 10       | 20        | "An arm's length apart"
  dense           | "Dense"    | 20       | 30        | "Weave to get through"
  tight           | "Tight"    | 30       | 40        | "Squeeze past sideways"
  packed          | "Packed"   | 40       | 50        | "Shoulder to shoulder"
}

// The bands leave no gaps, so any crowd from empty to packed has one that fits it.
claim every people in 0..50 {
  any band: Density { band.low <= people and people + 1 <= band.high }
}

// The band in people to a square meter, as in "0.2–1".
pub fn Density.band_text(self) -> Text { "{tenths_text(@low)}–{tenths_text(@high)}" }

fn tenths_text(tenths: Int) -> Text {
  if tenths % 10 == 0 { "{tenths / 10}" } else { "{tenths / 10}.{tenths % 10}" }
}

expect Density.all.map(it => it.band_text()) == ["0–0.2", "0.2–1", "1–2", "2–3", "3–4", "4–5"]
