// A range of people, and what it says about a claim.
import ./density { Density }
import ./zone { Area }

// Both ends are included.
pub data Headcount { low: Int, high: Int }

pub type End = low | high

pub type Verdict = plausible | too_high | too_low

// How many people an area holds at a density, or from empty to packed if that isn't known.
pub fn Headcount.for_area(area: Area, density: Density?) -> Headcount {
  claim if density is none { result.low == 0 and result.high == 5 * area }

  // Each end is rounded outward, by less than one person.
  claim if density is some(band) {
    0 <= area * band.low - result.low * 10 < 10 and 0 <= result.high * 10 - area * band.high < 10
  }

  (least, most) = (density else Density.empty, density else Density.packed)
  Headcount { low: area * least.low / 10, high: (area * most.high).ceil_div(10) }
}

pub fn Headcount.at(self, end: End) -> Int {
  if end is :low { @low } else { @high }
}

pub fn Headcount.width(self) -> Int { @high - @low }

pub fn Headcount.judge(self, claimed: Int) -> Verdict {
  claim (result is :plausible) == (@low <= claimed <= @high)
  claim (result is :too_high) == (claimed > @high)

  if claimed > @high { :too_high } else if claimed < @low { :too_low } else { :plausible }
}

// As in "1,200–2,400".
pub fn Headcount.range_text(self) -> Text { "{@low.with_commas()}–{@high.with_commas()}" }
