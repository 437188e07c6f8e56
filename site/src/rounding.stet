// The round numbers that a finding quotes, since its range was judged by eye and not counted.
import ../../share/headcount { Headcount }

// Under 100, or with at most two significant figures.
spec fn is_round(people: Int) -> Bool {
  people < 100 or (people % 10 == 0 and is_round(people / 10))
}

// Each end moves outward to two significant figures. If that would reach a claim that lies outside
// the range, the finding would contradict itself, so that end keeps as few more figures as it must.
pub fn quoted_range(exact: Headcount, claimed: Int) -> Headcount {
  require 0 <= exact.low <= exact.high

  // A reader is never given a narrower range than was found, nor one that belies the verdict.
  claim 0 <= result.low <= exact.low and exact.high <= result.high
  claim result.judge(claimed) == exact.judge(claimed)

  // Neither end passes a round number, and each stops at one unless the claim is in the way.
  claim every low in 0..=exact.low {
    if is_round(low) {
      low <= result.low and (is_round(result.low) or low <= claimed < exact.low)
    }
  }

  claim every high in exact.high..=Int.max_value() {
    if is_round(high) {
      result.high <= high and (is_round(result.high) or exact.high < claimed <= high)
    }
  }

  least = if claimed < exact.low { max(0, claimed + 1) } else { 0 }
  most = if claimed > exact.high { claimed - 1 } else { Int.max_value() }
  Headcount { low: round_down(exact.low, least), high: round_up(exact.high, most) }
}

// Rounds off one figure at a time, until two are left or the next would take it under `least`.
fn round_down(people: Int, least: Int) -> Int {
  require 0 <= least <= people
  claim least <= result <= people
  claim every other in 0..=people {
    if is_round(other) { other <= result and (is_round(result) or other < least) }
  }

  (tens, least_tens) = (people / 10, least.ceil_div(10))
  if people < 100 or tens < least_tens { people } else { 10 * round_down(tens, least_tens) }
}

fn round_up(people: Int, most: Int) -> Int {
  require 0 <= people <= most
  claim people <= result <= most
  claim every other in people..=Int.max_value() {
    if is_round(other) { result <= other and (is_round(result) or other > most) }
  }

  (tens, most_tens) = (people.ceil_div(10), most / 10)
  if people < 100 or tens > most_tens { people } else { 10 * round_up(tens, most_tens) }
}
