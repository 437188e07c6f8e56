// The round numbers that a finding quotes, since its range was judged by eye and not counted.
import ../../share/headcount { Headcount }

// Each end moves outward to two significant figures. If that would reach a claim that lies outside
// the range, the finding would contradict itself, so that end keeps as few more figures as it must.
pub fn quoted_range(exact: Headcount, claimed: Int) -> Headcount {
  require 0 <= exact.low <= exact.high

  least = if claimed < exact.low { claimed + 1 } else { 0 }
  most = if claimed > exact.high { claimed - 1 } else { Int.max_value() }
  Headcount { low: round_down(exact.low, least), high: round_up(exact.high, most) }
}

// Rounds off one figure at a time, until two are left or the next would take it under `least`.
fn round_down(people: Int, least: Int) -> Int {
  (tens, least_tens) = (people / 10, least.ceil_div(10))
  if people < 100 or tens < least_tens { people } else { 10 * round_down(tens, least_tens) }
}

fn round_up(people: Int, most: Int) -> Int {
  (tens, most_tens) = (people.ceil_div(10), most / 10)
  if people < 100 or tens > most_tens { people } else { 10 * round_up(tens, most_tens) }
}
