// A range against a claim, with a verdict or the reason for having none.
import ./headcount { Headcount, Verdict }

// Why there's no verdict.
pub type Reason = paused | setting_up | period_not_over | waiting_for_server

pub type Outcome = judged(Verdict) | withheld(Reason)

// `capacity` is how many the zones hold when packed.
pub data Finding { range: Headcount, capacity: Int, claimed: Int, outcome: Outcome }

pub fn Outcome.verdict(self) -> Verdict? {
  if self is :judged(verdict) { verdict } else { none }
}

pub fn Finding.verdict(self) -> Verdict? { @outcome.verdict() }
