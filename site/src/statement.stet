// A finding in words that can go into a story.
import ../../share/field_log { FieldLog }
import ../../share/headcount { Verdict }
import ../../share/reading { known_density, recent_minutes }
import ./times { time_text }

// There's nothing to quote without a verdict.
pub fn statement(log: FieldLog, at: Moment) -> Text? {
  finding = log.finding(at)
  verdict = try finding.verdict
  (low, high) = (finding.range.low.with_commas(), finding.range.high.with_commas())
  sentences: List<Text> = [
    "At {time_text(at)}, our checkers put the crowd at {log.details.place} between {low} and {high} people.",
    "The figure of {finding.claimed.with_commas()} given by {log.details.claimant} {conclusion(verdict)}.",
    coverage(log, at),
  ]

  sentences.join(" ")
}

table conclusion(verdict: Verdict) -> Str {
  :plausible => "lies inside that range, so it can't be ruled out"
  :too_high  => "lies above that whole range, so it's implausible for that time"
  :too_low   => "lies below that whole range, so it's implausible for that time"
}

fn coverage(log: FieldLog, at: Moment) -> Text {
  unknown = log.zones.count(zone => known_density(log.readings, zone.id, at) is none)
  period: Text = "in the previous {recent_minutes} minutes"
  if unknown == 0 { return "Every zone had been checked {period}." }
  "We allowed for anything from empty to packed in {unknown} of {log.zones.size.with_noun("zone", "zones")}, which had no reading {period}."
}
