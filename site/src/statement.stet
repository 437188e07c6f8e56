// A finding in words that can go into a story.
import locale
import ../../share/field_log { FieldLog }
import ../../share/headcount { Verdict }
import ../../share/reading { known_density, recent_minutes }

// There's nothing to quote without a verdict.
pub fn statement(log: FieldLog, at: Moment) -> Text? {
  finding = log.finding(at)
  verdict = try finding.verdict
  (low, high) = (finding.range.low.with_commas(), finding.range.high.with_commas())
  sentences: List<Text> = [
    "At {time_text(at)}, our checkers put the crowd at {log.details.place} between {low} and {high} people.",
    "The figure of {finding.claimed.with_commas()} given by {log.details.claimant} {conclusion(verdict)}.",
    coverage(log, at),
  ]

  sentences.join(" ")
}

// As in "4:02 AM (UTC-5) on Mar 1, 2027". A device that doesn't know its offset gets UTC's time.
fn time_text(at: Moment) -> Text {
  (zone, offset) = if locale.utc_offset(at) is some(known) { ("", known) } else { ("UTC", 0s) }
  (time, date) = (locale.moment_time(at, zone: zone), locale.moment_date(at, zone: zone))
  "{time} ({offset_text(offset)}) on {date}"
}

fn offset_text(offset: Duration) -> Text {
  minutes = (offset / 1m).abs()
  if minutes == 0 { return "UTC" }
  hours: Text = "UTC{if offset < 0s { "-" } else { "+" }}{minutes / 60}"
  if minutes % 60 == 0 { hours } else { "{hours}:{(minutes % 60).zero_pad(2)}" }
}

expect [0s, 14h, -10h, 345m, -210m, -30m, 65m].map(offset_text)
  == ["UTC", "UTC+14", "UTC-10", "UTC+5:45", "UTC-3:30", "UTC-0:30", "UTC+1:05"]

table conclusion(verdict: Verdict) -> Str {
  :plausible => "lies inside that range, so it can't be ruled out"
  :too_high  => "lies above that whole range, so it's implausible for that time"
  :too_low   => "lies below that whole range, so it's implausible for that time"
}

fn coverage(log: FieldLog, at: Moment) -> Text {
  unknown = log.zones.count(zone => known_density(log.readings, zone.id, at) is none)
  period: Text = "in the previous {recent_minutes} minutes"
  if unknown == 0 { return "Every zone had been checked {period}." }
  "We allowed for anything from empty to packed in {unknown} of {log.zones.size.with_noun("zone", "zones")}, which had no reading {period}."
}
