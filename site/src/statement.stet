// A finding in words that can go into a story.
import ../../share/event { EventDetails }
import ../../share/field_log { FieldLog, LogTime }
import ../../share/headcount { Headcount, Verdict }
import ../../share/peak { Peak }
import ../../share/reading { known_density, recent_minutes }
import ./rounding { quoted_range }
import ./times { period_text, time_text }

// `rounded_from` is the exact range, if the words quote a different one.
pub data Statement { words: Text, rounded_from: Headcount? }

fn Statement.new(sentences: [Text], quoted: Headcount, exact: Headcount) -> Statement {
  Statement { words: sentences.join(" "), rounded_from: if quoted == exact { none } else { exact } }
}

// There's nothing to quote without a verdict.
pub fn statement(log: FieldLog, at: Moment, heard: Moment?) -> Statement? {
  finding = log.reported_finding(at, heard)
  verdict = try finding.verdict()
  quoted = quoted_range(finding.range, finding.claimed)
  sentences: List<Text> = [
    "At {time_text(at)}, our checkers put the crowd {estimate_text(log.details, quoted)}.",
    conclusion(log.details, verdict, "time"),
    coverage(log, at),
  ]

  Statement(sentences, quoted, finding.range)
}

pub fn peak_statement(log: FieldLog, peak: Peak, time: LogTime) -> Statement? {
  finding = log.peak_finding(peak, time)
  verdict = try finding.verdict()
  quoted = quoted_range(finding.range, finding.claimed)
  times = period_text(peak.period, with_offset: true)
  sentences: List<Text> = [
    "From {times}, our checkers put the peak crowd {estimate_text(log.details, quoted)}.",
    conclusion(log.details, verdict, "period"),
    peak_coverage(log, peak),
  ]

  Statement(sentences, quoted, finding.range)
}

fn estimate_text(details: EventDetails, range: Headcount) -> Text {
  "at {details.place} between {range.low.with_commas()} and {range.high.with_commas()} people"
}

fn conclusion(details: EventDetails, verdict: Verdict, span: Str) -> Text {
  figure: Text = "The figure of {details.claimed.with_commas()} given by {details.claimant}"
  match verdict {
    :plausible => "{figure} lies inside that range, so it can't be ruled out."
    :too_high => "{figure} lies above that whole range, so it's implausible for that {span}."
    :too_low => "{figure} lies below that whole range, so it's implausible for that {span}."
  }
}

fn coverage(log: FieldLog, at: Moment) -> Text {
  unknown = log.zones.count(zone => known_density(log.readings, zone.id, at) is none)
  period: Text = "in the previous {recent_minutes} minutes"
  if unknown == 0 { return "Every zone had been checked {period}." }
  "{allowance(log, unknown)}, which had no reading {period}."
}

fn peak_coverage(log: FieldLog, peak: Peak) -> Text {
  if peak.zones_with_gaps == 0 { return "Every zone had a recent reading throughout." }
  "{allowance(log, peak.zones_with_gaps)}, at the times when they had no recent reading."
}

fn allowance(log: FieldLog, unknown: Int) -> Text {
  "We allowed for anything from empty to packed in {unknown} of {log.zones.size.with_noun("zone", "zones")}"
}
