// The axis that headcounts are drawn along.
import ../../share/field_log { FieldLog }
import ../../share/finding { Finding }

pub data Scale { step: Int, end: Int } where 0 < step <= end

// It has room for a packed place and for the claim. So it stays still as readings come and go, and
// a wider bar always means less certainty.
pub fn Scale.new(finding: Finding) -> Scale {
  require finding.claimed >= 1
  claim finding.capacity < result.end and finding.claimed < result.end

  // It wastes at most half of the track, and its labels fit a phone.
  claim result.end <= 2 * max(finding.capacity, finding.claimed) and result.end <= 6 * result.step

  most = max(finding.capacity, finding.claimed)
  var power = 1
  loop {
    for step in [power, 2 * power, 5 * power] {
      if most < step * 6 { return Scale { step, end: (most / step + 1) * step } }
    }

    power *= 10
  }
}

// The round numbers to label, from zero. The last is left out, since its label wouldn't fit.
pub fn Scale.ticks(self) -> List<Int> { List.filled_by(@end / @step, i => i * @step) }

pub fn Scale.percent(self, people: Int) -> F64 { F64(people) * 100.0 / F64(@end) }

pub proof fn nothing_runs_off_the_scale(log: FieldLog, at: Moment) {
  spec finding = log.finding(at)
  claim 0 <= finding.range.low <= finding.range.high < Scale(finding).end
  claim log.details.claimed < Scale(finding).end
}
