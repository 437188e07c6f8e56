// The axis that headcounts are drawn along.
import ../../share/field_log { Finding }

pub data Scale { step: Int, end: Int } where 0 < step <= end

// It has room for a packed place and for the claim. So it stays still as readings come and go, and
// a wider bar always means less certainty.
pub fn Scale.new(finding: Finding) -> Scale {
  most = max(finding.capacity, finding.claimed)
  var power = 1
  loop {
    for step in [power, 2 * power, 5 * power] {
      if most < step * 6 { return Scale { step, end: (most / step + 1) * step } }
    }

    power *= 10
  }
}

// The round numbers to label, from zero. The last is left out, since its label wouldn't fit.
pub fn Scale.ticks(self) -> List<Int> { List.filled_by(@end / @step, i => i * @step) }

pub fn Scale.percent(self, people: Int) -> F64 { F64(people) * 100.0 / F64(@end) }
