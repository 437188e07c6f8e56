// The plausible headcount against the claim, in words and as one broad bar.
import ../../share/field_log { Finding }
import ./scale { Scale }

pub view RangeBar(finding: Finding) {
  live scale = Scale(finding)
  live claim_at = @scale.percent(finding.claimed)

  <div
    class="finding"
    class.implausible={finding.verdict is some(:too_high | :too_low)}
    class.unjudged={finding.verdict is none}
  >
    <div class="words">
      <p><strong class="range">{finding.range.range_text()}</strong>" people"</p>
      <p class="verdict"><strong role="status">{headline(finding)}</strong>" {reason(finding)}"</p>
    </div>
    <div
      class="drawing"
      role="img"
      aria-label="A bar of {finding.range.range_text()} people, against a claim of {finding.claimed.with_commas()}"
    >
      <div class="track">
        <div
          class="bar"
          style.left="{@scale.percent(finding.range.low)}%"
          style.width="{@scale.percent(finding.range.width())}%"
        ></div>
        <div class="claim" style.left="{@claim_at}%"></div>
        // Sliding the label back by the same share of its own width keeps it above the track.
        <span class="claim-label" style.left="{@claim_at}%" style.translate="{-@claim_at}%">
          "Claim {finding.claimed.with_commas()}"
        </span>
        for tick in @scale.ticks() {
          <span class="tick" class.zero={tick == 0} style.left="{@scale.percent(tick)}%">
            {tick.with_commas()}
          </span>
        }
      </div>
    </div>
  </div>
}

pub fn headline(finding: Finding) -> Text {
  match finding.verdict {
    none => "No verdict yet."
    some(:plausible) => "Plausible."
    some(:too_high | :too_low) => "Implausible."
  }
}

pub fn reason(finding: Finding) -> Text {
  Finding { range, claimed, .. } = finding
  match finding.verdict {
    none if finding.awaits_period => "The period isn't over."
    none if finding.awaits_server => "This page is waiting to hear from the server."
    none if finding.is_paused => "The editor is changing the zones."
    none => "The editor is still setting up the zones."
    some(:plausible) if range.width() == finding.capacity => "But no zone has a recent reading."
    some(:plausible) => "The claim lies inside the range."
    some(:too_high) => "The claim is {(claimed - range.high).with_commas()} above the range."
    some(:too_low) => "The claim is {(range.low - claimed).with_commas()} below the range."
  }
}
