// The plausible headcount against the claim, in words and as one broad bar.
import ../../share/finding { Finding }
import ./scale { Scale }

pub view RangeBar(finding: Finding) {
  live scale = Scale(finding)
  live claim_at = @scale.percent(finding.claimed)

  <div
    class="finding"
    class.implausible={finding.outcome is :judged(:too_high | :too_low)}
    class.unjudged={finding.outcome is :withheld(_)}
  >
    <div class="words">
      <p><strong class="range">{finding.range.range_text()}</strong>" people"</p>
      <p class="verdict"><strong role="status">{headline(finding)}</strong>" {reason(finding)}"</p>
    </div>
    <div
      class="drawing"
      role="img"
      aria-label="A bar of {finding.range.range_text()} people, against a claim of {finding.claimed.with_commas()}"
    >
      <div class="track">
        <div
          class="bar"
          style.left="{@scale.percent(finding.range.low)}%"
          style.width="{@scale.percent(finding.range.width())}%"
        ></div>
        <div class="claim" style.left="{@claim_at}%"></div>
        // Sliding the label back by the same share of its own width keeps it above the track.
        <span class="claim-label" style.left="{@claim_at}%" style.translate="{-@claim_at}%">
          "Claim {finding.claimed.with_commas()}"
        </span>
        for tick in @scale.ticks() {
          <span class="tick" class.zero={tick == 0} style.left="{@scale.percent(tick)}%">
            {tick.with_commas()}
          </span>
        }
      </div>
    </div>
  </div>
}

pub fn headline(finding: Finding) -> Text {
  match finding.outcome {
    :withheld(_) => "No verdict yet."
    :judged(:plausible) => "Plausible."
    :judged(:too_high | :too_low) => "Implausible."
  }
}

pub fn reason(finding: Finding) -> Text {
  Finding { range, claimed, .. } = finding
  match finding.outcome {
    :withheld(:paused) => "The editor is changing the zones."
    :withheld(:setting_up) => "The editor is still setting up the zones."
    :withheld(:period_not_over) => "The period isn't over."
    :withheld(:waiting_for_server) => "This page is waiting to hear from the server."
    :judged(:plausible) if range.width() == finding.capacity => "But no zone has a recent reading."
    :judged(:plausible) => "The claim lies inside the range."
    :judged(:too_high) => "The claim is {(claimed - range.high).with_commas()} above the range."
    :judged(:too_low) => "The claim is {(range.low - claimed).with_commas()} below the range."
  }
}
