// Names the zone whose checking would narrow the range most.
import icons { Icon }
import ../../share/estimate
import ../../share/field_log { FieldLog }
import ../../share/reading { latest, recent_minutes }
import ../../share/zone { Zone }

pub view CheckNext(log: FieldLog, now: Moment) {
  <div class="check-next">
    if estimate.best_to_check(log.zones, log.readings, now) is some(best) {
      <Suggestion lead="Check next" log={log} zone={best} reason={gain_text(log, best, now)}/>
    } else if log.zones.min_by(zone => time_left(log, zone, now)) is some(oldest) {
      minutes = min(time_left(log, oldest, now).round_up(1m) / 1m, recent_minutes)
      reason = "Every zone has a recent reading. This one goes stale first, in {minutes} min."
      <Suggestion lead="Refresh next" log={log} zone={oldest} reason={reason}/>
    }
  </div>
}

view Suggestion(lead: Str, log: FieldLog, zone: Zone, reason: Str) {
  <div class="suggestion">
    <div>
      <h2>"{lead}: {zone.details.name}"</h2>
      <p>{reason}</p>
    </div>
    <div class="buttons">
      <a
        class="button primary"
        href="/events/{log.id}/zones/{zone.id}"
        aria-label="Record {zone.details.name}"
      >
        "Record"<Icon name={icons.arrow_right}/>
      </a>
    </div>
  </div>
}

fn gain_text(log: FieldLog, zone: Zone, now: Moment) -> Text {
  "A reading would narrow the range by at least {estimate.sure_gain(zone, log.readings, now).with_commas()}."
}

fn time_left(log: FieldLog, zone: Zone, now: Moment) -> Duration {
  (latest(log.readings, zone.id)?.stale_at() else now) - now
}
