// Names the zone whose checking would narrow the range most. If a colleague is already heading
// there, it names the best of the rest too.
import icons { Icon }
import locale
import ../../share/estimate
import ../../share/field_log { FieldLog }
import ../../share/reading { latest, recent_minutes }
import ../../share/zone { Zone }
import ../../src/trips

pub view CheckNext(log: FieldLog, now: Moment) {
  <div class="check-next">
    if estimate.best_to_check(log.zones, log.readings, now) is some(best) {
      <Suggestion
        lead="Check next"
        log={log}
        now={now}
        zone={best}
        reason={gain_text(log, best, now)}
      />
      free = log.zones.filter(zone => colleagues_heading_to(log, zone, now).is_empty())
      if estimate.best_to_check(free, log.readings, now) is some(other) and other.id != best.id {
        <Suggestion
          lead="Best for you"
          log={log}
          now={now}
          zone={other}
          reason={gain_text(log, other, now)}
        />
      }
    } else if log.zones.min_by(zone => time_left(log, zone, now)) is some(oldest) {
      minutes = min(time_left(log, oldest, now).round_up(1m) / 1m, recent_minutes)
      reason = "Every zone has a recent reading. This one goes stale first, in {minutes} min."
      <Suggestion lead="Refresh next" log={log} now={now} zone={oldest} reason={reason}/>
    }
  </div>
}

view Suggestion(lead: Str, log: FieldLog, now: Moment, zone: Zone, reason: Str) {
  live colleagues = colleagues_heading_to(log, zone, now)
  live is_mine = log.trips.any(it => it.is_mine and it.zone_id == zone.id and it.is_under_way(now))

  <div class="suggestion">
    <div>
      <h2>"{lead}: {zone.details.name}"</h2>
      <p>{reason}</p>
      if not @colleagues.is_empty() {
        <p><strong>"On the way: {locale.list(@colleagues)}"</strong></p>
      }
    </div>
    <div class="buttons">
      if @is_mine {
        <button aria-pressed="true" on.click={await Server.trips.cancel(log.id)}>
          <Icon name={icons.check}/>"On my way"
        </button>
      } else if @colleagues.is_empty() {
        <button aria-pressed="false" on.click={await Server.trips.start(log.id, zone.id)}>
          <Icon name={icons.footprints}/>"I'll go"
        </button>
      }
      <a
        class="button primary"
        href="/events/{log.id}/zones/{zone.id}"
        aria-label="Record {zone.details.name}"
      >
        "Record"<Icon name={icons.arrow_right}/>
      </a>
    </div>
  </div>
}

fn colleagues_heading_to(log: FieldLog, zone: Zone, now: Moment) -> List<Text> {
  log.trips
    .filter(it => not it.is_mine and it.zone_id == zone.id and it.is_under_way(now))
    .map(it => it.checker)
}

fn gain_text(log: FieldLog, zone: Zone, now: Moment) -> Text {
  "A reading would narrow the range by at least {estimate.sure_gain(zone, log.readings, now).with_commas()}."
}

fn time_left(log: FieldLog, zone: Zone, now: Moment) -> Duration {
  (latest(log.readings, zone.id)?.stale_at() else now) - now
}
