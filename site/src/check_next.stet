// Names the zone whose checking would narrow the range most. If a colleague is already heading
// there, it names the best of the rest too.
import icons { Icon }
import locale
import ../../share/estimate
import ../../share/field_log { FieldLog }
import ../../share/reading { latest, recent_minutes }
import ../../share/zone { Zone }
import ../../src/trips

data Advice { lead: Text, zone: Zone, reason: Text }

pub view CheckNext(log: FieldLog, now: Moment) {
  <div class="check-next">
    for it in advice(log, now) key it.zone.id {
      <Suggestion lead={it.lead} log={log} now={now} zone={it.zone} reason={it.reason}/>
    }
  </div>
}

fn advice(log: FieldLog, now: Moment) -> List<Advice> {
  var given = List<Advice>()
  if estimate.best_to_check(log.zones, log.readings, now) is some(best) {
    given.push(Advice { lead: "Check next", zone: best, reason: gain_text(log, best, now) })
    free = log.zones.filter(zone => colleagues_heading_to(log, zone, now).is_empty())
    if estimate.best_to_check(free, log.readings, now) is some(other) and other.id != best.id {
      given.push(Advice { lead: "Best for you", zone: other, reason: gain_text(log, other, now) })
    }
  } else if log.zones.min_by(zone => time_left(log, zone, now)) is some(oldest) {
    minutes = min(time_left(log, oldest, now).round_up(1m) / 1m, recent_minutes)
    reason = "Every zone has a recent reading. This one goes stale first, in {minutes} min."
    given.push(Advice { lead: "Refresh next", zone: oldest, reason })
  }

  // The advice can move on while a checker is walking, and they still need a way to cancel.
  heading_to = log.zones.first_where(zone => is_my_trip(log, zone, now))
  if heading_to is some(zone) and given.all(it => it.zone.id != zone.id) {
    given.push(Advice { lead: "Your trip", zone, reason: "You said that you'd go there." })
  }

  given
}

view Suggestion(lead: Str, log: FieldLog, now: Moment, zone: Zone, reason: Str) {
  live colleagues = colleagues_heading_to(log, zone, now)
  live is_mine = is_my_trip(log, zone, now)

  <div class="suggestion">
    <div>
      <h2>"{lead}: {zone.details.name}"</h2>
      <p>{reason}</p>
      if not @colleagues.is_empty() {
        <p><strong>"On the way: {locale.list(@colleagues)}"</strong></p>
      }
    </div>
    <div class="buttons">
      if @is_mine {
        <button aria-pressed="true" on.click={await Server.trips.cancel(log.id)}>
          <Icon name={icons.check}/>"On my way"
        </button>
      } else if @colleagues.is_empty() {
        <button aria-pressed="false" on.click={await Server.trips.start(log.id, zone.id)}>
          <Icon name={icons.footprints}/>"I'll go"
        </button>
      }
      <a
        class="button primary"
        href="/events/{log.id}/zones/{zone.id}"
        aria-label="Record {zone.details.name}"
      >
        "Record"<Icon name={icons.arrow_right}/>
      </a>
    </div>
  </div>
}

fn is_my_trip(log: FieldLog, zone: Zone, now: Moment) -> Bool {
  log.trips.any(it => it.is_mine and it.zone_id == zone.id and it.is_under_way(now))
}

fn colleagues_heading_to(log: FieldLog, zone: Zone, now: Moment) -> List<Text> {
  log.trips
    .filter(it => not it.is_mine and it.zone_id == zone.id and it.is_under_way(now))
    .map(it => it.checker)
}

fn gain_text(log: FieldLog, zone: Zone, now: Moment) -> Text {
  "A reading would narrow the range by at least {estimate.sure_gain(zone, log.readings, now).with_commas()}."
}

fn time_left(log: FieldLog, zone: Zone, now: Moment) -> Duration {
  (latest(log.readings, zone.id)?.stale_at() else now) - now
}
