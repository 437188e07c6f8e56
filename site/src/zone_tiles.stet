// A large tile for each zone, which says what it counts for and leads to a new reading.
import locale
import ../../share/estimate
import ../../share/field_log { FieldLog }
import ../../share/reading { Reading, clock_slack, known_density, latest, recent_minutes }
import ../../share/zone { Zone }
import ./dot_pattern { DotPattern }

// The order never changes, so that no tile moves under a thumb.
pub view ZoneTiles(log: FieldLog, now: Moment) {
  <ul class="zones">
    for zone in log.zones {
      <li>
        if log.stage is :open {
          <a class="tile" href="/events/{log.id}/zones/{zone.id}">
            <ZoneFacts zone={zone} readings={log.readings} now={now}/>
          </a>
        } else {
          <div class="tile"><ZoneFacts zone={zone} readings={log.readings} now={now}/></div>
        }
      </li>
    }
  </ul>
}

view ZoneFacts(zone: Zone, readings: [Reading], now: Moment) {
  live last = latest(readings, zone.id)

  <DotPattern density={known_density(readings, zone.id, now)}/>
  <div class="facts">
    <strong>{zone.details.name}</strong>
    <span class="people">{estimate.in_zone(zone, readings, now).range_text()}</span>
    <span class="evidence">{evidence_text(@last, now)}</span>
    if @last is some(entry) and entry.is_recent(now) {
      minutes_left = recent_minutes - age_in_minutes(entry, now)
      <span class="life" role="img" aria-label="Counts for {minutes_left} more min">
        <span style.width="{minutes_left * 100 / recent_minutes}%"></span>
      </span>
    }
  </div>
}

fn evidence_text(last: Reading?, now: Moment) -> Text {
  entry = last else return "No reading"
  if not entry.is_recent(now) {
    return "Stale · was {entry.density.label} {age_text(entry, now)}"
  }

  "{entry.density.label} · {entry.checker}, {age_text(entry, now)}"
}

fn age_text(entry: Reading, now: Moment) -> Text {
  if entry.taken_at > now + clock_slack { return "at an unknown time" }
  minutes = age_in_minutes(entry, now)
  match minutes {
    0 => "just now"
    1..=99 => "{minutes} min ago"
    else => locale.relative_time(entry.taken_at, now)
  }
}

fn age_in_minutes(entry: Reading, now: Moment) -> Int { max(0, (now - entry.taken_at) / 1m) }
