// The entries of a log, and which of them count. A log is in the order that the server took them.
import ./density { Density }

pub data Reading {
  key id: Text,
  zone_id: Text,
  density: Density,
  taken_at: Moment,
  checker: Text,
  note: Text = "",
  withdrawn_at: Moment? = none,
  may_withdraw: Bool = false,
}

pub const recent_minutes = 20

// A page's clock can be slightly behind a reading that has just arrived.
pub const clock_slack = 1m

pub fn Reading.stale_at(self) -> Moment {
  claim result == @taken_at + 20m

  @taken_at + 1m * recent_minutes
}

// A reading from further in the future was dated by a wrong clock, so its age isn't known.
pub fn Reading.is_recent(self, now: Moment) -> Bool {
  claim result == (-60_000_000 <= now.micros() - @taken_at.micros() < 20 * 60_000_000)

  -clock_slack <= now - @taken_at < 1m * recent_minutes
}

// The log as it stood at a time in the past.
pub fn taken_by(log: [Reading], at: Moment) -> [Reading] {
  claim result.size <= log.size and identical(result, log[..result.size])
  claim every i in result.size..log.size { log[i].taken_at > at }
  claim result.size == 0 or log[result.size - 1].taken_at <= at

  log[..(log.find_last_where(entry => entry.taken_at <= at) else -1) + 1]
}

// The zone's last reading that hasn't been withdrawn, however old it is.
pub fn latest(log: [Reading], zone_id: Str) -> Reading? {
  claim (result is none)
    == every entry in log { entry.zone_id != zone_id or entry.withdrawn_at is not none }
  claim if result is some(found) {
    found.zone_id == zone_id and found.withdrawn_at is none and any i in 0..log.size {
      log[i] == found and every later in i + 1..log.size {
        log[later].zone_id != zone_id or log[later].withdrawn_at is not none
      }
    }
  }

  log[try log.find_last_where(entry => entry.zone_id == zone_id and entry.withdrawn_at is none)]
}

// The density that a zone is counted at, or none if it has no recent reading.
pub fn known_density(log: [Reading], zone_id: Str, now: Moment) -> Density? {
  claim if latest(log, zone_id) is some(last) and last.is_recent(now) {
    result == some(last.density)
  } else {
    result is none
  }

  found = try latest(log, zone_id)
  if found.is_recent(now) { found.density } else { none }
}
