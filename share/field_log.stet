// All that the team can see of one event.
part judging
part peak_period
part waiting

import json { Json }
import ./estimate
import ./event { EventDetails, Stage, Zoning }
import ./finding { Finding, Outcome }
import ./headcount { Headcount }
import ./peak { Peak }
import ./period { Period }
import ./reading { Reading, latest }
import ./trip { Trip }
import ./zone { Zone }

// src/state.stet explains the revisions and `reopenings`.
pub data FieldLog {
  id: Text,
  log_revision: Int = 0,
  details: EventDetails,
  stage: Stage,
  zoning: Zoning,
  period: Period? = none,
  period_revision: Int = 0,
  reopenings: Int = 0,
  zones: List<Zone>,
  readings: List<Reading>,
  trips: List<Trip>,
}

// Open tabs know it by its first name.
pub FieldLog is Json { log_revision as "revision" }

pub fn FieldLog.is_closed(self) -> Bool { @stage is :closed(_) }
pub fn FieldLog.area(self) -> Int { @zones.sum(it => it.details.area) }

// As in "3 zones, 2,000 m² in all".
pub fn FieldLog.zones_text(self) -> Text {
  "{@zones.size.with_noun("zone", "zones")}, {@area().with_commas()} m² in all"
}

// The time by the log's own clock, which stops while it's closed.
pub fn FieldLog.time(self, now: Moment) -> Moment {
  claim match @stage {
    :closed(stopped) => result == stopped
    :setting_up | :open => result == now
  }

  if @stage is :closed(closed_at) { closed_at } else { now }
}

// The log with only the readings that can still count, so that it doesn't grow with the day.
pub fn FieldLog.summary(self) -> FieldLog {
  claim every zone in @zones {
    latest(result.readings, zone.id) == latest(@readings, zone.id)
  }

  readings = @zones.filter_map(zone => latest(@readings, zone.id))
  FieldLog {
    id: @id,
    log_revision: @log_revision,
    details: @details,
    stage: @stage,
    zoning: @zoning,
    period: @period,
    period_revision: @period_revision,
    reopenings: @reopenings,
    zones: @zones,
    readings,
    trips: [],
  }
}
