// Zones, readings and logs for the tests that need no server.
import ./density { Density }
import ./event { EventDetails, Zoning }
import ./field_log { FieldLog }
import ./reading { Reading }
import ./zone { Area, Zone, ZoneDetails }

pub fn minute(number: Int) -> Moment { Moment.epoch() + 1m * number }

pub fn zone_of(id: Str, area: Area) -> Zone {
  Zone { id, details: ZoneDetails { name: "A zone", area } }
}

pub fn seen(zone_id: Str, density: Density, at: Int) -> Reading {
  Reading { id: "{zone_id}{at}", zone_id, density, taken_at: minute(at), checker: "Ann" }
}

pub fn withdrawn(entry: Reading) -> Reading { Reading { ..entry, withdrawn_at: entry.taken_at } }

pub const square: List<Zone> = [zone_of("steps", 300), zone_of("lawn", 1_000)]

pub fn log_with(readings: [Reading]) -> FieldLog {
  details = EventDetails { title: "Rally", place: "Square", claimant: "Union", claimed: 5_000 }
  FieldLog {
    id: "rally",
    details,
    stage: :open,
    zoning: Zoning {},
    zones: square,
    readings,
    trips: [],
  }
}
