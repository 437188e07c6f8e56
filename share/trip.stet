// A checker's word that they're heading for a zone, so that the whole team doesn't walk to the same
// one. It has no effect on the count.
import ./reading { clock_slack }

pub data Trip { zone_id: Text, started_at: Moment, checker: Text, is_mine: Bool }

// A trip lapses by itself, in case its checker is held up or forgets.
pub fn Trip.is_under_way(self, now: Moment) -> Bool { -clock_slack <= now - @started_at < 10m }

// However it's dated, a forgotten trip can't keep the team away from a zone for long.
pub proof fn a_trip_is_short(trip: Trip, earlier: Moment, later: Moment) {
  require trip.is_under_way(earlier) and trip.is_under_way(later)
  claim later.micros() - earlier.micros() < 11 * 60_000_000
}
