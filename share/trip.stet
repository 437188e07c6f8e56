// A checker's word that they're heading for a zone, so that the whole team doesn't walk to the same
// one. It has no effect on the count.

pub data Trip { zone_id: Text, started_at: Moment, checker: Text, is_mine: Bool }

// A trip lapses by itself, in case its checker is held up or forgets.
pub fn Trip.is_under_way(self, now: Moment) -> Bool { now - @started_at < 10m }
