// The rules for an event's zones.
part of state

fn keep_zone_rules(before: State, after: State, edit tx: Tx) {
  changes_pause = after.zones.all_changes(before.zones, (key, was, now) => {
    was?.details.area == now?.details.area or is_paused_afresh(before, after, key.0)
  })

  kept_pauses =
    tx.keeps_rule("adding, removing or resizing a zone pauses an open log", changes_pause)
  proved require kept_pauses

  names_differ = after.zones.all_changes(before.zones, (key, was, now) => {
    zone = now else return true
    was?.details.name == zone.details.name or not after.is_name_taken(key, zone.details.name)
  })

  kept_zone_names = tx.keeps_rule("no zone takes another's name", names_differ)
  proved require kept_zone_names

  are_apart = after.zones.all_changes(before.zones, (key, was, now) => {
    drawn = now?.plot else return true
    was?.plot == drawn or after.zone_under(key, drawn) is none
  })

  kept_apart = tx.keeps_rule("no zone is drawn over another", are_apart)
  proved require kept_apart

  // If this same change adds the reading, `is_genuine` has already found its zone.
  read_zones_stay = after.zones.all_changes(before.zones, (key, _, now) => {
    now is not none or not before.has_readings(key)
  })

  kept_zones = tx.keeps_rule("a zone that has readings is never removed", read_zones_stay)
  proved require kept_zones
}

// The new revision is what stops a screen that's behind from confirming the zones.
fn is_paused_afresh(before: State, after: State, id: Str) -> Bool {
  was = before.events.get(id) else return true
  now = after.events.get(id) else return false
  was.stage is not :open
    or (now.zoning.is_paused and now.zoning.zones_revision > was.zoning.zones_revision)
}

// An invariant, for a change that adds rows in a loop.
pub spec fn State.has_new_zones_apart(self, before: State) -> Bool {
  every key: (Text, Text) {
    if @zones.row(key) is some(zone) and before.zones.row(key) != zone {
      every id: Text {
        if id != key.1 and @zones.row((key.0, id)) is some(other) {
          zone_name_key(other.details.name) != zone_name_key(zone.details.name)
            and not (zone.plot is some(drawn)
              and other.plot is some(there)
              and there.overlaps(drawn))
        }
      }
    }
  }
}
