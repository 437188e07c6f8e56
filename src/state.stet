// What the server saves. The tables are private to this module and its parts: access.stet hands out
// rows, changes.stet saves them, and rules.stet and each topic's rules say what no change may do.
part access
part changes
part event_rules
part people_rules
part reading_rules
part rules
part zone_rules

import calls
import unicode
import server/backend { Staff, User }
import server/members
import server/saved_state { Tx }
import server/store
import ../share/density { Density }
import ../share/event { EventDetails, Stage, Zoning }
import ../share/period { Period }
import ../share/plot { Plot }
import ../share/zone { Area, Remark, ZoneDetails }
import ./roles { Role }

pub type UserName = Text
  where not it.is_blank() and it.char_count() <= 100, "Enter a name of up to 100 characters."

// Five counters tell whether a screen is behind. Each only goes up, so that a screen can't miss a
// change that has been undone.
// - `log_revision` rises with any change to an event, its zones or its readings. A page compares
//   its copy's with a Stamp's, to learn whether that has everything.
// - `zones_revision` rises when an open log's zone is added, removed or resized. An editor can only
//   confirm the zones if her screen had the latest.
// - `period_revision` rises when the period changes, and she needs the latest to change it again.
// - `reopenings` rises when a closed log is reopened, and she needs the latest to close it.
// - `roster_revision` rises with any change to anyone's access, and that person's `access_revision`
//   is set to it. She can't change someone's access if theirs is later than what her screen had.

pub data Event {
  details: EventDetails,
  stage: Stage = :setting_up,
  zoning: Zoning = Zoning {},
  period: Period? = none,
  period_revision: Int = 0,
  reopenings: Int = 0,
}

pub data Zone { details: ZoneDetails, plot: Plot? = none }

pub data Reading {
  zone_id: Text,
  density: Density,
  note: Remark,
  checker_id: Text,
  taken_at: Moment,
  withdrawn_at: Moment? = none,
}

pub data ReadingIndexes { zone: store.Index<(Text, Text)> }

pub ReadingIndexes is store.Indexes<(Text, Text), Reading> {
  fn add_keys(edit self, key: (Text, Text), reading: Reading) {
    @zone.add((key.0, reading.zone_id))
  }
}

pub data Trip { zone_id: Text, started_at: Moment }

pub type State {
  // By account id. Colleagues see these, and not email addresses.
  pub names: store.Table<Text, UserName> = store.Table(),

  // Who last sent each invitation, by the invited account's id. An older release didn't save this.
  senders: store.Table<Text, Text> = store.Table(),
  roster_revision: Int = 0,

  // By email address, so that each outlasts a canceled invitation.
  access_revisions: store.Table<Text, Int> = store.Table(),
  events: store.Table<Text, Event> = store.Table(),
  zones: store.Table<(Text, Text), Zone> = store.Table(),  // by event and id
  log_revisions: store.Table<Text, Int> = store.Table(),   // by event

  // By event and id. Each id sorts after the earlier ones, so a walk gives the log in order.
  readings: store.Table<(Text, Text), Reading, store.InMemory, ReadingIndexes> = store.Table(),
  trips: store.Table<(Text, Text), Trip> = store.Table(),  // by event and checker
}

// These were first saved under other names.
pub State is store.Tables {
  roster_revision as "last_access_change"
  access_revisions as "access_changes"
  log_revisions as "revisions"
}

pub const database = saved_state.Database<State>.new()

// People sign in with an email address that they've shown is theirs. Their session is in a cookie.
pub const store_options: saved_state.Options = saved_state.Options {
  members: members.Options {
    token_transport: :cookie,
    names: :confirmed_emails,
    // This lets one editor remove another who has left.
    top_role: Role.editor.rank(),
  },
}
