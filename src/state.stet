// What the server saves. The tables are private to this module and its parts: access.stet hands out
// rows, changes.stet saves them, and rules.stet has what no change may do.
part access
part changes
part rules

import calls
import server/backend { User }
import server/members
import server/saved_state { Tx }
import server/store
import ../share/event { EventDetails, Stage }
import ../share/zone { ZoneDetails }
import ./roles { Role }

pub type UserName = Text
  where not it.is_blank() and it.char_count() <= 100, "Enter a name of up to 100 characters."

pub data Event { details: EventDetails, stage: Stage = :setting_up }
pub data Zone { details: ZoneDetails }

pub type State {
  // By account id. Colleagues see these, and not email addresses.
  pub names: store.Table<Text, UserName> = store.Table(),
  events: store.Table<Text, Event> = store.Table(),
  zones: store.Table<(Text, Text), Zone> = store.Table(),  // by event and id
}

pub State is store.Tables

pub const database = saved_state.Database<State>.new()

// People sign in with an email address that they've shown is theirs. Their session is in a cookie.
pub const store_options: saved_state.Options = saved_state.Options {
  members: members.Options {
    token_transport: :cookie,
    names: :confirmed_emails,
    // This lets one editor remove another who has left.
    top_role: Role.editor.rank(),
  },
}
