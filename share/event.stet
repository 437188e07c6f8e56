// What an editor says about an event. A form shows the message that follows each `where`.
import bytes { Bytes }
import json { Json }

pub type Name = Text
  where not it.is_blank() and it.char_count() <= 80, "Enter a name of up to 80 characters."

pub type Attendance = Int where 1 <= it <= 100_000_000, "Enter a number from 1 to 100,000,000."

// `claimant` says that `claimed` people are at `place`.
pub data EventDetails { title: Name, place: Name, claimant: Name, claimed: Attendance }

// Readings are taken while a log is open. Closing it stops its clock, which keeps its finding.
pub type Stage = setting_up | open | closed(at: Moment)

// Once an open log's zones are added to, removed or resized, they may no longer cover the place. So
// that raises `zones_revision`, and pauses the verdict until an editor confirms that they do.
pub data Zoning { zones_revision: Int = 0, is_paused: Bool = false }

// Saved data and open tabs know it by its first name.
pub Zoning is Json, Bytes { zones_revision as "revision" }
