// What an editor says about an event. A form shows the message that follows each `where`.

pub type Name = Text
  where not it.is_blank() and it.char_count() <= 80, "Enter a name of up to 80 characters."

pub type Attendance = Int where 1 <= it <= 100_000_000, "Enter a number from 1 to 100,000,000."

// `claimant` says that `claimed` people are at `place`.
pub data EventDetails { title: Name, place: Name, claimant: Name, claimed: Attendance }

// Readings are taken while a log is open. Closing it stops its clock, which keeps its finding.
pub type Stage = setting_up | open | closed(at: Moment)

// `revision` goes up whenever a zone is added, removed or resized in the open log. The zones may no
// longer cover the place, so that pauses the verdict until an editor confirms that they do.
pub data Zoning { revision: Int = 0, is_paused: Bool = false }
