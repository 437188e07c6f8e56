// The server's word on how its logs stood at one time.

// `revisions` has each log's, by its event's id.
pub data Stamp { at: Moment, revisions: Map<Text, Int> }
