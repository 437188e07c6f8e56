// The server's word on how its logs stood at one time.
import json { Json }

// `log_revisions` is by event id.
pub data Stamp { at: Moment, log_revisions: Map<Text, Int> }

// Open tabs know it by its first name.
pub Stamp is Json { log_revisions as "revisions" }
