// The registry is down or won't accept the key, or saving has failed, so nothing more should be
// sent.
pub data Stopped { reason: Text }
