// Two rules reject a jump from where the rider waits, even one that could have been a ride. They're
// in trips.stet and returns.stet, and they share these limits.

// Each position in a jump is more than this many times as far from the wait as drift could take it.
pub const min_reaches = 2.0

// The last reading at the wait before a jump, and the first one after it, are at most this far
// apart.
pub const max_away_ms = 120_000
