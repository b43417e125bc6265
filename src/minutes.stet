// Instants and lengths of time, in whole minutes.

// More than the calendar's years 0 to 9999 hold.
const max_minutes = 10_000 * 366 * 24 * 60

// An instant, as minutes since 1970 began in UTC. It also names the minute that starts then.
pub type Minute = Int where -max_minutes / 2 <= it <= max_minutes

// A length of time.
pub type Minutes = Int where 0 <= it <= 2 * max_minutes
