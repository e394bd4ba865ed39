// Checks on the days that people enter.
import calls
import time

// The server doesn't know the caller's time zone, so it accepts any day that has begun somewhere.
pub fn check_has_come(day: time.Date, now: Moment, field: Str) {
  if day > time.date(now + 14h) {
    fail calls.invalid("That day hasn't come yet.", field: field)
  }
}
