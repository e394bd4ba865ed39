// Checks on the days that people enter, and how a letter writes one.
import calls
import time

// The server doesn't know the caller's time zone, so it accepts any day that has begun somewhere.
pub fn check_has_come(day: time.Date, now: Moment, field: Str) {
  if day > time.date(now + 14h) {
    fail calls.invalid("That day hasn't come yet.", field: field)
  }
}

// As in "March 15, 2027".
pub fn in_words(day: time.Date) -> Text {
  "{time.month_names[day.month - 1]} {day.day}, {day.year}"
}
