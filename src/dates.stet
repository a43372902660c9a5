// The server doesn't know where the colony or the office is, and they may be a day apart.
import calls
import time

// The date in the time zone that's furthest ahead.
pub fn latest_on_earth(moment: Moment) -> time.Date { time.date(moment + 14h) }

// This catches a year that was typed as 27, which would put an event before every sponsorship.
const earliest_year = 1950

// Refuses the date of something that's meant to have happened already.
pub fn check_has_come(date: time.Date, now: Moment, field: Str) {
  if date > latest_on_earth(now) { fail calls.invalid("That date hasn't come yet.", field) }
  if date.year < earliest_year { fail calls.invalid("Check the year of that date.", field) }
}
