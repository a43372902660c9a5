// The server doesn't know where the colony or the office is, and they may be a day apart.
import calls
import time

const start_of_year_0_ms = -62_167_219_200_000

// A day first begins in Kiribati, 14 hours before it does in UTC. A moment from before the
// calendar's first day counts as that day.
pub spec fn has_come_somewhere(date: time.Date, moment: Moment) -> Bool {
  (date.day_number() * 24 - 14) * 3_600_000 <= max(moment.ms(), start_of_year_0_ms)
}

// The date in the time zone that's furthest ahead.
pub fn latest_on_earth(moment: Moment) -> time.Date {
  claim every date: time.Date { (date <= result) == has_come_somewhere(date, moment) }

  time.date(moment + 14h)
}

// This catches a year that was typed as 27, which would put an event before every sponsorship.
const earliest_year = 1950

// Refuses the date of something that's meant to have happened already.
pub fn check_has_come(date: time.Date, now: Moment, field: Str) {
  if date > latest_on_earth(now) { fail calls.invalid("That date hasn't come yet.", field) }
  if date.year < earliest_year { fail calls.invalid("Check the year of that date.", field) }
}
