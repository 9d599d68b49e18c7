// The whole office shares one calendar, which is that of the server's time zone.
import calls
import time
import server/backend { ServerZone }

pub fn today(now: Moment, zone: ServerZone) -> time.Date { zone.to_local(now).date }

pub fn check_not_past(day: time.Date, today_is: time.Date, what: Str) {
  if day < today_is {
    fail calls.invalid("{what} has already passed. Choose today or later.")
  }
}
