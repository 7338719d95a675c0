// The lab's records go by whole days, in the server's time zone.
import error
import settings
import time { Date }
import zone { Zone }

pub fn today() -> Date { settings.Given<Zone>.get().to_local(Clock.now()).date }

// For a number of days that's known to lead to a date, such as a forecast's.
pub fn after(day: Date, days: Int) -> Date {
  day.plus_days(days) else panic("that day is within the years 0 to 9999")
}

// Returns the day of something that has happened, which is today unless the keeper says otherwise.
pub fn day_of_record(given: Date?) -> Date {
  day = given else return today()
  if day > today() {
    fail error.bad_request("That day hasn't come yet.", code: "in_the_future")
  }

  day
}
