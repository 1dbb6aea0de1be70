// A production day runs from midnight to midnight on the dairy's own clocks.
import settings
import time { Date }
import tzdata
import zone { Zone }

pub fn zone_from_settings() -> Zone {
  settings.parsed("TIME_ZONE", name => tzdata.load(name), "a time zone, such as Europe/Dublin")
    else Zone.new_utc()
}

pub fn today_and_tomorrow() -> (Date, Date) {
  today = day_of(Clock.now())
  (today, day_after(today))
}

pub fn day_after(day: Date) -> Date {
  day.plus_days(1) else panic("the calendar doesn't end so soon")
}

pub fn start_of(day: Date) -> Moment { settings.Given<Zone>.get().start_of_day(day) }

pub fn day_of(moment: Moment) -> Date { settings.Given<Zone>.get().to_local(moment).date }
