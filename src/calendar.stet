// A production day runs from midnight to midnight on the dairy's own clocks.
import settings
import time { Date }
import tzdata
import zone { Zone }

pub fn zone_from_settings() -> Zone {
  settings.parsed("TIME_ZONE", name => tzdata.load(name), "a time zone, such as Europe/Dublin")
    else Zone.new_utc()
}

pub fn day_of(moment: Moment) -> Date { settings.Given<Zone>.get().to_local(moment).date }
