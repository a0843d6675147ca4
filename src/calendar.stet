// The farm's calendar. Every date in the records is a day at the farm, whatever the day is in UTC.
import error
import settings
import time { Date }
import tzdata
import zone { Zone }
import server/http

// The lower bound catches a year that was typed with two digits.
pub type RecordDate = Date where it.year >= 1900, "must be in 1900 or later"

pub fn zone_from_settings() -> Zone {
  settings.parsed("FARM_TZ", name => tzdata.load(name), "a time zone such as Europe/Dublin")
    else Zone.new_utc()
}

pub fn today() -> Date { settings.Given<Zone>.get().to_local(Clock.now()).date }

// Records are of what has happened, so a later day than today gets 400.
pub fn refuse_future(field: Str, day: Date?) {
  if day is some(given) and given > today() {
    fail error.with_field(
      error.bad_request("that day is still to come", code: "future_date"),
      field,
    )
  }
}

// The day that a report is for, which is today unless the query names an earlier one.
pub data AsOf is http.Query { as_of: RecordDate? = none }

pub fn AsOf.day(self) -> Date {
  refuse_future("as_of", @as_of)
  @as_of else today()
}
