// The city's calendar. Its time zone says when a day ends.
import error
import settings
import time { Date }
import tzdata
import zone { Zone }

// An earlier year is a slip of the keyboard.
pub type RecentDate = Date where it.year >= 1900, "must be in 1900 or later"

pub fn zone_from_settings() -> Zone {
  settings.parsed("TIME_ZONE", name => tzdata.load(name), "a zone such as America/Chicago")
    else Zone.new_utc()
}

pub fn today() -> Date { settings.Given<Zone>.get().to_local(Clock.now()).date }

pub fn refuse_future(date: Date) {
  if date > today() {
    fail error.bad_request("That date is in the future.", code: "in_the_future")
  }
}

pub type Hours = Decimal(2)

// Rounds to a hundredth of an hour, so add up the minutes first.
pub fn hours(minutes: Int) -> Hours { Hours.units((minutes * 100 + 30) / 60) }

expect [0, 1, 2, 45, 90].map(minutes => hours(minutes).text())
  == ["0.00", "0.02", "0.03", "0.75", "1.50"]
