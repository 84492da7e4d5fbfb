// The rules count in whole days of the city's calendar.
import time

pub type Day = time.DayNumber

// Both ends are included.
pub data Span { first: Day, last: Day } where first <= last

pub fn Span.has(self, day: Day) -> Bool { @first <= day <= @last }
