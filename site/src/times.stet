// Days and times, in the time zone of the reader's device.
import locale
import time
import ../../share/postings { Posting }

pub fn day_of(at: Moment) -> time.Date { locale.local_date(at) else time.date(at) }

pub fn at_hour(day: time.Date, hour: time.Hour) -> Moment {
  on_day(day, time.TimeOfDay { hour, minute: 0, second: 0, ms: 0 })
}

fn on_day(day: time.Date, clock: time.TimeOfDay) -> Moment {
  locale.moment_at(day, clock) else day.at(clock)
}

// Keeps the time that the clock shows, even if the clocks change in between.
pub fn days_later(at: Moment, days: Int) -> Moment {
  on_the_wall = at + (locale.utc_offset(at) else 0s) + 24h * days
  on_day(time.date(on_the_wall), time.time_of_day(on_the_wall))
}

// As in "Mon, Mar 1".
pub fn short_day(at: Moment) -> Text {
  "{locale.moment_date(at, :short_weekday)}, {locale.moment_date(at, :month_and_day)}"
}

// As in "Mon 7:00 AM".
pub fn day_and_time(at: Moment) -> Text {
  "{locale.moment_date(at, :short_weekday)} {locale.moment_time(at)}"
}

// As in "Mon 7:00 AM – 7:00 PM". The second day is named if it's different.
pub fn span(starts: Moment, ends: Moment) -> Text {
  is_same_day = day_of(starts) == day_of(ends)
  until = if is_same_day { locale.moment_time(ends) } else { day_and_time(ends) }
  "{day_and_time(starts)} – {until}"
}

pub fn hours(posting: Posting) -> Text { span(posting.starts, posting.ends) }
