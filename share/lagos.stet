// The station's clock. Nigeria is an hour ahead of UTC all year, so this needs no zone database.
import time

const offset = 1h

pub fn date(moment: Moment) -> time.Date { time.date(moment + offset) }

pub fn time_of_day(moment: Moment) -> time.TimeOfDay { time.time_of_day(moment + offset) }

pub fn start_of_day(moment: Moment) -> Moment { date(moment).start_of_day() - offset }

pub fn moment(day: time.Date, clock: time.TimeOfDay) -> Moment { day.at(clock) - offset }

// Such as "6:45 am".
pub fn clock_text(clock: time.TimeOfDay) -> Text {
  hour = if clock.hour % 12 == 0 { 12 } else { clock.hour % 12 }
  "{hour}:{clock.minute.zero_pad(2)} {if clock.hour < 12 { "am" } else { "pm" }}"
}

const weekdays = ["Monday", "Tuesday", "Wednesday", "Thursday", "Friday", "Saturday", "Sunday"]

pub fn weekday(day: time.Date) -> Str { weekdays[time.days_between(day.monday(), day)] }

// Such as "Monday 1 March 2027".
pub fn day_text(day: time.Date) -> Text {
  "{weekday(day)} {day.day} {time.month_names[day.month - 1]} {day.year}"
}
