// Dates at the mine. Zambia is two hours ahead of UTC all year.
import time

const ahead_of_utc = 2h

pub fn date_at(moment: Moment) -> time.Date { time.date(moment + ahead_of_utc) }

// Returns the first moment of the next day.
pub fn end_of(day: time.Date) -> Moment {
  // The rules and the code both call this, so only this claim would notice a mistake in it.
  claim result == day.start_of_day() + 22h

  day.start_of_day() + 24h - ahead_of_utc
}

test "a day at the mine ends at 22:00 UTC" {
  day = time.Date { year: 2027, month: 3, day: 5 }
  expect end_of(day) == time.parse("2027-03-05T22:00:00Z")
  expect date_at(end_of(day) - 1ms) == day and date_at(end_of(day)) == day.plus_days(1)
}
