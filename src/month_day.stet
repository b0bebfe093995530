// A date without its year, as the household's absences and the warning of dark days give it.
import time

// Dates are read and counted as if they were in this year, so that there's always a 29 February.
const leap_year = 2024

// A date in any year, such as 08-15.
pub data MonthDay { month: Int, day: Int }
  where 1 <= month <= 12 and 1 <= day <= time.days_in_month(leap_year, month)

pub MonthDay is Ordered

pub MonthDay is Shown {
  fn text(self) -> Text { "{@month.zero_pad(2)}-{@day.zero_pad(2)}" }
}

pub MonthDay is FromText {
  misfit = "must be a month and a day, such as 08-15"

  fn read(text: Str) -> MonthDay? { MonthDay.of(try time.Date.read("{leap_year}-{text}")) }
}

pub fn MonthDay.of(date: time.Date) -> MonthDay { MonthDay { month: date.month, day: date.day } }

pub fn MonthDay.day_of_year(self) -> Int {
  time.Date { year: leap_year, month: @month, day: @day }.day_of_year()
}
