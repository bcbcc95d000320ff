// Which weekends are over and which can be booked, by the farm's clock.
import calls
import time
import tzdata
import ../share/calendar { Friday }

const weekends_ahead = 52
const wales = tzdata.load("Europe/London") else panic("tzdata has London")

fn today(now: Moment) -> time.Date { wales.to_local(now).date }
fn this_monday(now: Moment) -> time.Date { today(now).monday() }

// This stays true once the weekend is over.
pub fn has_reached_saturday(friday: Friday, now: Moment) -> Bool { friday < today(now) }

pub fn is_over(friday: Friday, now: Moment) -> Bool { friday < this_monday(now) }

// The first of these may have begun already.
pub fn open_weekends(now: Moment) -> List<Friday> {
  monday = this_monday(now)
  days = List.filled_by(weekends_ahead, week => monday.plus_days(week * 7 + 4))
  days.filter_map(day => Friday.of(try day))
}

pub fn check_not_over(friday: Friday, now: Moment) {
  if is_over(friday, now) {
    fail calls.invalid("That weekend is over, so it can't be changed.")
  }
}

pub fn check_open(friday: Friday, now: Moment) {
  check_not_over(friday, now)
  if not open_weekends(now).has(friday) { fail calls.invalid("Bookings only open a year ahead.") }
}
