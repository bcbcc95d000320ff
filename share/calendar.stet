// A weekend runs from Friday to Sunday, and goes by the date of its Friday.
import time
import zone

pub type Friday = time.Date where it.weekday() == 5, "Choose a weekend by its Friday."

// Gives "5–7 March 2027", or "30 April – 2 May 2027".
pub fn weekend_name(friday: time.Date) -> Text {
  (first, last) = (friday.start_of_day(), friday.start_of_day() + 48h)
  start = if time.date(last).month == friday.month { "%-d–" } else { "%-d %B – " }
  zone.format(start, first) + zone.format("%-d %B %Y", last)
}
