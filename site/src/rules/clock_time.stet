// Times on the day of the party. That day runs from 4 am to 4 am, so that a dessert at half past
// midnight comes after dinner and not before it.
const minutes_a_day = 24 * 60
const day_starts = 4 * 60

// Minutes since the midnight before the party.
pub type Time = Int where day_starts <= it < day_starts + minutes_a_day

pub fn at(hour: Int, minute: Int) -> Time {
  require 0 <= hour < 24 and 0 <= minute < 60

  minutes = hour * 60 + minute
  if minutes < day_starts { minutes + minutes_a_day } else { minutes }
}

pub fn spoken(time: Time) -> Text {
  hour = time / 60 % 24
  "{(hour + 11) % 12 + 1}:{(time % 60).zero_pad(2)} {if hour < 12 { "am" } else { "pm" }}"
}

expect spoken(at(18, 5)) == "6:05 pm"
expect spoken(at(12, 0)) == "12:00 pm"
expect spoken(at(0, 30)) == "12:30 am"
expect at(4, 0) < at(23, 59) < at(0, 0) < at(3, 59)
