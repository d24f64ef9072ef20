// Dates and times of day in Japan, whose clocks never change.

pub const japan_offset_minutes = 9 * 60

// A date, in days since 1970.
pub type Day = Int

pub fn day_of(at: Int) -> Day { (at + 60 * japan_offset_minutes).floor_div(86_400) }

type Hour = Int where 0 <= it <= 23
type Minute = Int where 0 <= it <= 59

// A time of day, which is written as 07:30 and in no other way.
pub data ClockTime { hour: Hour, minute: Minute }

pub ClockTime is Shown {
  fn text(self) -> Text { "{@hour.zero_pad(2)}:{@minute.zero_pad(2)}" }
}

pub ClockTime is FromText {
  misfit = "must be a time from 00:00 to 23:59"

  fn read(text: Str) -> ClockTime? {
    (hour, some(minute)) = text.cut(':') else return none
    ClockTime {
      hour: try Hour.of(try two_digits(hour)),
      minute: try Minute.of(try two_digits(minute)),
    }
  }
}

fn two_digits(text: Str) -> Int? {
  if text.size == 2 and text.bytes.all(byte => byte.is_digit()) { text.to_int() } else { none }
}

// When the clocks show this time on that day, in seconds since 1970.
pub fn ClockTime.on(self, day: Day) -> Int {
  86_400 * day + 60 * (60 * @hour + @minute - japan_offset_minutes)
}
