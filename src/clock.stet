// Times on the day of the drive, as minutes after the midnight that begins it. Hours from 24 on are
// in the following night, as in a timetable, since Iceland's midsummer sun sets after midnight.

pub const minute_count = 48 * 60

pub type Minute = Int where 0 <= it < minute_count

// A time as it's written in a file, such as 09:30.
pub data Time { minute: Minute }

pub Time is Shown, FromText {
  misfit = "must be a time from 00:00 to 47:59, such as 09:30"

  fn text(self) -> Text { show(@minute) }

  fn read(text: Str) -> Time? {
    (hour_digits, some(minute_digits)) = text.cut(':') else return none
    if hour_digits.size > 2 or minute_digits.size != 2 { return none }
    hours = try hour_digits.parse_digits(10)
    minutes = try minute_digits.parse_digits(10)
    if minutes >= 60 { return none }
    Time { minute: try Minute.of(hours * 60 + minutes) }
  }
}

pub fn show(minute: Int) -> Text { "{(minute / 60).zero_pad(2)}:{(minute % 60).zero_pad(2)}" }

expect Time.read("9:30") == Time { minute: 570 }
expect Time.read("24:04") == Time { minute: 1444 }
expect Time.read(each("", "9", "9:5", "09:60", "48:00", "-1:00", ":30", "09:30:00")) is none

test "a time reads back" (time: Time) { expect Time.read("{time}") == time }
