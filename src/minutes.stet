// Both households keep kitchen time, which the game counts in minutes since five o'clock.

const first_hour = 17

// How long words take to cross between Earth and Mars, in either direction.
pub const delay = 20

// The minute as a clock shows it, such as "18:05".
pub fn on_clock(minute: Int) -> Text {
  require minute >= 0

  "{first_hour + minute / 60}:{(minute % 60).zero_pad(2)}"
}

// Reads "18:05", "18.05" or "6:05". An hour below 12 is after noon, and a time before five o'clock
// comes out negative.
pub fn from_clock(text: Str) -> Int? {
  (hour_digits, some(minute_digits)) =
    text.cut(if text.has(':') { ':' } else { '.' }) else return none

  hour = try hour_digits.parse_digits(10)
  minute = try minute_digits.parse_digits(10)
  if hour > 23 or minute > 59 or minute_digits.size != 2 { return none }
  (Int(hour) % 12 + 12 - first_hour) * 60 + Int(minute)
}

test on_clock {
  0   => "17:00"
  65  => "18:05"
  300 => "22:00"
}

test from_clock {
  "18:05" => 65
  "6.05"  => 65
  "16:30" => -30
  "18:5"  => none
  "18:60" => none
  "24:00" => none
  "six"   => none
}

test "a time that's shown can be typed back" {
  minute = each(0..=320)
  expect from_clock(on_clock(minute)) == minute
}
