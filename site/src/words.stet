// How the page puts things.

// The day runs from six in the morning to six in the evening.
pub fn clock(minute: Int) -> Text {
  "{(6 + minute / 60).zero_pad(2)}:{(minute % 60).zero_pad(2)}"
}

expect clock(0) == "06:00" and clock(245) == "10:05" and clock(720) == "18:00"
