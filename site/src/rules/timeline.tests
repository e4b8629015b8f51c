// Each word is a minute, and each letter is an adult's job in it.
fn log_of(words: Str) -> List<Minute> {
  words.words().list().map(word => Minute { jobs: word.bytes.map(letter => job_of(letter)) })
}

table job_of(letter: u8) -> Job {
  'w'  => :watch
  'b'  => :babysit
  't'  => :teach
  'r'  => :rest
  else => :dig
}

fn ends(spans: [Span]) -> Text { spans.map(span => "{span.start}-{span.end}").join(" ") }

test "gaps are found at the start, in the middle and at the end of a day" {
  found = gaps(log_of("dd dd wd bt dw rd dd dd"))
  expect ends(found) == "0-2 3-4 5-8"
  expect total_minutes(found) == 6
}

test "a handover from one lookout to the next isn't a gap" {
  expect gaps(log_of("wd wd dw dw")).is_empty()
}

expect gaps([]).is_empty()

test "an adult's shifts are its own" {
  log = log_of("wd wd dw wb")
  expect ends(shifts(log, 0, :watch)) == "0-2 3-4"
  expect ends(shifts(log, 1, :watch)) == "2-3"
  expect ends(shifts(log, 1, :babysit)) == "3-4"
}

test "every kind of helping counts toward overwork, and five and a half hours is just allowed" {
  shift = "wd bd td ".repeat(110)
  expect minutes_helping(log_of(shift + "rd dw"), 0) == 330
  expect not is_overworked(log_of(shift + "rd dw"), 0)
  expect is_overworked(log_of(shift + "wd"), 0)
  expect not is_overworked(log_of(shift + "wd"), 1)
}
