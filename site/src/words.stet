// How the page puts things.
import ./rules/jobs { Job }
import ./rules/lessons { Outcome }
import ./rules/timeline { Span }

// The day runs from six in the morning to six in the evening.
pub fn clock(minute: Int) -> Text {
  "{(6 + minute / 60).zero_pad(2)}:{(minute % 60).zero_pad(2)}"
}

pub fn span(stretch: Span) -> Text { "{clock(stretch.start)}–{clock(stretch.end)}" }

pub fn duration(minutes: Int) -> Text {
  if minutes < 60 { "{minutes} min" } else { "{minutes / 60} h {(minutes % 60).zero_pad(2)}" }
}

// Such as "Pip, Fig and Bongo".
pub fn names(list: [Text]) -> Text {
  [.., last] = list else return "Nobody"
  if list.size == 1 { last } else { "{list[..list.size - 1].join(", ")} and {last}" }
}

// Puts a verb after some names, in the singular or the plural.
pub fn sentence(list: [Text], one: Str, several: Str) -> Text {
  "{names(list)} {if list.size > 1 { several } else { one }}."
}

pub table doing(job: Job) -> Str {
  :dig     => "Digging"
  :rest    => "Sunbathing"
  :watch   => "On watch"
  :babysit => "Babysitting"
  :teach   => "Teaching"
}

pub table outcome(ending: Outcome) -> Str {
  :learned  => "handled"
  :too_easy => "too easy"
  :escaped  => "got away"
  :stung    => "stung back"
}

expect sentence([], "is", "are") == "Nobody is." and sentence(["Pip"], "is", "are") == "Pip is."
expect sentence(["Pip", "Fig", "Dot"], "is", "are") == "Pip, Fig and Dot are."
expect duration(59) == "59 min" and duration(60) == "1 h 00" and duration(331) == "5 h 31"
expect clock(0) == "06:00" and clock(245) == "10:05" and clock(720) == "18:00"
