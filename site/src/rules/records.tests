fn day_with(gaps: List<Span>) -> Record {
  Record { week: 1, ground: :pan, gaps, overworked: [], hurt: [], lost: [], lessons: 0 }
}

fn unwatched_for(minutes: u16) -> Record { day_with([Span { start: 0, end: minutes }]) }

test "a watch is 100% only if it had no gap at all" {
  expect day_with([]).watched_percent() == 100 and unwatched_for(1).watched_percent() == 99
  expect watched_percent(List.filled(11, day_with([])) + [unwatched_for(1)]) == 99
  expect unwatched_for(720).watched_percent() == 0 and watched_percent([]) == 0
}

test "every gap of every day counts against the season" {
  two_gaps = day_with([Span { start: 0, end: 60 }, Span { start: 600, end: 720 }])
  expect two_gaps.watched_percent() == 75 and watched_percent([two_gaps, unwatched_for(540)]) == 50
}

test "a watch of just 90% earns the extra work, and a minute less doesn't" {
  expect unwatched_for(72).work_earned() == 3 and unwatched_for(73).work_earned() == 2
}
