import test_tabs { BrowserTab, css, open_tab, wait }
import ./playing { at_dusk, at_dusk_of, morning_where }
import ./saving { Save }

with test_tabs

// Reads back the minutes that some bars cover, which are those that match `selector`.
fn covered(tab: BrowserTab, lane: Str, bar: Str) -> Set<Int> {
  var minutes = Set<Int>()
  for child in 1..=tab.count(css("{lane} rect")) {
    selector = css("{lane} rect{bar}:nth-child({child})")
    if tab.count(selector) == 0 { continue }
    start = tab.attribute(selector, "x")?.to_int() else panic("a bar has a start")
    width = tab.attribute(selector, "width")?.to_int() else panic("a bar has a width")
    for minute in start..start + width { minutes.add(minute) }
  }

  minutes
}

fn lane(adult: Int) -> Text { ".adult-lane:nth-child({adult + 4})" }

fn gappy_morning() -> Save {
  morning_where(:dunes, [], day => timeline.gaps(day.log).size > 1)
}

test "the gaps that are drawn are just the minutes in which no adult's lane is on watch" {
  tab = at_dusk_of(gappy_morning())
  marked = covered(tab, ".watch-lane", ".gap")
  watches = List.filled_by(6, adult => covered(tab, lane(adult), ".job-watch"))
  expect 0 < marked.size < 720
  for minute in 0..720 {
    expect marked.has(minute) == not watches.any(shifts => shifts.has(minute))
  }

  expect tab.texts(css(".watched")) == [words.duration(720 - marked.size)]
  expect tab.has_text(css(".gap-list"), "Nobody was on watch for {words.duration(marked.size)}.")
}

test "each adult's lane has one job a minute, and its total is the helping that's drawn" {
  tab = at_dusk_of(morning_where(:riverbed, [], day => timeline.is_overworked(day.log, 2)))
  for adult in 0..6 {
    drawn = Job.all.map(job => covered(tab, lane(adult), ".job-{job.name}").size)
    expect drawn.sum() == 720 and covered(tab, lane(adult), "").size == 720
    helped = drawn[Int(Job.watch)] + drawn[Int(Job.babysit)] + drawn[Int(Job.teach)]
    note = if helped > 330 { " overworked" } else { "" }
    expect tab.texts(css("{lane(adult)} .helped")) == ["{words.duration(helped)}{note}"]
  }
}

test "picking a gap rewinds to a picture with no lookout, and a minute earlier there's one" {
  tab = at_dusk_of(gappy_morning())
  listed = tab.texts(css(".gap-list button"))
  expect listed.size == tab.count(css(".watch-lane .gap")) and listed.size > 1
  for gap in listed {
    tab.click(gap)
    expect tab.texts(css(".clock")) == [gap.first_bytes(5)]
    expect tab.count(css(".actor.job-watch")) == 0
    minute = tab.value("Rewind the day").to_int() else panic("the slider has a number")
    if minute == 0 { continue }
    tab.type("Rewind the day", "{minute - 1}")
    expect tab.count(css(".actor.job-watch")) == 1
  }

  tab.click("Back to now")
  expect tab.texts(css(".clock")) == ["18:00"]
}

test "playing on from a rewind catches up with the day, and then carries it on" {
  tab = open_tab("/")
  tab.click("Start the day")
  wait(2100ms)
  tab.type("Rewind the day", "6")
  expect tab.texts(css(".clock")) == ["06:06"] and tab.is_visible("Back to now")
  tab.click("Play")
  wait(2100ms)
  expect tab.texts(css(".clock")) == ["06:18"] and not tab.is_visible("Back to now")
}

test "watching a day again ends at dusk" {
  tab = at_dusk()
  tab.click("Watch again")
  expect tab.texts(css(".clock")) == ["06:00"]
  tab.type("Rewind the day", "719")
  expect tab.texts(css(".clock")) == ["17:59"]
  tab.click("Play")
  wait(1s)
  expect tab.texts(css(".clock")) == ["18:00"] and tab.is_visible("Watch again")
}

test "dragging along the timeline rewinds, until the pointer is let go" {
  tab = at_dusk()
  minute_width = tab.bounding_box(css(".scrubber")).width / 720.0
  tab.point_at(css(".scrubber"), 360.5 * minute_width, 20.0)
  tab.pointer_down()
  expect tab.texts(css(".clock")) == ["12:00"]
  tab.point_at(css(".scrubber"), 90.5 * minute_width, 20.0)
  tab.pointer_up()
  tab.point_at(css(".scrubber"), 500.0 * minute_width, 20.0)
  expect tab.texts(css(".clock")) == ["07:30"]
}
