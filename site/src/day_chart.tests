import test_tabs { BrowserTab, css, open_blank_tab, open_tab, wait }
import ./mornings { morning_where, whole_day }
import ./playing {
  adult_lane, at_dusk, at_dusk_of, covered, minute_of, open_game, play_day, unwatched,
}
import ./rules/day { Day }
import ./saving { Save }

with test_tabs

fn gappy_morning() -> Save {
  morning_where(:dunes, [], day => timeline.gaps(day.log).size > 1)
}

test "the gaps that are drawn are just the minutes in which no adult's lane is on watch" {
  tab = at_dusk_of(gappy_morning())
  marked = covered(tab, ".watch-lane", ".gap")
  watches = List.filled_by(6, adult => covered(tab, adult_lane(adult), ".job-watch"))
  expect 0 < marked.size < 720
  for minute in 0..720 {
    expect marked.has(minute) == not watches.any(shifts => shifts.has(minute))
  }

  expect tab.texts(css(".watched")) == [words.duration(720 - marked.size)]
  expect tab.has_text(css(".gap-list"), "Nobody was on watch for {words.duration(marked.size)}.")
}

fn expect_timeline_of(tab: BrowserTab, day: Day) {
  expect covered(tab, ".watch-lane", ".gap") == unwatched(day)
  expect tab.attribute(css(".watch-lane rect:not(.gap)"), "width") == "{day.log.size}"
  expect tab.attribute(css(".watch-lane svg"), "viewBox") == "0 0 720 1"
  var listed = Set<Int>()
  for gap in tab.texts(css(".gap-list button")) {
    for minute in minute_of(gap[..5])..minute_of(gap[gap.size - 5..]) { listed.add(minute) }
  }

  expect listed == unwatched(day)
  expect tab.texts(css(".watched")) == [words.duration(day.log.size - listed.size)]
  expect tab.is_visible("Somebody has been on watch for every minute.")
    == (listed.is_empty() and not day.log.is_empty())
}

type Oddity = no_gap | one_minute_gap | gap_at_dawn | gap_at_dusk

fn has_oddity(day: Day, oddity: Oddity) -> Bool {
  gaps = timeline.gaps(day.log)
  match oddity {
    :no_gap => gaps.is_empty()
    :one_minute_gap => gaps.any(gap => gap.length() == 1)
    :gap_at_dawn => gaps.any(gap => gap.start == 0)
    :gap_at_dusk => gaps.any(gap => gap.end == 720)
  }
}

test "the timeline shows the day's own gaps, however short, at either end of the day, or none" {
  oddity = each(Oddity.all)

  // Without a warm burrow, hardly a day in a thousand has no gap.
  morning = morning_where(:dunes, [4], day => has_oddity(day, oddity), chamber: 2)
  expect_timeline_of(at_dusk_of(morning), whole_day(morning))
}

test "while the day goes by, a gap grows with it and nothing is marked ahead of the clock" {
  morning = morning_where(
    :pan,
    [],
    day => timeline.gaps(day.log).any(gap => gap.start > 0 and gap.length() > 30),
  )
  gap = timeline.gaps(whole_day(morning).log).last_where(gap => gap.length() > 30)
    else panic("it was searched for")
  expect_timeline_of(open_game(morning), morning.day())
  tab = open_game(Save { ..morning, minutes: Int(gap.start) })
  tab.click("Play")
  for _ in 0..4 {
    wait(1s)
    now = minute_of(tab.texts(css(".clock"))[0])
    expect gap.start <= now < gap.end
    expect_timeline_of(tab, Save { ..morning, minutes: now + 1 }.day())
  }
}

test "a rewind shows each adult at the job that's in the log, and leaves the timeline whole" {
  morning = morning_where(:grove, [1, 5], day => timeline.gaps(day.log).size > 1)
  (tab, day) = (at_dusk_of(morning), whole_day(morning))
  for minute in 0..720 by 47 {
    tab.type("Rewind the day", "{minute}")
    is_scare = day.raids.any(raid => raid.minute <= minute < raid.minute + 14)
    labels = tab.texts(css(".roster .job"))
    expect labels.size == 6
    for i, job in day.log[minute].jobs {
      expect tab.count(css(".roster li.job-{job.name}:nth-child({i + 1})")) == 1
      expect labels[i] == match job {
        :dig | :rest if is_scare => "Cowering"
        :teach if is_scare => "Waiting"
        else => words.doing(job)
      }
    }
  }

  expect_timeline_of(tab, day)
  for i, adult in day.adults {
    expect tab.texts(css("{adult_lane(i)} .who")) == [adult.meerkat.name]
    for job in Job.all {
      logged =
        List.filled_by(720, minute => minute).filter(minute => day.log[minute].jobs[i] == job)
      expect covered(tab, adult_lane(i), ".job-{job.name}") == Set.of(logged)
    }
  }
}

test "each adult's lane has one job a minute, and its total is the helping that's drawn" {
  tab = at_dusk_of(morning_where(:riverbed, [], day => timeline.is_overworked(day.log, 2)))
  for adult in 0..6 {
    drawn = Job.all.map(job => covered(tab, adult_lane(adult), ".job-{job.name}").size)
    expect drawn.sum() == 720 and covered(tab, adult_lane(adult), "").size == 720
    helped = drawn[Int(Job.watch)] + drawn[Int(Job.babysit)] + drawn[Int(Job.teach)]
    note = if helped > 330 { " overworked" } else { "" }
    expect tab.texts(css("{adult_lane(adult)} .helped")) == ["{words.duration(helped)}{note}"]
  }
}

test "picking a gap rewinds to a picture with no lookout, and a minute earlier there's one" {
  tab = at_dusk_of(gappy_morning())
  listed = tab.texts(css(".gap-list button"))
  expect listed.size == tab.count(css(".watch-lane .gap")) and listed.size > 1
  for gap in listed {
    tab.click(gap)
    expect tab.texts(css(".clock")) == [gap.first_bytes(5)]
    expect tab.count(css(".actor.job-watch")) == 0
    minute = tab.value("Rewind the day").to_int() else panic("the slider has a number")
    if minute == 0 { continue }
    tab.type("Rewind the day", "{minute - 1}")
    expect tab.count(css(".actor.job-watch")) == 1
  }

  tab.click("Back to now")
  expect tab.texts(css(".clock")) == ["18:00"]
}

test "playing on from a rewind catches up with the day, and then carries it on" {
  tab = open_tab("/")
  tab.click("Start the day")
  wait(2100ms)
  tab.type("Rewind the day", "6")
  expect tab.texts(css(".clock")) == ["06:06"] and tab.is_visible("Back to now")
  tab.click("Play")
  wait(2100ms)
  expect tab.texts(css(".clock")) == ["06:18"] and not tab.is_visible("Back to now")
}

test "watching a day again ends at dusk" {
  tab = at_dusk()
  tab.click("Watch again")
  expect tab.texts(css(".clock")) == ["06:00"]
  tab.type("Rewind the day", "719")
  expect tab.texts(css(".clock")) == ["17:59"]
  tab.click("Play")
  wait(1s)
  expect tab.texts(css(".clock")) == ["18:00"] and tab.is_visible("Watch again")
}

test "dragging along the timeline rewinds, until the pointer is let go" {
  tab = at_dusk()
  minute_width = tab.bounding_box(css(".scrubber")).width / 720.0
  tab.point_at(css(".scrubber"), 360.5 * minute_width, 20.0)
  tab.pointer_down()
  expect tab.texts(css(".clock")) == ["12:00"]
  tab.point_at(css(".scrubber"), 90.5 * minute_width, 20.0)
  tab.pointer_up()
  tab.point_at(css(".scrubber"), 500.0 * minute_width, 20.0)
  expect tab.texts(css(".clock")) == ["07:30"]
}

test "the hours run from dawn to dusk, and each predator is marked over its own minute" {
  tab = at_dusk()
  expect tab.texts(css(".hours div span")).join(" ") == "06:00 08:00 10:00 12:00 14:00 16:00 18:00"
  track = tab.bounding_box(css(".watch-lane svg"))
  times = tab.texts(css(".raids button"))
  expect times.size == 3
  for i, time in times {
    mark = tab.bounding_box(css(".raid-lane i:nth-child({i + 1})"))
    drawn_at = (mark.x + mark.width / 2.0 - track.x) / track.width * 720.0
    expect drawn_at.round() == F64(minute_of(time))
  }
}

test "the legend is one line at 1280 pixels, and its two marks share a line at any width" {
  tab = at_dusk()
  expect tab.texts(css(".raid-marks span")) == ["Foiled", "Got through"]
  for width in [1280, 1200, 1100, 800, 390] {
    tab.resize(width, 800)
    first = tab.bounding_box(css(".legend:not(.pup-key) li:first-child"))
    last = tab.bounding_box(css(".raid-marks span:last-child"))
    expect last.y == tab.bounding_box(css(".raid-marks span:first-child")).y
    if width == 1280 { expect last.y == first.y }
  }
}

fn phone_at_dusk() -> BrowserTab {
  tab = open_blank_tab()
  tab.add_touch_screen()
  tab.resize(390, 800)
  tab.visit("/")
  play_day(tab)
  tab
}

test "scrolling past the timeline with a finger doesn't rewind the day" {
  tab = phone_at_dusk()
  tab.finger_down(css(".scrubber"), 100.0, 120.0)
  tab.finger_move(css(".scrubber"), 101.0, -60.0)
  tab.finger_up()
  expect tab.texts(css(".clock")) == ["18:00"] and tab.is_visible("On to week 2")
}

test "a finger rewinds the day just when it taps the timeline or slides along it" {
  set_time_limit(120s)
  tab = phone_at_dusk()
  minute_width = tab.bounding_box(css(".scrubber")).width / 720.0
  for minutes in [-300, -40, 0, 40, 300] {
    for down in [-130.0, -40.0, 0.0, 40.0, 130.0] {
      across = F64(minutes) * minute_width
      tab.finger_down(css(".scrubber"), 360.5 * minute_width, 80.0)
      tab.finger_move(css(".scrubber"), 360.5 * minute_width + across, 80.0 + down)
      is_scroll = down.abs() > across.abs()
      expected = words.clock(if is_scroll { 720 } else { 360 + minutes })

      // A long slide is followed as it goes, and a short one may wait until the finger lifts.
      if minutes.abs() == 300 { expect tab.texts(css(".clock")) == [expected] }
      tab.finger_up()
      expect tab.texts(css(".clock")) == [expected]
      if not is_scroll { tab.press_in("Back to now", "enter") }
    }
  }
}
