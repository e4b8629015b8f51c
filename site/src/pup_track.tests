import test_tabs { BrowserTab, css, open_tab }
import ./mornings {
  bongo_as_7_from_ten, keeps_every_pup, morning_when_bongo_is_taken, morning_where,
}
import ./playing { at_dusk_of, covered, minute_of, open_game, pup_lane, unwatched }
import ./rules/families { bongo_id, fig_id, pip_id }
import ./rules/plain_choices
import ./saving { Save }

with test_tabs

// Bongo's lane comes after Pip's and Fig's.
const bongos_row = 2

fn minutes_from(start: Int, end: Int) -> Set<Int> {
  Set.of(List.filled_by(end - start, i => start + i))
}

// The minutes in which a plain model has the pup calling with no teacher, found without the log.
fn left_calling(morning: Save, pup_id: Int, minutes: Int) -> Set<Int> {
  var day = morning.day(), found = Set<Int>()
  for minute in 0..minutes {
    before = copy day
    day.advance()
    choices = plain_choices.choices(before, day.adults.map(adult => Int(adult.belly)))
    if plain_choices.begging(before).has(pup_id) and choices.all(choice => choice.pupil != pup_id) {
      found.add(minute)
    }
  }

  found
}

fn marks(tab: BrowserTab, pup: Int) -> List<Text> {
  List.filled_by(tab.count(css("{pup_lane(pup)} i")), i => {
    tab.attribute(css("{pup_lane(pup)} i:nth-of-type({i + 1})"), "aria-label")
      else panic("it has a label")
  })
}

fn varied_morning() -> Save {
  morning_where(:dunes, [], recordings: [bongo_as_7_from_ten], day => {
    keeps_every_pup(day)
      and Outcome.all.all(outcome => day.lessons.any(it => it.outcome == outcome))
  })
}

test "each pup that's out has a lane, which is empty at dawn" {
  tab = open_tab("/")
  expect tab.texts(css(".pup-lane .pup")) == ["Pip", "Fig", "Bongo"]
  expect tab.count(css(".pup-lane rect, .pup-lane i")) == 0
  expect tab.texts(css(".pup-key li"))
    == ["Recording", "Calling, unanswered", "handled", "too easy", "got away", "stung back"]
}

test "a lane shows the recording, the unanswered minutes and the lessons, up to the clock" {
  minutes = each(300, 720)
  morning = varied_morning()
  game = Save { ..morning, minutes }
  (tab, day) = (open_game(game), game.day())
  for pup, id in [pip_id, fig_id, bongo_id] {
    expect covered(tab, pup_lane(pup), ".played")
      == minutes_from(240, if id == bongo_id { min(minutes, 480) } else { 240 })
    expected = left_calling(morning, id, minutes)
    expect covered(tab, pup_lane(pup), ".unanswered") == expected and expected.size > 0
    lessons = day.lessons.filter(lesson => lesson.pup.id == id)
    expect marks(tab, pup)
      == lessons.map(it => "{words.clock(it.minute)} {words.outcome(it.outcome)}")
    expect tab.texts(css("{pup_lane(pup)} .taught")) == ["{lessons.size}"]
    for outcome in Outcome.all {
      expect tab.count(css("{pup_lane(pup)} .{outcome.name}"))
        == lessons.count(it => it.outcome == outcome)
    }
  }

  // Only the watch has gaps.
  expect tab.count(css(".pup-lane .gap")) == 0
    and covered(tab, ".watch-lane", ".gap") == unwatched(day)
}

test "each lesson is marked over its own minute, even on a phone" {
  tab = at_dusk_of(varied_morning())
  tab.resize(each(390, 1280), 800)
  track = tab.bounding_box(css(".watch-lane svg"))
  for i, label in marks(tab, bongos_row) {
    mark = tab.bounding_box(css("{pup_lane(bongos_row)} i:nth-of-type({i + 1})"))
    drawn_at = (mark.x + mark.width / 2.0 - track.x) / track.width * 720.0
    expect drawn_at.round() == F64(minute_of(label[..5]))
  }
}

test "a pup that's taken at 11:30 keeps its lane, with nothing after that minute" {
  morning = morning_when_bongo_is_taken()
  tab = at_dusk_of(morning)
  expect tab.texts(css(".pup-lane .pup")) == ["Pip", "Fig", "Bongo"]
  expect covered(tab, pup_lane(bongos_row), ".played") == minutes_from(240, 331)
  expect covered(tab, pup_lane(bongos_row), ".unanswered") == left_calling(morning, bongo_id, 331)
  expect not marks(tab, bongos_row).is_empty()
    and marks(tab, bongos_row).all(label => label[..5] < "11:30")
}
