import test_tabs { css }
import ./mornings { morning_where }
import ./playing { covered, open_game, play_day }

test "each day is added at dusk, with its own ground and gaps" with test_tabs {
  // The first day is so badly watched that the richer ground's can't be mistaken for it.
  tab = open_game(morning_where(:pan, [], day => records.of_day(1, day).watched_percent() < 55))
  tab.click("Season")
  var scores = List<Text>(), gaps = List<Int>(), marked = List<Set<Int>>()
  for week, ground in ["Salt Pan", "Dry Riverbed"] {
    expect tab.count(css(".season li")) == week
    tab.click(ground)
    play_day(tab)
    scores.extend(tab.texts(css(".score strong")))
    gaps.push(tab.count(css(".gap-list button")))
    marked.push(covered(tab, ".watch-lane", ".gap"))
    tab.click("On to week {week + 2}")
  }

  expect tab.texts(css(".when")) == ["Week 1 Salt Pan", "Week 2 Dry Riverbed"]
  expect tab.texts(css(".kept")) == scores and scores[0] != scores[1]
  expect [1, 2].map(row => tab.count(css(".season li:nth-child({row}) .gap"))) == gaps
  expect [1, 2].map(row => covered(tab, ".season li:nth-child({row})", ".gap")) == marked
}

test "a day's toll names only what happened" {
  calm = Record { week: 1, ground: :pan, gaps: [], overworked: [], hurt: [], lost: [], lessons: 0 }
  expect toll(calm) == ""
  expect toll(Record { ..calm, lost: ["Dot"], overworked: ["Tandi", "Sabi"] })
    == "Dot lost. Tandi and Sabi overworked."
}
