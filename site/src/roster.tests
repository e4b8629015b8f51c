import test_tabs { css }
import ./playing { at_dusk }

with test_tabs

test "all day long, the roster agrees with the picture, and the hungry are digging" {
  tab = at_dusk()
  var seen = Set<Text>()
  for minute in 0..720 by 9 {
    tab.type("Rewind the day", "{minute}")
    (names, doing) = (tab.texts(css(".roster .who")), tab.texts(css(".roster .job")))
    why = tab.texts(css(".roster .reason"))
    for i, percent in tab.texts(css(".roster .percent")) {
      belly = percent.strip_suffix("%")?.to_int() else panic("a belly is a percentage")
      expect (belly < 40) == (why[i] == "Too hungry to look up")
      if belly < 40 { expect doing[i] == "Digging" }
      if why[i].starts_with("Won't watch") { expect not doing.has("On watch") }
      is_drawn_watching = tab.texts(css(".actor.job-watch .name")).has(names[i])
      expect (doing[i] == "On watch") == is_drawn_watching
      seen.add(why[i])
    }
  }

  expect seen.has("Too hungry to look up") and seen.has("On foot, with no stump near")
  expect seen.has("Won't watch until 84% full") and seen.has("Every other job is covered")
  expect seen.has("A dead scorpion for Pip, who sounds 5 wk")
  expect seen.has("A live scorpion for Bongo, who sounds 9 wk")
}
