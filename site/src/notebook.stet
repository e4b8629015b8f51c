// The tabs under the game, which go into more detail.
import widgets/tabs
import ./family_table { FamilyTable }
import ./field_guide { FieldGuide }
import ./school { School }
import ./season_chart { SeasonChart }

table Topic | label: Str {
  lessons   | "Lessons"
  family    | "Family"
  season    | "Season"
  guide     | "Field guide"
}

pub view Notebook() {
  var topic = Topic.lessons

  <section class="sheet notebook" aria-label="Notebook">
    <tabs.Tabs
      id="notebook"
      aria-label="Topics"
      items={Topic.all}
      selected={@topic}
      on.select={@topic = value}
    >
      view label(tab) { {tab.label} }
    </tabs.Tabs>
    <tabs.Panel id="notebook">
      match @topic {
        :lessons => <School/>
        :family => <FamilyTable/>
        :season => <SeasonChart/>
        :guide => <FieldGuide/>
      }
    </tabs.Panel>
  </section>
}
