// The tabs under the game, which go into more detail.
import widgets/tabs
import ./family_table { FamilyTable }
import ./school { School }

table Topic | label: Str {
  lessons   | "Lessons"
  family | "Family"
}

pub view Notebook() {
  var topic = Topic.lessons

  <section class="sheet notebook" aria-label="Notebook">
    <tabs.Tabs
      id="notebook"
      aria-label="Topics"
      items={Topic.all}
      selected={@topic}
      on.select={@topic = value}
    >
      view label(tab) { {tab.label} }
    </tabs.Tabs>
    <tabs.Panel id="notebook">
      match @topic {
        :lessons => <School/>
        :family => <FamilyTable/>
      }
    </tabs.Panel>
  </section>
}
