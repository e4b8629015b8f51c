// The rules of the game, for the player. Its numbers come from the rules themselves.
import ./rules/danger { spotted_on_foot_percent }
import ./rules/family { first_dry_week }
import ./rules/jobs { hungry_below, well_fed }
import ./rules/kin { most_adults }
import ./rules/meerkats { weeks_in_nursery, weeks_to_grow_up }
import ./rules/records { good_watch_percent }
import ./rules/timeline { overwork_minutes }
import ./words

pub view FieldGuide() {
  <div class="guide">
    <Entry title="Who does what">
      "Each minute, every adult picks one job. Below {hungry_below / 10}% full it digs, come what may. From {well_fed / 10}% the keenest volunteer for a job that nobody is doing, while an idler waits until it's nearly bursting. Helpers don't eat, so every shift comes to an end."
    </Entry>
    <Entry title="The watch">
      "A lookout on foot spots {spotted_on_foot_percent}% of eagles and jackals. One on a stump spots them all, and stays fed for longer. With nobody on watch, the diggers keep looking up and find less. A predator that gets through may hurt an adult or take a pup."
    </Entry>
    <Entry title="The grounds">
      "Digging wears a ground out, while rest and rain bring it back, until the dry weeks begin in week {first_dry_week}. Fresh tracks mean more predators. Jackals favor the riverbed and cobras the grove. Each ground has its own burrow and stumps, which stay where you built them."
    </Entry>
    <Entry title="Work and overwork">
      "You earn work each week, and extra for a watch of {good_watch_percent}% or better. Work that you don't spend is kept. An adult who helps for more than {words.duration(overwork_minutes)} in a day is overworked, and digs slowly the next week unless it sleeps in the best of chambers."
    </Entry>
    <Entry title="Growing up">
      "Infants need a babysitter until they're {weeks_in_nursery} weeks old. Then they beg for lessons, and at {weeks_to_grow_up} weeks they become helpers, who dig as well as they were taught. When there are more than {most_adults} adults, the eldest without pups leave."
    </Entry>
    <Entry title="In the wild">
      "Real meerkats do stand guard when they're well fed, and do bring livelier prey when they hear recordings of older pups. The numbers in this game are made up."
    </Entry>
  </div>
}

view Entry(title: Str, children: view()) {
  <section><h3>{title}</h3><p>children()</p></section>
}
