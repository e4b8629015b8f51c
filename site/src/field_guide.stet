// The rules of the game, for the player. Its numbers come from the rules themselves.
import ./rules/danger { spotted_on_foot_percent }
import ./rules/events { scare_minutes }
import ./rules/family { first_dry_week }
import ./rules/jobs { hungry_below, staying_power, well_fed }
import ./rules/kin { most_adults }
import ./rules/lessons { errand_minutes, oldest_voice }
import ./rules/meerkats { weeks_in_nursery, weeks_to_grow_up }
import ./rules/recordings { hours_played, latest_start }
import ./rules/records { good_watch_percent }
import ./rules/timeline { overwork_minutes }
import ./words

pub view FieldGuide() {
  <div class="guide">
    <Entry title="Who does what">
      "Each minute, every adult picks one job. Below {hungry_below / 10}% full it digs, come what may. From {well_fed / 10}% the keenest volunteer for a job that nobody is doing, while an idler waits until it's nearly bursting. Helpers don't eat, so every shift comes to an end."
    </Entry>
    <Entry title="The watch">
      "A lookout is on watch from the minute that it volunteers. On foot it spots {spotted_on_foot_percent}% of eagles and jackals. One on a stump spots them all, and stays fed for longer. With nobody on watch, the diggers keep looking up and find less. A predator that gets through may hurt an adult or take a pup."
    </Entry>
    <Entry title="Lessons">
      "Each lesson takes an errand of {errand_minutes} minutes. A teacher has to be full enough to volunteer for each new one, or it leaves off. Once it has set out, it carries on until it's more than {staying_power / 10} points below that."
    </Entry>
    <Entry title="Recordings">
      "At dawn, each pup of {weeks_in_nursery} to {weeks_to_grow_up - 1} weeks can be given a recorded call of 1 to {oldest_voice} weeks, starting on the hour from {words.clock(0)} to {words.clock(60 * latest_start)}. It plays for {hours_played} hours, on that day alone, and uses up 1 work. It runs on through scares. If the pup is taken it stops, and no work comes back."
    </Entry>
    <Entry title="Same as last week">
      "Each dawn begins with no recordings. This button gives each pup the one that it had last week, with the same age and hours, in place of any that it has now. A new one still costs 1 work, and if that runs short, the pups listed first get theirs. A pup that has grown up or been taken gets none."
    </Entry>
    <Entry title="Fooling a teacher">
      "While its recording plays, a pup calls however full it is, and sounds the recording's age. That draws adults from digging and the watch, though the hungriest pup is still answered first. The prey is settled when an errand begins. Fumbles, learning and meals go by the real pup."
    </Entry>
    <Entry title="Scares">
      "Any predator brings a scare of {scare_minutes} minutes, even if it's foiled. Diggers cower, errands stand still and no lesson is given. A waiting teacher keeps its pup and its prey, and the wait counts as teaching. Adults still take up and leave jobs."
    </Entry>
    <Entry title="The grounds">
      "Digging wears a ground out, while rest and rain bring it back, until the dry weeks begin in week {first_dry_week}. Fresh tracks mean more predators. Jackals favor the riverbed and cobras the grove. Each ground has its own burrow and stumps, which stay where you built them."
    </Entry>
    <Entry title="Building">
      "At dawn you can plan each ground with all of your work, and look at another without losing anything. Only the ground where the family spends the day is built on and paid for. Taking a stump away gives its work back, however old it is. Recordings are planned, undone and paid for along with the building."
    </Entry>
    <Entry title="Work and overwork">
      "You earn work each week, and extra for a watch of {good_watch_percent}% or better. Work that you don't spend is kept. An adult who helps for more than {words.duration(overwork_minutes)} in a day is overworked, and digs slowly the next week unless it sleeps in the best of chambers."
    </Entry>
    <Entry title="Growing up">
      "Infants need a babysitter until they're {weeks_in_nursery} weeks old. Then they beg for lessons, and at {weeks_to_grow_up} weeks they become helpers, who dig as well as they were taught. Any grown female can be a mother. When there are more than {most_adults} adults, the eldest without pups leave."
    </Entry>
    <Entry title="In the wild">
      "Real meerkats do stand guard when they're well fed, and do bring livelier prey when they hear recordings of older pups. The numbers in this game are made up."
    </Entry>
  </div>
}

view Entry(title: Str, children: view()) {
  <section><h3>{title}</h3><p>children()</p></section>
}
