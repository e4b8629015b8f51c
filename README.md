# Somebody Has to Watch

Bring up a meerkat family in which nobody assigns the jobs. The well-fed volunteer to stand guard,
babysit or bring a pup some prey, and the hungry keep their heads down and dig.

    stet run --watch    # serves the page at http://127.0.0.1:8080
    stet test           # runs the tests
    stet prove          # proves the claims
    stet release        # writes the site to site/dist

It's written in Stet, whose pages are experimental. It has only been tried in Chromium.

## How to play

You watch one day in each week, and a season is twelve weeks.

1. **At dawn,** choose a foraging ground, and spend your work on lookout stumps and on its burrow.
2. **Start the day,** and see who steps up. The panel beside the picture says why each adult is
   doing what it's doing.
3. **Read the timeline.** Red marks the minutes when nobody was on watch, and a red name is an
   overworked adult. Pick a gap, or drag along the timeline, to rewind to that minute.
4. **At dusk,** read the report and go on to the next week. Pups grow into helpers, litters are born,
   and the grounds wear out and recover.

The tabs under the game have the pups' voices, the family's tempers, the season so far and a field
guide. The game is saved in the browser.

## The rules, and how each is checked

**Each adult chooses one job at a time, from its hunger, its temper and what the others are doing.**
An adult has a single `job`, so two at once can't be written. These are proved for every minute's
choices (`jobs.stet`, `crew.stet` and `day.stet`):

- An adult who is under 40% full digs.
- Nobody takes up a helping job at under 60% full. One who has started may carry on below that.
- Nobody joins a watch that somebody else is keeping.
- The watch is left empty only if no free adult is full enough for its own temper. That's 60% for
  the keenest, and never more than 92%.

Which of several open jobs a temper prefers, and that the nursery and each pup get one helper at
most, are only tested.

**Teachers choose prey by the age that a pup sounds.** A teacher is given a pup's call, which holds
neither its true age nor its skill. It's proved that each errand answers one of the calls, with dead
prey for a voice under 6 weeks, live prey from 9 weeks and stingless prey in between (`lessons.stet`
and `crew.stet`). Making the call from the pup's voice, and handing the prey to that pup, are only
tested.

**The timeline marks exactly the minutes when nobody was on watch.** It's proved that each minute
adds just the adults' jobs to the day's log and leaves the past alone, and that a minute is in a gap
if and only if the log has nobody on watch in it (`day.stet` and `timeline.stet`). The drawing is
only tested, by reading its bars back and comparing them with the adults' lanes and the picture.

These are proved too:

- A lookout on a stump always spots an eagle or a jackal, and a babysitter always drives off a cobra
  (`danger.stet`). That the day passes in the right lookout and sitter, and picks a victim only
  after a strike, is only tested.
- Each side of an inherited temper is within a step of one parent's (`temper.stet`). That a litter
  is given its own parents' tempers is only tested.
- In a morning's plan, what's built and the work that's left always add up to the same amount
  (`plan.stet`).

Everything else is only tested, including overwork, growing up, the totals, rewinding and saving.
The tests check that the pups' calls play without an error, but not how they sound.

## Where the brief is silent

- A lookout counts as on watch from the minute that it volunteers, even while the picture shows it
  running to its stump.
- A pup can sound up to two weeks older or younger than it is, and keeps that voice as it grows.
- An adult is overworked after more than five and a half hours of helping in a day.
- A predator can take a pup, but only hurts an adult, so the family never dies out.
- If the game is open in two tabs, each stops and follows whichever saved last.

## The code

- `site/src/rules/` has the simulation, with no vars or views. A morning always leads to the same
  day, so rewinding and loading both just live the day again.
- `site/src/game.stet` has the state, `site/src/scene/` draws the picture, and the other files in
  `site/src/` are the page's panels.

The page uses Stet's look, data table, tabs, dialog, tooltips and icons. It leaves out these parts:

- extra/zoomable, since on a phone the picture pans by itself to follow the family.
- extra/tree_view, since a pup has two parents, which the family's table shows beside its temper.
- widgets/toasts, since the caption over the picture belongs to a minute, and has to rewind with it.
- widgets/shortcuts, since there are only a few commands, and each is a button in the tab order.
