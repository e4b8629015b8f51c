# Somebody Has to Watch

Bring up a meerkat family in which nobody assigns the jobs. The well-fed volunteer to stand guard,
babysit or bring a pup some prey, and the hungry keep their heads down and dig.

    stet run --watch    # serves the page at http://127.0.0.1:8080
    stet test           # runs the tests
    stet test --scripts # runs those in test/ too, which need Python 3 and Chromium
    stet prove          # proves the claims
    stet release        # writes the site to site/dist

It's written in Stet, whose pages are experimental. It has only been tried in Chromium.

## How to play

You watch one day in each week, and a season is twelve weeks.

1. **At dawn,** choose a foraging ground, and spend your work on lookout stumps, on its burrow and on
   recordings for the pups. On a phone, slide the picture sideways to see the burrow.
2. **Start the day,** and see who steps up. The panel beside the picture says why each adult is
   doing what it's doing.
3. **Read the timeline.** Red marks the minutes when nobody was on watch, and a red name is an
   overworked adult. Each pup that's out has a lane too, with its recording, its unanswered calls
   and its lessons. Pick a gap, or drag along the timeline, to rewind to that minute.
4. **At dusk,** read the report and go on to the next week. Pups grow into helpers, litters are born,
   and the grounds wear out and recover.

Going on to a new week or season puts the keyboard on the week's number, above the picture, where Enter
and Space change nothing. From there Tab goes through the morning's choices and the stumps, and then to
"Start the day". One press of that starts the day, with no question asked, even with nothing planned.

The tabs under the game have the pups' voices, the family's tempers, the season so far and a field
guide. The game is saved in the browser, and the foot of the page says so if it isn't.

## Recordings

A recorded call, played beside a pup, fools the teachers about its age.

- **At dawn,** each pup of 3 to 11 weeks can be given one recording, with an age from 1 to 13 weeks and
  a start on the hour from 06:00 to 14:00. It plays for four hours, on that day alone.
- **It costs 1 work,** which is used up and never counts as "built". Until the day starts, changing it
  is free and removing it gives the work back. It belongs to the chosen ground's plan, and is
  remembered, undone, paid for and forgotten with that ground's building.
- **While it plays,** the pup calls however full it is, and sounds the recording's age. Calls are still
  answered hungriest first, by the pup's real belly, and adults volunteer as they always do.
- **The prey is settled in the minute that an errand begins,** even if the recording starts or stops
  before the lesson. A lesson counts for a recording at dusk if its errand began while that played.
- **Fumbles, learning and meals go by the real pup,** whose own voice never changes.
- **The four hours run on through scares.** If the pup is taken, its recording stops, and no work comes
  back.

Each dawn begins with no recordings. **"Same as last week"** gives each pup the one that it had last
week, with the same age and the same hours.

- **Last week's recordings** are those that the family's latest day started with, on whichever ground.
  Neither a new season nor a reload forgets them.
- **It fills in the chosen ground's plan.** Last week's recording takes the place of one that the pup
  already has, for free, and any other costs the usual 1 work. Other pups' recordings and the building
  stay as they are. Afterward they're ordinary recordings, to change, remove or undo.
- **When work is short,** it gives as many recordings as the work pays for, in the order that the pups
  are listed, and a line under the button names those left out. A recording that was left out isn't
  remembered once that day is spent.
- **A pup that has grown up or been taken gets none,** and no work is spent on it.
- **It's disabled when it has nothing to give:** for a new family, after a week with no recordings, if
  none of those pups is still out, or if there's no work for any of them. In a save from before the
  button, it's disabled until the next week begins.

## What the owner has decided

The brief settles none of these, so they were put to its owner.

- **A teacher has to be well fed for each new lesson.** It answers another call only if it's at or
  above the level at which its temper volunteers to teach. Otherwise it leaves off, and may take any
  other open job that it's full enough for. During an errand it carries on until it's more than 20
  points below that level.
- **A scare holds up lessons.** A scare is the minute that any predator comes and the next 13, whatever
  its ending. An errand needs 24 minutes outside scares, and keeps its pup and its prey while it waits.
  The wait counts as teaching, for the belly, the timeline and overwork. Adults still take up and leave
  jobs during a scare.
- **Looking at another ground loses nothing.** Each ground remembers this morning's building, and is
  planned from the whole of the morning's work. Only the chosen ground's building shows on its card,
  is undone by "Undo this morning's building", and is built and paid for. The other grounds' plans are
  forgotten when the day starts, on a reload, on starting a new family and on following another tab.
- **Any grown female can be a mother,** even on the morning that she turns 12 weeks.
- **An old stump gives its work back,** and that work can be spent on anything.
- **A lookout is on watch from the minute that it volunteers,** even while the picture shows it running
  to its stump.
- **A saved day is lived again by today's rules,** even one that had reached dusk. So a save from before
  a change in the rules can open with a different ending, and even with a pup lost. Earlier weeks never
  change.

These must always hold:

- No errand is begun by an adult who isn't full enough to volunteer to teach.
- No lesson is given during a scare.
- Nothing is built or paid for on a ground where the family didn't spend the day.
- Prey always suits the age that the pup sounded when the errand began: its recording's if that was
  playing, and otherwise its own voice's.
- A recording is paid for exactly once, and is heard only for its own pup, in its own four hours.
- A day with no recordings goes exactly as it did before there were any.
- A recording that "Same as last week" sets has just the age and the hours that the same pup's had last
  week.
- "Same as last week" never changes the chosen ground or anything that's built.
- A day starts only when the player has gone to "Start the day" and pressed it.
- Whatever a mark, a bar or a color tells the player can still be read in a high-contrast theme, light
  or dark. Each entry in a key looks like what it stands for, and unlike the others.
- "Listen" plays the age that's shown beside it.

An old save still opens, with any recordings that it had. A save that was edited by hand gets no more
defense than is listed below.

## The rules, and how each is checked

The proofs are about the simulation in `site/src/rules/`, and say nothing of a call that panics. **The
page itself is only tested:** running the right day with the chosen ground's plan, saving it, and all
that's drawn or written about it. So is keeping each day's record for the rest of the season, which the
Season tab, "Watch kept" and the season's verdict rely on.

Below, a *plan* is one ground's building and recordings for the morning. An *errand* is a teacher's trip
to fetch prey, which ends in a lesson. A *free* adult is one who's digging or sunbathing. The *log* is
the day's minute-by-minute account, from which the timeline is drawn.

**Each adult chooses one job at a time, from its hunger, its temper and what the others are doing.**
An adult has a single `job`, so two at once can't be written. These are proved of every minute
(`day.stet`):

- An adult who is under 40% full digs.
- Nobody takes up a helping job until it's full enough for its own temper. That's 60% for the
  keenest, and 8 points more for each step less keen, up to 92%.
- A helper stays at work that's still wanted until it's more than 20 points below that, and no longer.
- No errand is begun by an adult who isn't full enough to volunteer to teach, even straight after a
  lesson.
- The watch, the nursery and each pup have one helper at most.
- The watch is left empty only if no free adult is full enough for it. The same goes for the nursery,
  while it has infants.

Two more are proved only if the adults are told the right open jobs and calls (`jobs.stet` and
`crew.stet`):

- An adult who takes up a new job picks the one that it likes best, of those that are open and that
  it's full enough for. In a tie the watch comes first, then the nursery, then teaching.
- A call goes unanswered only if no free adult is full enough to teach.

These are only tested, by comparing each minute with a plain model (`plain_choices.tests`): what the
adults are told, who gets to a job first, that the hungriest pup is answered first, that a teacher who's
full enough goes on to the next pup, and when an adult sunbathes.

**Teachers choose prey by the age that a pup sounds.** These are proved (`day.stet`):

- The prey suits the age that its pup sounded when the errand began: its recording's if that was
  playing, and otherwise its own voice's. It's dead for under 6 weeks, stingless for 6 to 8, and live
  from 9.
- The prey goes to the pup that called, and never to an infant.

**A recording is paid for once, and heard only for its own pup, in its own four hours.** These are
proved (`plan.stet`, `family.stet`, `day.stet`, `timeline.stet` and `records.stet`):

- Any pup of 3 to 11 weeks can be given a recording, if there's work for it. No other meerkat can, and
  no pup has two.
- A new recording costs 1 work, a change is free, and removing it gives the work back. None of these
  touches what's built, or another pup's recording.
- A new plan has no recordings, and a day has just those of its plan.
- An errand is begun only for a pup that's out and calling, because it's under half full or its own
  recording is playing.
- The log shows a recording for exactly its own four hours, scares included, unless its pup is taken
  first.
- The log shows a pup as unanswered exactly when it called and no adult had an errand for it. The
  minute in which a pup is taken is only tested.
- The lessons that count for a recording are exactly those whose errands began while it played.

These are only tested: the skill in the dusk report, that the chance of a fumble that's shown is the
real one, and that a day with no recordings goes as it did before there were any. That last test
compares 240 days and a save with an earlier release's.

**"Same as last week" repeats each pup's own recording, and builds nothing.** These are proved
(`family.stet`):

- A new family has no recordings to repeat. After each week it has just those of that week's day.
- Any recording that's set has the age and the hours that the same pup's had last week, and that pup is
  still in the family and 3 to 11 weeks old.
- Each such pup gets its recording, unless it had none to replace and no work is left. A pup that had
  none last week keeps this morning's as it is.
- Each new recording costs 1 work, and a replacement is free. The ground and what's built never change.

Who goes without when work is short, and when the button is disabled, are only tested.

**A scare holds up lessons.** These are proved (`day.stet`):

- No lesson is given in the minute that a predator comes, or in the next 13.
- For as long as an errand lasts, it keeps its pup and its prey. It stands still in a scare, and
  otherwise gets a minute nearer its lesson each minute.

Two things are only tested. One is that an errand ends in a lesson after 24 minutes outside scares,
unless its teacher gets too hungry, its pup is taken or the day ends. The other is what the pup gains.

**The timeline marks exactly the minutes when nobody was on watch.** These are proved (`day.stet`,
`timeline.stet` and `records.stet`):

- Each minute is logged with the jobs that the adults really had, and is never changed afterward.
- A minute is in a gap exactly when the log has nobody on watch, both during the day and in its record
  at dusk.
- A day's gaps add up to the number of those minutes.

The tests read the timeline's bars back, and compare them with the log.

**Predators.** These are proved of each one that comes (`day.stet`):

- A lookout is on a stump exactly when there's one on the family's patch or on either side of it. From
  a stump it always spots an eagle or a jackal.
- A babysitter always drives off a cobra. An empty post foils nothing.
- A predator that's foiled catches nobody. A cobra takes only infants, and an eagle or a jackal never
  gets an infant or the babysitter.
- A pup that's caught is lost, and an adult that's caught only limps. Nobody else is harmed.
- No adult's belly fills for 14 minutes afterward.

The odds, and that the promised number of predators come, are only tested.

**From week to week,** these are proved (`family.stet`, `kin.stet`, `records.stet` and `plan.stet`):

- Everyone keeps the voice and the temper that it was born with, and no two share an id.
- Each side of a newborn's temper is within a step of one parent's. A new litter's mother is one of
  the family's grown females.
- No pup goes missing between days while it's still a pup, and an adult always remains. A crowded
  family never sends off its last grown female.
- The day's record names as overworked just those who helped for more than five and a half hours, and
  as lost just the pups that were taken.
- After a day, an adult is limping if it was caught. Otherwise it's worn out if it was overworked and
  the sleeping chamber isn't the best.
- Building changes just the stump or the part of the burrow that was chosen, whenever there's work
  and room for it. Each piece costs 1 work, and taking a stump away gives 1 back.
- What's built stays for the next week. Nothing is built or paid for on a ground where the family
  didn't spend the day.
- Next week's work is what the day's building and recordings left over, plus 2 or 3.

These are only tested:

- A good watch always earns 3 work, and any other earns 2, whatever was built or played.
- The first pups are Marula's and Boru's.
- A pup stays on as it grows up, and adults leave only a family of more than nine.
- An adult who's limping or worn out is still so the next morning, and digs more slowly.

**Checked as the page runs.** A save is refused, and a new family begins, if its ids clash, its
plan's work doesn't add up, a patch has two stumps, a pup has two recordings in one week, or a week,
gap, age, start, temper, skill or level is out of its range. Its plan isn't checked against its family,
so an edited save can give itself more work, or pay for a recording that no pup is out to play beside.
A week is passed only with a day whose meerkats have ids that this family has given out, and with the
plan that the day was spent on.

**A day starts only by a press of "Start the day".** This is only tested (`moving_on.tests`), with a dawn
that comes by mouse, finger or key, by starting over and from another tab.

**The page can be read in a high-contrast theme.** This is only tested, from the built page's pixels,
with Chromium emulating a light and a dark theme. `test/high_contrast.py` reads back the pips, bars,
bands and keys. `test/high_contrast_sweep.py` finds each kind of word, mark and colored state on every
panel and tab, at two widths, and checks that it shows. It leaves out disabled controls, the drawings in
the picture, which keep their own colors, and colors that only stress what their words say, such as the
red of "Pip was lost". No real system's theme has been tried.

**"Listen" plays the age that's shown beside it.** This is only tested. `voices.tests` checks the age that
each button's sound is made from. `test/listen.py` records the sound itself, checks that each week is
deeper and slower than the one before, and tells a pup's age from its pitch.

Everything else is only tested, including foraging, the weather, growing up, the percentages,
rewinding, saving and two tabs at once.

A test that needs a certain kind of day, such as one with an overworked adult, searches for it with
`morning_where` in `playing.tests`. Don't rely on what the test browser's fixed seed happens to give.

## Where the brief is silent

The owner has seen the choices here that are about recordings, and they all stand.

- A pup can sound up to two weeks older or younger than it is, and keeps that voice as it grows.
- An adult is overworked after more than five and a half hours of helping in a day.
- A predator can take a pup, but only hurts an adult, so the family never dies out.
- In a scare the roster calls a teacher with an errand "Waiting", and anyone else who isn't at a post
  "Cowering". The timeline shows the jobs that they've chosen.
- A new recording begins as the pup's true age, from 08:00.
- A pup's calls go on through a scare, so its lane can show them as unanswered while it cowers.
- A predator comes after a minute's calls, so the minute in which a pup is taken is the last in its lane.
- No recording plays before the day starts or once the family is asleep, even one from 06:00 or 14:00.
- The roster says that a teacher is answering a recording for the whole of an errand that began in one.
- If the game is open in two tabs, each stops and follows whichever saved last.

## The code

- `site/src/rules/` has the simulation, with no vars or views. A morning always leads to the same
  day, so rewinding and loading both just live the day again.
- `site/src/game.stet` has the state, `site/src/scene/` draws the picture, and the other files in
  `site/src/` are the page's panels. A panel's high-contrast styles are at the end of its sheet.
- `test/` has scripts that drive the built page in Chromium, for what a page test has no steps for.

The page uses Stet's look, data table, tabs, dialog, tooltips and icons. It leaves out these parts:

- extra/zoomable, since on a phone the picture pans by itself to follow the family.
- extra/tree_view, since a pup has two parents, which the family's table shows beside its temper.
- widgets/toasts, since the caption over the picture belongs to a minute, and has to rewind with it.
- widgets/combobox, since a recording has 13 ages and 9 starts, which plain selects give with no typing.
- widgets/shortcuts, since there are only a few commands, and each is a button in the tab order.
