# Somebody Has to Watch

This is a game about bringing up a meerkat family in which nobody assigns the jobs. The well-fed
volunteer to stand guard, babysit or bring a pup some prey, and the hungry keep their heads down and dig.
You can't give orders. You choose where they forage and what gets built, and then try to close the gaps
in the watch without losing a pup. You watch one day in each week, and a season is twelve weeks.

## Running it

The game is a web page written in Stet, whose pages are experimental. It has only been tried in Chromium.

    stet run --watch    # serves the page at http://127.0.0.1:8080
    stet release        # writes the site to site/dist

## Your first week

Each family has its own luck, but these steps go the same way for all of them. If you've played before,
press "Start a new family" at the foot of the page.

1. It's dawn at the Red Dunes, and you have 3 work to spend on lookout stumps, on the burrow or on
   recordings for the pups. On a phone, slide the picture sideways to see the burrow.
2. In the picture, press the second and the fifth + from the left. Those two stumps overlook 11 of the
   day's 12 hours, and leave you 1 work.
3. Find Bongo under "Who gets a recording?" Bongo is 7 weeks old but sounds 9, so teachers bring a live
   scorpion, with 63% fumbles. Press "Add". A 7-week recording will play from 08:00 to 12:00 and fetch a
   stingless one, with 5% fumbles. That was your last piece of work.
4. Press "Start the day", and see who steps up. The roster says why each adult is doing what it's doing.
   Three predators will come. Press "4×" to hurry, or "Skip to dusk".
5. Read the timeline, which has a lane for each adult and for each pup that's out. Red marks the minutes
   when nobody was on watch, and a red name is an overworked adult. Pick a gap, or drag along the
   timeline, to rewind to that minute.
6. The report at dusk says how much of the day was watched, and what Bongo's recording fetched. Press "On
   to week 2". Both stumps are still there, and you have 2 work, or 3 after a good watch.

As the weeks go by, pups grow into helpers, litters are born, and the grounds wear out and recover. The
tabs under the game have the pups' voices, the family's tempers, the season so far and a field guide.

## The rules

**A rule in bold must always hold,** whatever else is changed. An item that ends in *Proved* is proved
for every family and every day. The others are only tested, as "How it's checked" explains.

### Jobs

A *free* adult is one who's digging or sunbathing. The helping jobs are the watch, the nursery and
teaching.

- Each minute, an adult has just one job. If it's under 40% full, it digs. *Proved.*
- Nobody takes up a helping job until it's full enough for its own temper. That's 60% for the keenest,
  and 8 points more for each step less keen, up to 92%. *Proved.*
- A helper stays at work that's still wanted until it's more than 20 points below that level, and no
  longer. *Proved.*
- The watch, the nursery and each pup have one helper at most. The watch is left empty only if no free
  adult is full enough for it, and the same goes for the nursery while it has infants. *Proved.*
- An adult who takes up a job picks the one that it likes best, of those that are open and that it's full
  enough for. In a tie the watch comes first, then the nursery, then teaching. *Proved, if it's told the
  right open jobs.*
- A lookout is on watch from the minute that it volunteers, even while the picture shows it running to
  its stump.

### Lessons

A pup is *out* with the family from 3 to 11 weeks old, and is an infant before that. An *errand* is a
teacher's trip to fetch prey for a pup.

- A pup's own voice is up to two weeks older or younger than it is. *Proved.*
- A pup that's out calls when it's under half full, and however full it is while its recording plays. An
  errand is begun only for a pup that's calling, and the prey goes to that pup. *Proved.*
- A call goes unanswered only if no free adult is full enough to teach. *Proved, if the adults are told
  the right calls.*
- The hungriest pup is answered first, going by its real belly.
- **No errand is begun by an adult who isn't full enough to volunteer to teach,** even straight after a
  lesson. *Proved.*
- After a lesson, a teacher who's full enough goes on to the next pup. Otherwise it leaves off, and may
  take any other open job that it's full enough for.
- **Prey always suits the age that the pup sounded when the errand began: its recording's if that was
  playing, and otherwise its own voice's.** It's dead for under 6 weeks, stingless for 6 to 8, and live
  from 9. An errand keeps its pup and its prey for as long as it lasts. *Proved.*
- An errand ends in a lesson after 24 minutes outside scares, unless its teacher gets too hungry, its pup
  is taken or the day ends.
- Fumbles, learning and meals go by the real pup, however old it sounded.

### Predators and scares

A *scare* is the minute that any predator comes and the next 13, whatever its ending.

- A lookout is on a stump exactly when there's one on the family's patch or on either side of it. From a
  stump it always spots an eagle or a jackal, and a babysitter always drives off a cobra. An empty post
  foils nothing. *Proved.*
- A predator that's foiled catches nobody. A cobra takes only infants, and an eagle or a jackal never
  gets an infant or the babysitter. A pup that's caught is lost, an adult that's caught only limps, and
  nobody else is harmed. *Proved.*
- No adult's belly fills for 14 minutes after a predator comes. *Proved.*
- **No lesson is given during a scare.** An errand stands still in one, and otherwise gets a minute
  nearer its lesson each minute. *Proved.*
- In a scare, pups still call, and adults still take up and leave jobs. A teacher's wait counts as
  teaching, for its belly, the timeline and overwork.

### Work and building

A *plan* is one ground's building and recordings for the morning.

- A stump or a level of the burrow costs 1 work. Building changes just the piece that was chosen,
  whenever there's work and room for it, and what's built stays for the next week. *Proved.*
- Taking a stump away gives 1 work back, however old it is, and that can be spent on anything. *Proved.*
- Each ground remembers this morning's plan, and is planned from the whole of the morning's work. Only
  the chosen ground's plan shows on its card, and is undone by "Undo this morning's building".
- The other grounds' plans are forgotten when the day starts, on a reload, on starting a new family and
  on following another tab.
- **Nothing is built or paid for on a ground where the family didn't spend the day.** *Proved.*
- Next week's work is what the day's plan left over, plus 2 or 3. *Proved.*
- A good watch, of at least 90% of the day, earns the 3, whatever was built or played.

### Recordings

A recorded call, played beside a pup, fools the teachers about its age.

- At dawn, any pup that's out can be given one recording, if there's work for it, and no other meerkat
  can. It has an age from 1 to 13 weeks, and starts on the hour from 06:00 to 14:00. *Proved.*
- A new recording begins as the pup's true age, from 08:00.
- **A recording is paid for exactly once.** It costs 1 work, and never counts as built. Until the day
  starts, changing it is free and removing it gives the work back. None of this touches what's built or
  another pup's recording. *Proved.*
- **A recording is heard only for its own pup, in its own four hours,** which run on through scares. If
  the pup is taken it stops, and no work comes back. *Proved.*
- Each dawn begins with no recordings, and a day has just those of its plan. *Proved.*
- None is heard before the day starts or once the family is asleep, even one from 06:00 or 14:00.
- At dusk, a lesson counts for a recording exactly if its errand began while that played. *Proved.*

### "Same as last week"

This button gives the pups last week's recordings again, in the chosen ground's plan. Afterward they're
ordinary recordings, to change, remove or undo.

- Last week's recordings are those that the family's latest day started with, on whichever ground, even
  if a new season has begun. A new family has none. *Proved.*
- **A recording that it sets has just the age and the hours that the same pup's had last week.** A pup
  that has grown up or been taken gets none, and no work is spent on it. *Proved.*
- Every other pup that had one gets it again, for free if it replaces one from this morning, and otherwise
  for 1 work, if any is left. A pup that had none last week keeps this morning's. *Proved.*
- **It never changes the chosen ground or anything that's built.** *Proved.*
- When work is short, it gives as many as the work pays for, in the order that the pups are listed, and a
  line under the button names those left out. Their recordings are forgotten once that day is spent.
- It's disabled when it has nothing to give: if last week had no recordings, if none of those pups is
  still out, or if there's no work for any of them.

### From week to week

- Everyone keeps the voice and the temper that it was born with, and no two share an id. Each side of a
  newborn's temper is within a step of one parent's. *Proved.*
- A new litter's mother is one of the family's grown females. *Proved.*
- That can be any of them, even on the morning that she turns 12 weeks. The first pups are Marula's and
  Boru's.
- No pup goes missing between days while it's still a pup. An adult always remains, so the family never
  dies out, and a crowded family never sends off its last grown female. *Proved.*
- A pup stays on as it grows up, and adults leave only a family that has more than nine of them.
- The day's record names as overworked just those who helped for more than five and a half hours, and as
  lost just the pups that were taken. *Proved.*
- After a day, an adult is limping if it was caught. Otherwise it's worn out if it was overworked and the
  sleeping chamber isn't the best. *Proved.*
- Such an adult is still so the next morning, and digs more slowly.

### The timeline and the roster

The timeline is drawn from the *log*, which is the day's minute-by-minute account.

- Each minute is logged with the jobs that the adults really had, and is never changed afterward.
  *Proved.*
- A minute is in a gap exactly when the log has nobody on watch, both during the day and in its record at
  dusk. A day's gaps add up to the number of those minutes. *Proved.*
- The log has a pup's recording for exactly the minutes that it played. It has the pup as unanswered
  exactly when it called and no adult had an errand for it, even in a scare. *Proved, but for a call in
  the minute that its pup is taken.*
- A pup's lane shows those two things and its lessons. A predator comes after a minute's calls, so the
  minute in which a pup is taken is the last in its lane.
- In a scare, the roster calls a teacher with an errand "Waiting", and anyone else who isn't at a post
  "Cowering". The timeline shows the jobs that they've chosen.
- The roster says that a teacher is answering a recording for the whole of an errand that began in one.

### The keyboard, sight and sound

- **A day starts only when the player has gone to "Start the day" and pressed it.** One press is enough,
  with no question asked, even with nothing planned.
- Going on to a new week or season puts the keyboard on the week's number, where Enter and Space change
  nothing. From there Tab goes through the morning's choices and the stumps, and then to "Start the day".
- **Whatever a mark, a bar or a color tells the player can still be read in a high-contrast theme, light
  or dark. Each entry in a key looks like what it stands for, and unlike the others.**
- **"Listen" plays the age that's shown beside it.**

### Saving

- The game is saved in the browser, with last week's recordings, and the foot of the page says so if it
  isn't. If it's open in two tabs, each stops and follows whichever saved last.
- An old save still opens, with any recordings that it had. In one from before "Same as last week", that
  button is disabled until the next week begins.
- A saved day is lived again by today's rules, even one that had reached dusk. So after a change in the
  rules it can open with a different ending, and even with a pup lost. Earlier weeks never change.
- Each save is checked as it's read. It's refused, and a new family begins, if its ids clash, its plan's
  work doesn't add up, a patch has two stumps, a pup has two recordings in one week, or a week, gap, age,
  start, temper, skill or level is out of its range.
- Each time a week is passed, the page checks that the day's meerkats have ids that this family gave out,
  and that the plan is the one that the day was spent on.
- A save that was edited by hand gets no more defense than that. Its plan isn't checked against its
  family, so it can give itself more work, or pay for a recording that no pup is out to play beside.

## How it's checked

    stet prove           # proves the claims
    stet test            # runs the tests, of which those that need layout use Chromium
    stet test --scripts  # runs the scripts in test/ too

The proofs are about the simulation in `site/src/rules/`, and say nothing of a call that panics.

The page itself is only tested, even where it shows a proved rule. That covers running the right day
with the chosen ground's plan, saving, rewinding, and all that's drawn or written, such as the timeline's
bars, the chance of a fumble and the skill in the report. Foraging, the weather, growing up, the
percentages, the predators' odds and numbers, and keeping each day's record for the season are only
tested too.

Each minute's choices are compared with a plain model in `rules/plain_choices.tests`. That tests what the
adults are told, who gets to a job first and when an adult sunbathes. Another test compares 240 days with
an earlier release's.

The scripts in `test/` drive the built page in Chromium, since a page test can't force colors or
hear. They need Python 3.10 or later, with no packages, and a recent Chromium, which is `chromium` on the
PATH or is named by `CHROME_PATH`. They take about a minute.

- `high_contrast.py` reads the pips, bars, bands and keys back from the page's pixels, in Chromium's
  emulated light and dark themes. No real system's theme has been tried.
- `high_contrast_sweep.py` finds each kind of word, mark and colored state on every panel and tab, at two
  widths, and checks that it shows. It leaves out disabled controls, the drawings in the picture, and
  colors that only stress what their words say, such as the red of "Pip was lost".
- `listen.py` records the calls, checks that each week is deeper and slower than the one before, and
  tells a pup's age from its pitch.

## Finding your way in the code

- `site/src/rules/` has the simulation, with no vars or views. Start at `Day.advance` in `day.stet`, which
  lives one minute. A morning always leads to the same day, so rewinding and loading both just live the
  day again.
- `site/src/game.stet` has the state, `site/src/scene/` draws the picture, and most other files in
  `site/src/` are the page's panels. A panel's high-contrast styles are at the end of its sheet.
- A test that needs a certain kind of day searches for it, with `rules/families.tests` or
  `mornings.tests`, so don't rely on what a fixed seed happens to give. `playing.tests` has the steps that
  the page tests share.
- `day_terms.stet`, `minute_terms.stet`, the numbers in claims and the plain model repeat the rules on
  purpose, so keep them apart from the code that they check. Never write the saves in `site/src/samples/`
  or the days' fingerprints again.

The page uses Stet's look, data table, tabs, dialog, tooltips and icons. It leaves out these parts:

- extra/zoomable, since on a phone the picture pans by itself to follow the family.
- extra/tree_view, since a pup has two parents, which the family's table shows beside its temper.
- widgets/toasts, since the caption over the picture belongs to a minute, and has to rewind with it.
- widgets/combobox, since a recording has 13 ages and 9 starts, which plain selects give with no typing.
- widgets/shortcuts, since there are only a few commands, and each is a button in the tab order.
