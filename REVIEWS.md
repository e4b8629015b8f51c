# Reviews

## 2027-01-09, of 009a0d2

**No bug was found.**

### For the owner to decide

1. **Pressing Enter twice on "On to week 2" spends the whole morning.** The first press moves the focus
   to "Start the day", and the second starts it with nothing planned. Neither a reload nor a rewind
   brings the dawn back. That week has no recordings, so "Same as last week" is disabled at the next
   dawn, and they have to be entered again. A double click and a held Enter were both harmless.
2. **"Same as last week" can give only some of the recordings,** which is the question at the top of
   README.md. Three recordings and an 87% watch in week 1 left 2 work, and the page said that there
   wasn't enough to include Bongo. The ticket says "every pup". Starting the day as it stands forgets
   the left-out pup's age and hours, so the button can't give them in a later week.

### What was tried

- **The simulation,** for 30 families of 60 weeks each, with random grounds, building, recordings and
  repeats. Checks written apart from the code agreed with it on each lesson's prey and its 24 calm
  minutes, the number of predators, who is left out of a repeat, who leaves the family, the season's
  gaps and a day lived again from its save.
- **The built page in Chromium,** for 38 weeks by touch at 390 pixels, with a reload at every dusk. The
  red gaps matched the adults' lanes, the dusk percentage and the Season tab, and "Same as last week"
  gave what it should. With 14 meerkats, the page didn't scroll sideways at six widths from 320 to 1280.
- **Doing it twice, and changing one's mind:** double clicks, pressing "Same as last week" twice or over
  a recording, switching grounds, dragging off the end of the timeline, and rewinding by keyboard.
- **Saved work:** going Back to a cached page after three more weeks, a frozen tab while another played
  on, a save cut short, and storage cleared by another tab. No stale tab overwrote a newer game.
- **"Listen",** which no test checks, played the right age for a recording, and for its pup before,
  during and after it.

No other browser, real phone or screen reader was tried.

## 2027-01-09, of a6c16b2

**No bug was found.** This review looked where the one above didn't, whose two questions are still open.

### For the owner to decide

1. **In a high-contrast theme, much of the page can't be read.** With Chromium emulating forced colors,
   the Family tab shows no pips, so a meerkat's own keenness is missing and only its parents' numbers
   are left. The timeline's key loses its colors and three of its four lesson marks, "Foiled" looks like
   "Got through", and a built level looks unbuilt. The chosen ground's name is white on pale pink. The
   red gaps still show. Neither SPEC.md nor README.md promises such a theme.
2. **An old save can lose a pup on a day that was already over.** README.md says that a day that was
   begun is lived again by today's rules, and that includes one whose dusk report the player has read.
   Of 50 first days saved at dusk by 05d057f, 6 that had lost nobody opened with a pup lost, and with no
   word of why. Seed 82797576, with nothing planned, lost both Fig and Bongo. Only saves from before
   scares held up lessons changed, but a later change to a day's rules could do the same.

### What was tried

All of it was on the built page, in Chromium.

- **Real old saves.** Five earlier versions were built and played for 26 weeks each. All 390 of their
  saves, from dawn, from a paused day and from dusk, opened with their family, plan and earlier records
  intact, and went on to the next week with the right recordings to repeat.
- **Every minute of 16 days,** by rewinding, with 23 recordings and 9 pups taken. The roster's jobs and
  reasons, the caption, the picture's jobs and loudspeakers, and the Lessons tab agreed with the timeline
  and the save. So did the dusk report's lessons and skill for each recording.
- **One family for 400 weeks.** The Family tab matched the save, the news told of each birth, leaver and
  ailing adult, and nobody vanished. Memory stayed under 7 MB. Each column of the table sorts both ways.
- **3,000 random presses,** with a reload after every 20, which never changed the panels or the timeline.
  A day played through at 4× read the same as one skipped to dusk.
- **Storage that's blocked, or full and then freed.** The game played on, said that it wasn't saved, and
  caught up at the next move once there was room. A tab of the previous version, left open, didn't
  overwrite the newer save. Canceling "Start a new family" kept the save, even an unreadable one.
- **Seven windows from 320 to 2560 pixels wide,** short and sideways ones included, with 15 meerkats. No
  button was covered, and a press on the middle of the timeline went to 12:00.

No other browser, real phone or screen reader was tried.
