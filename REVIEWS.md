# Reviews

## 2027-01-09, of 009a0d2

**No bug was found.**

### For the owner to decide

1. **Pressing Enter twice on "On to week 2" spends the whole morning.** The first press moves the focus
   to "Start the day", and the second starts it with nothing planned. Neither a reload nor a rewind
   brings the dawn back. That week has no recordings, so "Same as last week" is disabled at the next
   dawn, and they have to be entered again. A double click and a held Enter were both harmless.
2. **"Same as last week" can give only some of the recordings,** which is the question at the top of
   README.md. Three recordings and an 87% watch in week 1 left 2 work, and the page said that there
   wasn't enough to include Bongo. The ticket says "every pup". Starting the day as it stands forgets
   the left-out pup's age and hours, so the button can't give them in a later week.

### What was tried

- **The simulation,** for 30 families of 60 weeks each, with random grounds, building, recordings and
  repeats. Checks written apart from the code agreed with it on each lesson's prey and its 24 calm
  minutes, the number of predators, who is left out of a repeat, who leaves the family, the season's
  gaps and a day lived again from its save.
- **The built page in Chromium,** for 38 weeks by touch at 390 pixels, with a reload at every dusk. The
  red gaps matched the adults' lanes, the dusk percentage and the Season tab, and "Same as last week"
  gave what it should. With 14 meerkats, the page didn't scroll sideways at six widths from 320 to 1280.
- **Doing it twice, and changing one's mind:** double clicks, pressing "Same as last week" twice or over
  a recording, switching grounds, dragging off the end of the timeline, and rewinding by keyboard.
- **Saved work:** going Back to a cached page after three more weeks, a frozen tab while another played
  on, a save cut short, and storage cleared by another tab. No stale tab overwrote a newer game.
- **"Listen",** which no test checks, played the right age for a recording, and for its pup before,
  during and after it.

No other browser, real phone or screen reader was tried.
