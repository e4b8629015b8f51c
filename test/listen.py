#!/usr/bin/env python3
"""Records what each kind of "Listen" button plays, and tells the age from the sound itself."""
from support.chromium import open_tab

# The page plays into a recorder in place of the loudspeaker. A recorder can be played back only once,
# so the page is opened afresh for each call.
RECORDER = """
  window.AudioContext = class extends OfflineAudioContext {
    constructor() { window.recorder = super(1, 2 * 44100, 44100) }
  }
"""

# A wave rises through zero once in each cycle.
MEASURE = """async () => {
  const sound = await recorder.startRendering(), samples = sound.getChannelData(0)
  const cycles = samples.filter((sample, i) => samples[i - 1] < 0 && sample >= 0).length
  const seconds = samples.filter(sample => sample != 0).length / sound.sampleRate
  return { hertz: cycles / seconds, seconds }
}"""


def hear(button, game):
    tab.open(game)
    tab.click(button)
    return tab.run(MEASURE)


def morning_with_recording(weeks):
    tab.open_new_family()
    tab.click("Add a recording for Bongo")
    tab.set("Age of Bongo's recording", weeks)
    tab.set("Hours of Bongo's recording", 4)
    return tab.saved_game()


with open_tab() as tab:
    tab.add_script(RECORDER)
    calls = {
        weeks: hear("Listen to Bongo's recording", morning_with_recording(weeks))
        for weeks in range(1, 14)
    }
    for weeks in range(1, 13):
        younger, older = calls[weeks], calls[weeks + 1]
        assert older["hertz"] < younger["hertz"] - 50, f"{weeks + 1} weeks isn't deeper than {weeks}"
        assert older["seconds"] > younger["seconds"], f"{weeks + 1} weeks isn't slower than {weeks}"

    # Bongo is 7 weeks old and sounds 9, and is given a 4-week recording from 10:00.
    morning = morning_with_recording(4)
    for seed in range(100):
        morning["family"]["seed"] = seed
        tab.open({**morning, "minutes": 720})
        if len(tab.boxes(".pupil")) == 3:
            break

    for when, minutes, weeks in [
        ("dawn", 0, 9), ("09:59", 240, 9), ("10:00", 241, 4), ("13:59", 480, 4), ("14:00", 481, 9),
    ]:
        call = hear("Listen to Bongo", {**morning, "minutes": minutes})
        heard = min(calls, key=lambda age: abs(calls[age]["hertz"] - call["hertz"]))
        assert heard == weeks, f"at {when}, Bongo sounds {heard} weeks and not {weeks}"
