#!/usr/bin/env python3
"""Whatever the ordinary theme shows can be read in a light and a dark high-contrast theme.

This has no list of the page's marks. It finds them on every panel and tab, and then, in each theme:
- words have to stand out from what's behind them;
- a mark, which is anything painted that has no words, has to be missed when it's hidden;
- a class or a state that only changes colors has to be missed when it's dropped.
"""
import concurrent.futures
import pathlib
import sys

from support.chromium import open_tab
from support.seeing import (
    MARK_CONTRAST, TEXT_CONTRAST, TIMELINE_MARKS, are_unlike, contrast, contrast_within,
    dusks_that_show,
)

# These colors tell nothing that their element's own words don't, so they may be lost.
ONLY_EMPHASIS = [
    ".muted", ".primary", ".success", ".danger", "button.plain", "button.ghost", "b.overlooked",
    ".repeat", ".toll",
]

# A difference has to cover this many of the screen's pixels, of which four make one of the page's.
LEAST_PIXELS = 12


def padded(box):
    return {"x": box["x"] - 2, "y": box["y"] - 2, "width": box["width"] + 4, "height": box["height"] + 4}


def overlap(one, other):
    return all(
        one[start] < other[start] + other[size] and other[start] < one[start] + one[size]
        for start, size in [("x", "width"), ("y", "height")]
    )


def batches_apart(probes, boxes):
    """Puts probes in groups that don't touch each other, so that each group needs one picture."""
    batches = []
    for probe in probes:
        box = boxes[probe["id"]]
        for batch in batches:
            if not any(overlap(box, boxes[other["id"]]) for other in batch):
                batch.append(probe)
                break
        else:
            batches.append([probe])
    return batches


def is_missed(probe, with_it, without_it):
    changes = [pair for pair in zip(with_it, without_it) if pair[0] != pair[1]]
    if probe["kind"] == "state":
        return sum(are_unlike(*pair) for pair in changes) >= LEAST_PIXELS
    return sum(contrast(*pair) >= MARK_CONTRAST for pair in changes) >= LEAST_PIXELS


def unreadable(tab, probes):
    boxes = tab.run("() => probes.boxes()")
    whole = tab.photograph()
    for probe in probes:
        if probe["kind"] == "words" and contrast_within(whole(boxes[probe["id"]])) < TEXT_CONTRAST:
            yield probe

    boxes = [padded(box) for box in boxes]
    for batch in batches_apart([probe for probe in probes if probe["kind"] != "words"], boxes):
        tab.run("ids => probes.takeAway(ids)", [probe["id"] for probe in batch])
        without = tab.photograph()
        tab.run("() => probes.putBack()")
        for probe in batch:
            if not is_missed(probe, whole(boxes[probe["id"]]), without(boxes[probe["id"]])):
                yield probe


def screens_of(tab, dusk):
    """Goes through a day's panels and tabs, and yields at each."""
    tab.open(dusk)
    times = tab.run("() => [...document.querySelectorAll('.raids button')].map(time => time.textContent)")
    scares = [(int(time[:2]) - 6) * 60 + int(time[3:]) + 1 for time in times]
    topics = ["Family", "Season", "Field guide", "Lessons"]
    for button in [*topics, "On to week 2", "Improve the nursery", "Start a new family"]:
        yield tab.click(button)

    # Each minute is opened afresh, since after a rewind the meerkats would still be running.
    for minutes in [0, 1, 180, 540, *scares]:
        yield tab.open({**dusk, "minutes": minutes})


def sweep(width):
    failures, seen_paths = set(), []
    with open_tab() as tab:
        tab.add_script((pathlib.Path(__file__).parent / "support/probes.js").read_text())
        dusks = dusks_that_show(tab, [*TIMELINE_MARKS, ".overworked", ".report .danger"])
        for _ in (screen for dusk in dusks for screen in screens_of(tab, dusk)):
            tab.set_theme("light", is_forced=False)
            tab.fit_to_page(width)
            found = tab.run("(...given) => probes.find(...given)", seen_paths, ONLY_EMPHASIS)
            seen_paths = found["paths"]
            for theme in ["light", "dark"] if found["probes"] else []:
                tab.set_theme(theme, is_forced=True)
                tab.fit_to_page(width)
                for probe in unreadable(tab, found["probes"]):
                    what, place = probe.get("state", probe["kind"]), probe["path"].split()[-3:]
                    failures.add(f"{theme}, {width} wide: {what} of {' '.join(place)}")
    return failures


if __name__ == "__main__":
    with concurrent.futures.ProcessPoolExecutor(2) as pool:
        failures = sorted(set().union(*pool.map(sweep, [1280, 390])))
    sys.exit("\n".join(["These can't be read:", *failures]) if failures else 0)
