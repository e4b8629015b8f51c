#!/usr/bin/env python3
"""Reads the page back from its pixels, in a light and a dark high-contrast theme."""
import itertools
import sys

from support.chromium import open_tab
from support.seeing import (
    MARK_CONTRAST, TEXT_CONTRAST, TIMELINE_MARKS, are_unlike, commonest, contrast, contrast_within,
    dusks_that_show,
)

PAPER = {"light": (255, 255, 255), "dark": (0, 0, 0)}
failures = []


def expect(is_so, what):
    if not is_so:
        failures.append(f"{theme}: {what}")


def stands_out(color):
    return contrast(color, PAPER[theme]) >= MARK_CONTRAST


class Screen:
    """The page as it looks now."""

    def __init__(self):
        tab.fit_to_page(1280)
        self.pixels = tab.photograph()

    def square_in(self, box, side, across=0.5):
        x, y = box["x"] + box["width"] * across, box["y"] + box["height"] / 2
        return self.pixels({"x": x - side / 2, "y": y - side / 2, "width": side, "height": side})

    def color_at(self, box, across=0.5):
        return commonest(self.square_in(box, 2, across))

    def shows(self, box):
        return any(stands_out(color) for color in set(self.pixels(box)))

    def dots(self, selector):
        """Reads a row of dots as in "●●○", with a space for one that can't be seen."""
        return "".join(
            "●" if stands_out(self.color_at(box)) else "○" if self.shows(box) else " "
            for box in tab.boxes(selector)
        )

    def bars(self, selector):
        """How many of these bars can be seen to stop where they should."""
        return sum(
            stands_out(self.color_at(filled))
            and (filled["width"] > 0.85 * bar["width"] or not stands_out(self.color_at(bar, 0.93)))
            for bar, filled in zip(tab.boxes(selector), tab.boxes(f"{selector} > span"))
        )


def check_dawn():
    tab.open_new_family()
    tab.click("Improve the nursery")
    screen = Screen()
    chosen, *others = [screen.pixels(box) for box in tab.boxes(".ground strong")]
    expect(contrast_within(chosen) >= TEXT_CONTRAST, "the chosen ground's name can be read")
    expect(
        all(contrast(commonest(chosen), commonest(other)) >= MARK_CONTRAST for other in others),
        "the chosen ground stands out from the others",
    )
    expect(screen.bars(".ground .bar") == 4, "each ground has a food bar")
    expect(screen.dots("li:nth-child(3) .level i") == "●○", "the nursery has one level of two built")

    ladders, dots, bands = map(tab.boxes, [".ladder", ".ladder .voice", ".band"])
    for i, (pup, prey) in enumerate([("Pip", "dead"), ("Fig", "stingless"), ("Bongo", "live")]):
        shades = [screen.color_at(ladders[i], (weeks - 0.5) / 13) for weeks in [2, 6, 12]]
        expect(len(set(shades)) == 3, f"{pup} has three bands")
        expect(shades[i] == commonest(screen.pixels(bands[i])), f"the {prey} band matches its heading")
        expect(
            bands[i]["left"] < dots[i]["left"] < dots[i]["right"] < bands[i]["right"]
            and contrast(screen.color_at(dots[i]), shades[i]) >= MARK_CONTRAST,
            f"{pup}'s dot can be seen in the {prey} band",
        )
        scorpion = screen.pixels(tab.boxes(f".band .{prey} ellipse")[0])
        expect(contrast(commonest(scorpion), shades[i]) >= MARK_CONTRAST, f"the {prey} scorpion shows")
    expect(screen.dots(".school .key i") == "●○", '"Sounds" is a dot, and "True age" is a ring')

    tab.click("Family")
    screen = Screen()
    for name, row, temper in [("Tandi", 3, "●●●●● ●●●●● ●●●●○"), ("Juba", 6, "●●○○○ ●●○○○ ●○○○○")]:
        jobs = ["watch", "babysit", "teach"]
        seen = " ".join(screen.dots(f"tbody tr:nth-child({row}) .job-{job} i") for job in jobs)
        expect(seen == temper, f"{name} has {temper}")


def check_timeline(dusks):
    tab.open({**dusks[0], "minutes": 300})
    screen = Screen()
    expect(screen.bars(".roster .bar") == 6, "each adult has a belly bar")

    key = tab.boxes(".legend :is(.swatch, i)")
    expect(len(key) == 14 and all(map(screen.shows, key)), "the key has fourteen marks")
    looks = [screen.square_in(box, 8) for box in key]
    expect(
        all(sum(map(are_unlike, a, b)) > len(a) / 5 for a, b in itertools.combinations(looks, 2)),
        "no two of the key's marks are alike",
    )

    unmatched = dict(zip(TIMELINE_MARKS, map(screen.color_at, key)))
    for dusk in dusks:
        tab.open(dusk)
        screen = Screen()
        counts = tab.run("() => [...document.querySelectorAll('.taught')].map(n => +n.textContent)")
        lanes = [tab.boxes(f":nth-child({pup} of .pup-lane) .outcome") for pup in [1, 2, 3]]
        expect([sum(map(screen.shows, lane)) for lane in lanes] == counts, "each lesson has a mark")
        unmatched = {
            mark: color
            for mark, color in unmatched.items()
            if color not in map(screen.color_at, tab.boxes(mark))
        }
    for mark in unmatched:
        expect(False, f"the key matches {mark}")


with open_tab() as tab:
    days = dusks_that_show(tab, TIMELINE_MARKS)
    for theme in PAPER:
        tab.set_theme(theme, is_forced=True)
        check_dawn()
        check_timeline(days)

sys.exit("\n".join(["These aren't so:", *dict.fromkeys(failures)]) if failures else 0)
