"""What the high-contrast scripts share: how well something can be seen, and days to look at."""
import collections
import functools
import math

# These are WCAG's least ratios of contrast.
MARK_CONTRAST = 3
TEXT_CONTRAST = 4.5

# Each entry in the timeline's key, in order, as the marks that it stands for.
TIMELINE_MARKS = [
    ".watch-lane .gap",
    *(f".adult-lane .job-{job}" for job in ["watch", "babysit", "teach", "dig", "rest"]),
    ".raid-lane .foiled",
    ".raid-lane i:not(.foiled)",
    *(f".pup-track .{mark}" for mark in ["played", "unanswered"]),
    *(f".pup-track .{outcome}" for outcome in ["learned", "too_easy", "escaped", "stung"]),
]


@functools.cache
def luminance(color):
    parts = [part / 255 for part in color]
    linear = [part / 12.92 if part <= 0.04045 else ((part + 0.055) / 1.055) ** 2.4 for part in parts]
    return 0.2126 * linear[0] + 0.7152 * linear[1] + 0.0722 * linear[2]


def contrast(one, other):
    darker, lighter = sorted([luminance(one), luminance(other)])
    return (lighter + 0.05) / (darker + 0.05)


def commonest(pixels):
    return collections.Counter(pixels).most_common(1)[0][0]


def are_unlike(one, other):
    return math.dist(one, other) > 45


def contrast_within(pixels):
    """How well some words stand out from what's behind them."""
    behind = commonest(pixels)
    return max(contrast(color, behind) for color in set(pixels))


def dusks_that_show(tab, selectors):
    """First days, at dusk, which between them show each of these, wide enough to measure. They're
    searched for, as in mornings.tests, so that nothing hangs on one seed's luck."""
    tab.open_new_family()
    for choice in ["Camelthorn Grove", "Stump on patch 5", "Add a recording for Bongo"]:
        tab.click(choice)
    morning, missing, dusks = tab.saved_game(), set(selectors), []
    for seed in range(500):
        dusk = {**morning, "family": {**morning["family"], "seed": seed}, "minutes": 720}
        tab.open(dusk)
        shown = {one for one in missing if any(box["width"] >= 8 for box in tab.boxes(one))}
        if shown:
            dusks.append(dusk)
            missing -= shown
        if not missing:
            return dusks
    raise AssertionError(f"none of 500 days shows {missing}")
