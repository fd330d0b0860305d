#!/usr/bin/env python3
"""Reads the cards off pictures of the page, in forced dark mode and in high contrast."""
import functools
import statistics
import sys

sys.dont_write_bytecode = True
from lib.chromium import open_tab

# Each has whether dark mode is forced, whether colors are, and the device's own scheme.
SETTINGS = {
    "usual colors": (False, "none", "light"),
    "forced dark mode on a light device": (True, "none", "light"),
    "forced dark mode on a dark device": (True, "none", "dark"),
    "light high contrast": (False, "active", "light"),
    "dark high contrast": (False, "active", "dark"),
}

failures = []


def expect(holds, setting, what):
    if not holds:
        failures.append(f"In {setting}, {what}.")


def choose(tab, setting):
    is_forced_dark, forced_colors, scheme = SETTINGS[setting]
    tab.send("Emulation.setAutoDarkModeOverride", enabled=is_forced_dark)
    features = {
        "forced-colors": forced_colors,
        "prefers-color-scheme": scheme,
        "prefers-reduced-motion": "reduce",
    }
    tab.send(
        "Emulation.setEmulatedMedia",
        features=[{"name": name, "value": value} for name, value in features.items()],
    )


def deal(tab, tides, width, height):
    tab.send(
        "Emulation.setDeviceMetricsOverride",
        width=width, height=height, deviceScaleFactor=1, mobile=False,
    )
    tab.visit(f"?tides={tides}&deal=1")


def inside(box, margin=0):
    left, top, right, bottom = box
    rows = range(top + margin, bottom - margin)
    return [(x, y) for y in rows for x in range(left + margin, right - margin)]


def rounded(box, margin):
    """Leaves out the corners, where the wall shows behind a card."""
    left, top, right, bottom = box
    return [
        (x, y) for x, y in inside(box, margin)
        if left + 6 <= x < right - 6 or top + 6 <= y < bottom - 6
    ]


def labeled(tab, ending):
    return tab.boxes(f"[aria-label$='{ending}'][id^=card-]")


def check_first_deal(tab, setting):
    choose(tab, setting)
    deal(tab, "neap", 1280, 800)
    at = tab.picture()

    @functools.cache
    def paper(box):
        return statistics.median(at(x, y) for x, y in inside(box, 2))

    piles = ["the coil", "Avocet", "Bittern", "Curlew", "Dunlin", "Eider", "Fulmar"]
    cards = {pile: labeled(tab, pile) for pile in piles}
    loose = [cards[pile][-1] for pile in piles] + [cards["Eider"][0], cards["Fulmar"][0]]
    buried = [box for pile in piles for box in cards[pile] if box not in loose]
    gap = min(map(paper, loose)) - max(map(paper, buried))
    expect(gap > 30, setting, "the nine cards that can be lifted aren't the bright ones")

    for above, below in zip(cards["Avocet"], cards["Avocet"][1:]):
        edge = min(at(below[0] + 12, below[1] + step) for step in [-1, 0, 1])
        is_plain = min(paper(above), paper(below)) - edge > 30
        expect(is_plain, setting, "two of Avocet's cards have no line between them")

    # The number is on the left of the strand, and the anchors are on its right.
    left, top, right, bottom = anchor = cards["Dunlin"][0]
    for part in [(left, top, left + 30, bottom), (right - 30, top, right, bottom)]:
        inked = sum(abs(paper(anchor) - at(x, y)) > 80 for x, y in inside(part, 4))
        expect(inked > 40, setting, "Dunlin's anchor 6 can't be read")

    tab.press("4")
    held = tab.picture()
    ends = {pile: cards[pile][-1] for pile in piles if pile != "Dunlin"}
    lit = [
        pile for pile, (left, top, _, bottom) in ends.items()
        if held(left - 2, (top + bottom) // 2) - at(left - 2, (top + bottom) // 2) > 40
    ]
    expect(lit == ["the coil", "Eider"], setting, f"the fish 4 lights {lit}")


def check_as_usual(tab, tides, width, height, keys):
    """No setting may change how any card, lit end or label on one is drawn."""
    usual = None
    for setting in SETTINGS:
        choose(tab, setting)
        deal(tab, tides, width, height)
        for key in keys:
            tab.press(key)

        at = tab.picture()
        usual = usual or at
        assert bool(tab.boxes(".glow")) == bool(keys), "the keys should pick up a card"
        for part, margin in [(".face", 0), (".glow", -3), (".glow b", 0)]:
            points = [point for box in tab.boxes(part) for point in rounded(box, margin)]

            # The edges of letters and shapes are smoothed a little differently.
            changed = sum(abs(at(x, y) - usual(x, y)) > 32 for x, y in points)
            expect(changed == 0, setting, f"{part} isn't as usual at {width} by {height}")


with open_tab() as tab:
    for setting in SETTINGS:
        check_first_deal(tab, setting)

    # These have a held card, a held run, a hint's faint ends, and nothing held.
    check_as_usual(tab, "neap", 375, 667, "c")
    check_as_usual(tab, "neap", 1000, 600, "66")
    check_as_usual(tab, "spring", 667, 375, "h")
    check_as_usual(tab, "middling", 390, 844, "")

sys.exit("\n".join(dict.fromkeys(failures)) or 0)
