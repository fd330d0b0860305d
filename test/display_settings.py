#!/usr/bin/env python3
"""Reads the cards off pictures of the page, in forced dark mode and in high contrast."""
import statistics
import sys

sys.dont_write_bytecode = True
from lib.chromium import open_tab

# Each has whether dark mode is forced, whether colors are, and the device's own scheme.
SETTINGS = {
    "usual colors": (False, "none", "light"),
    "forced dark mode on a light device": (True, "none", "light"),
    "forced dark mode on a dark device": (True, "none", "dark"),
    "light high contrast": (False, "active", "light"),
    "dark high contrast": (False, "active", "dark"),
}

failures = []


def expect(holds, setting, what):
    if not holds:
        failures.append(f"In {setting}, {what}.")


def choose(tab, setting):
    is_forced_dark, forced_colors, scheme = SETTINGS[setting]
    tab.send("Emulation.setAutoDarkModeOverride", enabled=is_forced_dark)
    features = {
        "forced-colors": forced_colors,
        "prefers-color-scheme": scheme,
        "prefers-reduced-motion": "reduce",
    }
    tab.send(
        "Emulation.setEmulatedMedia",
        features=[{"name": name, "value": value} for name, value in features.items()],
    )


def deal(tab, tides, width, height):
    tab.send(
        "Emulation.setDeviceMetricsOverride",
        width=width, height=height, deviceScaleFactor=1, mobile=False,
    )
    tab.visit(f"?tides={tides}&deal=1")


def inside(box, margin=0):
    left, top, right, bottom = box
    rows = range(top + margin, bottom - margin)
    return [(x, y) for y in rows for x in range(left + margin, right - margin)]


def labeled(tab, ending):
    return tab.boxes(f"[aria-label$='{ending}'][id^=card-]")


def check_first_deal(tab, setting):
    choose(tab, setting)
    deal(tab, "neap", 1280, 800)
    at = tab.picture()

    def paper(box):
        return statistics.median(at(x, y) for x, y in inside(box, 2))

    piles = ["the coil", "Avocet", "Bittern", "Curlew", "Dunlin", "Eider", "Fulmar"]
    cards = {pile: labeled(tab, pile) for pile in piles}
    loose = [cards[pile][-1] for pile in piles] + [cards["Eider"][0], cards["Fulmar"][0]]
    buried = [box for pile in piles for box in cards[pile] if box not in loose]
    gap = min(map(paper, loose)) - max(map(paper, buried))
    expect(gap > 30, setting, "the nine cards that can be lifted aren't the bright ones")

    for above, below in zip(cards["Avocet"], cards["Avocet"][1:]):
        edge = min(at(below[0] + 12, below[1] + step) for step in [-1, 0, 1])
        is_plain = min(paper(above), paper(below)) - edge > 30
        expect(is_plain, setting, "two of Avocet's cards have no line between them")

    # The number is on the left of the strand, and the anchors are on its right.
    left, top, right, bottom = anchor = cards["Dunlin"][0]
    for part in [(left, top, left + 30, bottom), (right - 30, top, right, bottom)]:
        inked = sum(abs(paper(anchor) - at(x, y)) > 80 for x, y in inside(part, 4))
        expect(inked > 40, setting, "Dunlin's anchor 6 can't be read")

    tab.press("4")
    held = tab.picture()
    ends = {pile: cards[pile][-1] for pile in piles if pile != "Dunlin"}
    lit = [
        pile for pile, (left, top, _, bottom) in ends.items()
        if held(left - 2, (top + bottom) // 2) - at(left - 2, (top + bottom) // 2) > 40
    ]
    expect(lit == ["the coil", "Eider"], setting, f"the fish 4 lights {lit}")


with open_tab() as tab:
    for setting in SETTINGS:
        check_first_deal(tab, setting)

sys.exit("\n".join(dict.fromkeys(failures)) or 0)
