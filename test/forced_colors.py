#!/usr/bin/env python3
"""Reads the gauges from pictures of the street's screen, in high-contrast themes."""
from support.chromium import contrast, open_tab

# WCAG asks for this much between a graphic and what's beside it.
LEAST_CONTRAST = 3


def force_colors(tab, theme):
    features = {"forced-colors": "active", "prefers-color-scheme": theme}
    features = [{"name": name, "value": value} for name, value in features.items()]
    tab.send("Emulation.setEmulatedMedia", features=features)


def ink_test(tab):
    """Returns a function that says whether a point stands out from the strip under the street."""
    color_at, [strip] = tab.pixels(), tab.boxes(".dashboard")
    background = color_at(strip["left"] + 1, strip["bottom"] - 2)
    return lambda x, y: contrast(color_at(x, y), background) >= LEAST_CONTRAST


def columns(track):
    return range(round(track["left"]), round(track["right"]))


def middle(track):
    return (track["top"] + track["bottom"]) / 2


def seen_levels(tab):
    """The percentage of each bar that's inked along its middle."""
    is_ink = ink_test(tab)
    return [
        100 * sum(is_ink(x, middle(track)) for x in columns(track)) / track["width"]
        for track in tab.boxes(".track")
    ]


def check_stop(tab):
    tab.click("Market Day")
    tab.walk(2)
    tab.wait(0.5)
    nod, shake, band = seen_levels(tab)
    assert nod > 25 and shake < 3, (nod, shake)
    tab.wait(3)
    assert seen_levels(tab)[2] > band + 20


with open_tab() as tab:
    for theme in "light", "dark":
        tab.visit()
        force_colors(tab, theme)
        check_stop(tab)
