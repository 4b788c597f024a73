#!/usr/bin/env python3
"""Reads the gauges from pictures of the street's screen, in high-contrast themes."""
from support.chromium import contrast, open_tab

# WCAG asks for this much between a graphic and what's beside it.
LEAST_CONTRAST = 3


def force_colors(tab, theme):
    features = {"forced-colors": "active", "prefers-color-scheme": theme}
    features = [{"name": name, "value": value} for name, value in features.items()]
    tab.send("Emulation.setEmulatedMedia", features=features)


def ink_test(tab):
    """Returns a function that says whether a point stands out from the strip under the street."""
    color_at, [strip] = tab.pixels(), tab.boxes(".dashboard")
    background = color_at(strip["left"] + 1, strip["bottom"] - 2)
    return lambda x, y: contrast(color_at(x, y), background) >= LEAST_CONTRAST


def columns(track):
    return range(round(track["left"]), round(track["right"]))


def middle(track):
    return (track["top"] + track["bottom"]) / 2


def seen_levels(tab):
    """The percentage of each bar that's inked along its middle."""
    is_ink = ink_test(tab)
    return [
        100 * sum(is_ink(x, middle(track)) for x in columns(track)) / track["width"]
        for track in tab.boxes(".track")
    ]


def check_stop(tab):
    tab.click("Market Day")
    tab.walk(2)
    tab.wait(0.5)
    nod, shake, band = seen_levels(tab)
    assert nod > 25 and shake < 3, (nod, shake)
    tab.wait(3)
    assert seen_levels(tab)[2] > band + 20


def shows_edge(is_ink, box, corner):
    """Whether the box's top edge is inked all along, but for its rounded corners."""
    edge = range(round(box["top"]) - 2, round(box["top"]) + 2)
    return all(any(is_ink(x, y) for y in edge) for x in columns(box)[corner:-corner])


def check_bars(tab):
    """Each bar has to show its length, the level that the page gave it, and any mark at 20%."""
    is_ink = ink_test(tab)
    levels = tab.each(".track .level", "parseFloat(it.style.width)")
    names = tab.texts(".gauge > :first-child")
    for name, track, level in zip(names, tab.boxes(".track"), levels, strict=True):
        assert shows_edge(is_ink, track, corner=6), f"{name}'s length doesn't show"
        mark = track["left"] + 0.2 * track["width"]
        end = track["left"] + level / 100 * track["width"]
        near_mark = [x for x in columns(track) if name != "Band" and abs(x - mark) <= 5]
        for x in columns(track):
            if x not in near_mark and abs(x - end) > 1.5:
                assert is_ink(x, middle(track)) == (x < end), f"{name} doesn't show {level}%"
        if near_mark:
            inked = {is_ink(x, middle(track)) for x in near_mark}
            assert inked == {False, True}, f"{name}'s mark doesn't show at {level}%"


def check_parade(tab):
    """Takes each bar from empty to well past the mark, and the band's on to full."""
    tab.click("Market Day")
    is_ink = ink_test(tab)
    assert all(shows_edge(is_ink, it, corner=12) for it in tab.boxes(".foot"))
    check_bars(tab)
    tab.walk(2)
    for key in "ArrowUp", "ArrowDown":
        tab.key_down(key, key)
        tab.wait(0.4)
        tab.key_up(key, key)
        check_bars(tab)
    for _ in range(3):
        tab.wait(3)
        check_bars(tab)
    assert tab.texts(".shoving")


with open_tab() as tab:
    for theme in "light", "dark":
        force_colors(tab, theme)
        for window in (1024, 600), (390, 664):
            tab.resize(*window)
            for check in check_parade, check_stop:
                tab.visit()
                check(tab)
