#!/usr/bin/env python3
"""Checks the street's screen with the browser's default font at up to 24 px."""
import itertools

from support.chromium import open_tab

PARTS = ".gauge > *, .note, .note p, .distance, .prompt, button"

# These are both sides of each change of layout, and sizes from a small phone to a large monitor.
WIDTHS = 320, 390, 480, 567, 568, 760, 761, 1200, 1201, 1366, 1920
HEIGHTS = 320, 390, 480, 481, 568, 664, 844, 1200
WINDOWS = [it for it in itertools.product(WIDTHS, HEIGHTS) if it[0] >= 480 or it[1] >= 568]

# The pieces of each of these have to stay inside it, and clear of each other.
GROUPS = {
    "html": ".top-bar, .stage, .dashboard",
    ".top-bar": ".top-bar h1, .progress li, .tools button",
    ".stage": ".prompt",
    ".dashboard": ".gauges > p > *, .gauge > *, .note, .foot",
    ".note": ".asker, .plea, .advice",
}


def is_inside(inner, outer):
    return all(inner[edge] >= outer[edge] - 0.5 for edge in ("left", "top")) and all(
        inner[edge] <= outer[edge] + 0.5 for edge in ("right", "bottom")
    )


def overlaps(one, other):
    return all(
        min(one[end], other[end]) - max(one[start], other[start]) > 0.5
        for start, end in (("left", "right"), ("top", "bottom"))
    )


def street_height(tab):
    return tab.boxes(".stage")[0]["height"]


def font_size(tab, selector):
    return tab.each(selector, "parseFloat(getComputedStyle(it).fontSize)")[0]


def check_very_large_font(tab):
    tab.set_default_font(24)
    for width, height in (1366, 657), (1280, 720), (390, 664), (320, 568), (480, 320):
        tab.resize(width, height)
        window = {"left": 0, "top": 0, "right": width, "bottom": height}
        assert all(is_inside(it, window) for it in tab.boxes(PARTS)), f"{width} by {height}"
        assert tab.each("html", "[it.scrollWidth, it.scrollHeight]") == [[width, height]]
    tab.resize(390, 664)
    assert street_height(tab) >= 204


def misfits(tab):
    found = set()
    for whole, selector in GROUPS.items():
        [outer], pieces = tab.boxes(whole), tab.boxes(selector)
        if not all(is_inside(it, outer) for it in pieces):
            found.add(f"something sticks out of {whole}")
        if any(overlaps(*pair) for pair in itertools.combinations(pieces, 2)):
            found.add(f"something overlaps in {whole}")
    if any(tab.each("html, .note, .gauges, .foot, .top-bar", "it.scrollWidth > it.clientWidth")):
        found.add("some text is too wide")
    if tab.each("html", "it.scrollHeight > it.clientHeight")[0]:
        found.add("the page scrolls")
    if any(it["width"] < 30 for it in tab.boxes(".track")):
        found.add("a gauge has no room for its bar")
    return found


def check_windows(tab):
    for width, height in WINDOWS:
        tab.resize(width, height)
        tab.set_default_font(16)
        usual_misfits, usual_height = misfits(tab), street_height(tab)
        for font in 20, 24:
            tab.set_default_font(font)
            where = f"at {font} px in {width} by {height}"
            assert misfits(tab) <= usual_misfits, f"{sorted(misfits(tab))} {where}"
            assert street_height(tab) >= 0.75 * usual_height, f"the street is too low {where}"


def number(tab, name):
    return float(tab.each("html", f"getComputedStyle(it).getPropertyValue('{name}')")[0])


def check_room(tab):
    """street_layouts.css has to give each layout's real --narrowest and --strips."""
    tab.set_default_font(16)
    for width, height in WINDOWS:
        tab.resize(width, height)
        strips = height - street_height(tab)
        assert strips <= number(tab, "--strips"), f"the strips take {strips} in {width} by {height}"

    # Wherever one layout gives way to a wider one, that's the wider one's narrowest.
    for height in 300, 1200:
        found = {}
        for width in reversed(WIDTHS):
            tab.resize(width, height)
            found[number(tab, "--narrowest")] = width
        *wider, _ = found.items()
        assert wider and all(given == least for given, least in wider), found


def check_follows_setting(tab, selector):
    tab.set_default_font(16)
    usual = font_size(tab, selector)
    tab.set_default_font(24)
    assert abs(font_size(tab, selector) - 1.5 * usual) < 0.01, f"{selector} ignores the setting"


with open_tab() as tab:
    tab.click("Lantern Night")
    check_windows(tab)
    check_very_large_font(tab)

    # The other prompt, and a touch screen's larger buttons.
    tab.walk(1)
    tab.click("Pause")
    check_follows_setting(tab, "dialog p")
    tab.click("March on")
    tab.send("Emulation.setTouchEmulationEnabled", enabled=True)
    assert tab.texts(".prompt.go-on")
    check_windows(tab)
    check_room(tab)

    # Where there's room, the street's screen follows the setting in full.
    tab.resize(1920, 1080)
    for selector in ".top-bar h1", ".gauge", ".plea", ".foot":
        check_follows_setting(tab, selector)

    tab.resize(390, 664)
    tab.walk_to_paper()
    check_follows_setting(tab, ".story p:has(q)")
