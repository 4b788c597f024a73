#!/usr/bin/env python3
"""Checks the street's screen with the browser's default font at up to 24 px."""
from support.chromium import open_tab

PARTS = ".gauge > *, .note, .note p, .distance, .prompt, button"


def is_inside(inner, outer):
    return all(inner[edge] >= outer[edge] - 0.5 for edge in ("left", "top")) and all(
        inner[edge] <= outer[edge] + 0.5 for edge in ("right", "bottom")
    )


def street_height(tab):
    return tab.boxes(".stage")[0]["height"]


def font_size(tab, selector):
    return tab.each(selector, "parseFloat(getComputedStyle(it).fontSize)")[0]


def check_very_large_font(tab):
    tab.set_default_font(24)
    for width, height in (1366, 657), (1280, 720), (390, 664), (320, 568), (480, 320):
        tab.resize(width, height)
        window = {"left": 0, "top": 0, "right": width, "bottom": height}
        assert all(is_inside(it, window) for it in tab.boxes(PARTS)), f"{width} by {height}"
        assert tab.each("html", "[it.scrollWidth, it.scrollHeight]") == [[width, height]]
    tab.resize(390, 664)
    assert street_height(tab) >= 204


def check_follows_setting(tab, selector):
    tab.set_default_font(16)
    usual = font_size(tab, selector)
    tab.set_default_font(24)
    assert abs(font_size(tab, selector) - 1.5 * usual) < 0.01, f"{selector} ignores the setting"


with open_tab() as tab:
    tab.click("Lantern Night")
    check_very_large_font(tab)
    tab.walk_to_paper()
    check_follows_setting(tab, ".story p:has(q)")
