#!/usr/bin/env python3
"""Taps twice in one place, which a page test can't, since its taps each need a target."""
import time

from support.chromium import open_tab


def center(box):
    return {"x": box["left"] + box["width"] / 2, "y": box["top"] + box["height"] / 2}


def touch(tab, kind, points, at):
    tab.send("Input.dispatchTouchEvent", type=kind, touchPoints=points, timestamp=at)


def double_tap(tab, point, others):
    """The touches carry their own times, so that they're a double tap on a slow machine too."""
    start, thumb = time.time(), {**point, "id": 2}
    for delay in 0, 0.15:
        touch(tab, "touchStart", [*others, thumb], start + delay)
        touch(tab, "touchEnd", [thumb], start + delay + 0.05)
    time.sleep(0.5)


with open_tab() as tab:
    tab.send("Emulation.setTouchEmulationEnabled", enabled=True, maxTouchPoints=5)
    tab.resize(844, 390)
    for is_walking in False, True:
        tab.visit()
        tab.click("Market Day")
        others = [{**center(tab.boxes(".foot.walk")[0]), "id": 1}] if is_walking else []
        if others:
            touch(tab, "touchStart", others, time.time())

        double_tap(tab, center(tab.boxes("[aria-label=Pause]")[0]), others)
        assert tab.texts("dialog"), "it isn't paused"

        all_parades = center(tab.boxes("dialog button")[-1])
        double_tap(tab, all_parades, others)
        assert tab.texts(".poster"), "the second tap pressed what came up under it"
        under = "document.elementFromPoint({x}, {y})".format(**all_parades)
        assert tab.run(f"{under}.closest('button') != null"), "no button came up, so this is no test"
