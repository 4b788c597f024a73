#!/usr/bin/env python3
"""Presses keys as other keyboard layouts report them."""
from support.chromium import open_tab

CTRL = 2


def state(tab):
    return {
        "pause": tab.texts("dialog"),
        "sound": tab.texts("[aria-label=Mute]"),
        "restart": tab.texts(".placard"),
        "move": tab.texts(".held"),
    }


def effects(tab, key, code, **more):
    """Presses a key, and returns the names of what that changed while it was down."""
    before = state(tab)
    tab.key_down(key, code, **more)
    after = state(tab)
    tab.key_up(key, code)
    return [name for name in before if before[name] != after[name]]


def check_ticket(tab):
    russian = [("з", "KeyP", "pause"), ("ь", "KeyM", "sound"), ("к", "KeyR", "restart")]
    for key, code, effect in russian + [("π", "KeyP", "pause")]:
        assert effects(tab, key, code, modifiers=CTRL) == [], key
        for _ in range(2):
            assert effects(tab, key, code) == [effect], key

    # Dvorak
    for _ in range(2):
        assert effects(tab, "p", "KeyR") == ["pause"]
    assert effects(tab, "l", "KeyP") == []

    # Colemak
    assert effects(tab, "r", "KeyS") == ["move"]


with open_tab() as tab:
    tab.click("Market Day")
    check_ticket(tab)
