#!/usr/bin/env python3
"""Presses keys as other keyboard layouts report them."""
from support.chromium import open_tab

ALT, CTRL, META, SHIFT = 1, 2, 4, 8

# What each layout types on the keys that are a US keyboard's letters, from Q to M.
US = "qwertyuiopasdfghjklzxcvbnm"
NON_LATIN = {
    "Russian": "йцукенгшщзфывапролдячсмить",
    "Greek": ";ςερτυθιοπασδφγηξκλζχψωβνμ",
    "Hebrew": "/'קראטוןםפשדגכעיחלךזסבהנמצ",
    "Persian": "ضصثقفغعهخحشسیبلاتنمظطزرذدپ",
    "Hindi": "ौैाीूबहगदजोे्िुपरकतॆंमनवलस",
    "Thai": "ๆไำพะัีรนยฟหกดเ้่าสผปแอิืท",
}
LATIN = {
    "US": US,
    "Dvorak": "',.pyfgcrlaoeuidhtn;qjkxbm",
    "Colemak": "qwfpgjluy;arstdhneizxcvbkm",
    "French": "azertyuiopqsdfghjklwxcvbn,",
    "Turkish F": "fgğıodrnhpuieaütkmljövcçzs",
    "US with AltGr": "äåé®þüúíóöáßðfghjœøæx©vbñµ",
}
MOVES = "wsd"
SHORTCUTS = {"p": ["pause"], "r": ["restart"], "m": ["sound"]}


def state(tab):
    return {
        "pause": tab.texts("dialog"),
        "sound": tab.texts("[aria-label=Mute]"),
        "restart": tab.texts(".placard"),
        "move": tab.texts(".held"),
    }


def effects(tab, key, code, **more):
    """Presses a key, and returns the names of what that changed while it was down."""
    before = state(tab)
    tab.key_down(key, code, **more)
    after = state(tab)
    tab.key_up(key, code)
    return [name for name in before if before[name] != after[name]]


def check_examples(tab):
    """A few keys whose effects are written out by hand, and not worked out from the layouts."""
    russian = [("з", "KeyP", "pause"), ("ь", "KeyM", "sound"), ("к", "KeyR", "restart")]
    for key, code, effect in russian + [("π", "KeyP", "pause")]:
        assert effects(tab, key, code, modifiers=CTRL) == [], key
        for _ in range(2):
            assert effects(tab, key, code) == [effect], key

    # Dvorak
    for _ in range(2):
        assert effects(tab, "p", "KeyR") == ["pause"]
    assert effects(tab, "l", "KeyP") == []

    # Colemak
    assert effects(tab, "r", "KeyS") == ["move"]


def with_caps_lock(key):
    """Python's capital of the sign µ is a Greek letter, which that key never types."""
    return key if key == "µ" else key.upper()


def check_layout(tab, name, typed, meant):
    """Each key has to do what the letter in `meant` does on a US keyboard, unless it's a move."""
    for place, key, letter in zip(US, typed, meant, strict=True):
        code, where = f"Key{place.upper()}", f"{name}: {key} in the place of {place}"
        expected = ["move"] if place in MOVES else SHORTCUTS.get(letter, [])

        # The second press is with Caps Lock, and ends any pause that the first began.
        for it in key, with_caps_lock(key):
            assert effects(tab, it, code) == expected, where
        if place not in MOVES and (place in SHORTCUTS or letter in SHORTCUTS):
            assert effects(tab, key, code, autoRepeat=True) == [], where
            for modifier in ALT, CTRL, META, SHIFT:
                assert effects(tab, key, code, modifiers=modifier) == [], where


with open_tab() as tab:
    tab.click("Market Day")
    for name, typed in LATIN.items():
        check_layout(tab, name, typed, meant=typed)
    for name, typed in NON_LATIN.items():
        check_layout(tab, name, typed, meant=US)
    check_examples(tab)
