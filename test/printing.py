#!/usr/bin/env python3
"""Prints papers to PDF, and reads the sheets back."""
import base64
import re

from support import pdf
from support.chromium import open_tab

A4 = {"paperWidth": 8.27, "paperHeight": 11.69}
LETTER = {"paperWidth": 8.5, "paperHeight": 11}


def print_sheets(tab, **settings):
    return pdf.sheets(base64.b64decode(tab.send("Page.printToPDF", **settings)["data"]))


def check_goose_fair(tab):
    for size in A4, LETTER:
        text = "".join(print_sheets(tab, **size))
        order = re.findall(r"no\.(\d+),from|(courtofappeal)", text)
        order = " ".join(number or "Court" for number, _ in order)
        assert order == "2 8 3 5 6 1 4 7 Court 9 10 11", order
        assert "approval49%" in text


with open_tab() as tab:
    tab.click("Serve a term")
    tab.walk_to_paper()
    tab.click("Next: Goose Fair")
    tab.walk_to_paper()
    check_goose_fair(tab)
    tab.click("Next: Lantern Night")
    assert tab.texts("h1") == ["Lantern Night"]
