#!/usr/bin/env python3
"""Prints papers to PDF, and reads the sheets back."""
import base64
import re

from support import pdf
from support.chromium import contrast, open_tab

A4 = {"paperWidth": 8.27, "paperHeight": 11.69}
LETTER = {"paperWidth": 8.5, "paperHeight": 11}
A5 = {"paperWidth": 5.83, "paperHeight": 8.27}


def print_sheets(tab, **settings):
    return pdf.sheets(base64.b64decode(tab.send("Page.printToPDF", **settings)["data"]))


def check_goose_fair(tab):
    for size in A4, LETTER:
        text = "".join(print_sheets(tab, **size))
        order = re.findall(r"no\.(\d+),from|(courtofappeal)", text)
        order = " ".join(number or "Court" for number, _ in order)
        assert order == "2 8 3 5 6 1 4 7 Court 9 10 11", order
        assert "approval49%" in text


def without_quotes(text):
    """The marks around a plea are printed, but aren't in the page's text."""
    return re.sub("[“”]", "", pdf.squeeze(text))


def check_sheets(tab, **settings):
    sheets = [without_quotes(it) for it in print_sheets(tab, **settings)]
    whole = "".join(sheets)
    stories = [without_quotes(it) for it in tab.texts(".story")]
    for story in stories:
        assert sum(it.count(story) for it in sheets) == 1, f"not whole and once: {story}"
    assert stories == sorted(stories, key=whole.index), "the stories are out of order"
    for label in tab.texts("button"):
        assert pdf.squeeze(label) not in whole, f"a button is printed: {label}"
    assert all(sheets), "a sheet is blank"
    for first_appeal in tab.texts(".court .story:first-child"):
        assert any("courtofappeal" in it and without_quotes(first_appeal) in it for it in sheets)


def check_ink(tab):
    """Every word has to show on bare paper, and nothing may lie under the paper."""
    tab.send("Emulation.setEmulatedMedia", media="print")
    for color, text in tab.each(".story *", "[getComputedStyle(it).color, it.textContent]"):
        red_green_blue = [float(it) for it in re.findall(r"[\d.]+", color)]
        assert contrast(red_green_blue, (255, 255, 255)) >= 4.5, f"too pale: {text}"
    for image, color in tab.each(
        ":has(.paper), .next-steps",
        "(style => [style.backgroundImage, style.backgroundColor])(getComputedStyle(it))",
    ):
        assert image == "none" and color in ("rgba(0, 0, 0, 0)", "rgb(255, 255, 255)"), color
    tab.send("Emulation.setEmulatedMedia", media="")


def screen(tab):
    return tab.boxes(".story, button"), tab.run("document.getAnimations().length")


def check_paper(tab):
    for font in 24, 16:
        tab.set_default_font(font)
        tab.each(".breakfast-table", "it.scrollTop = 100")
        before = screen(tab)
        for size in A4, LETTER, A5, {**A4, "landscape": True}:
            check_sheets(tab, **size)
        assert screen(tab) == before, "printing changed the screen"


def check_open_book(tab):
    tab.click("Statute book")
    tab.finish_animations()
    [sheet] = print_sheets(tab, **A4)
    assert all(pdf.squeeze(row) in sheet for row in tab.texts(".book tbody tr"))
    tab.click("Close")


with open_tab() as tab:
    tab.click("Serve a term")
    for next_step in "Goose Fair", "Lantern Night", "Polling Day", "The election":
        tab.walk_to_paper()
        check_paper(tab)
        if next_step == "Lantern Night":
            check_goose_fair(tab)
            check_open_book(tab)
        check_ink(tab)
        tab.click(f"Next: {next_step}")
    tab.wait_for(".result")
