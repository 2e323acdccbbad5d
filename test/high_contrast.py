#!/usr/bin/env python3
"""Reads the built page from screenshots, under a light and a dark high-contrast theme.

This is a script because a page test can't force colors.
"""
import contextlib
import json
import os
import pathlib
import sys

sys.dont_write_bytecode = True
from support import chromium

LEAST_CONTRAST = 4.5  # WCAG's minimum for small text.
LEAST_OUTLINE = 2  # In pixels.
MEASURES = (pathlib.Path(__file__).parent / "support/contrast.js").read_text()

faults = []


@contextlib.contextmanager
def open_game(scheme, code):
    with chromium.open_tab(os.environ["SITE"]) as tab:
        tab.send("Page.addScriptToEvaluateOnNewDocument", source=MEASURES)
        tab.resize(1280, 800, pixel_ratio=2)
        tab.set_media({
            "forced-colors": "active",
            "prefers-color-scheme": scheme,
            "prefers-reduced-motion": "reduce",
        })
        tab.visit(f"/?puzzle={code}")
        yield tab


def measure(tab, function, *arguments):
    return tab.run(f"{function}(...{json.dumps(arguments)})")


def expect_readable(tab, scene, selector, among):
    """All the text in these elements can be read, and it includes the texts in `among`."""
    found = measure(tab, "textContrasts", tab.screenshot(), selector)
    shown = {text for text, _ in found}
    faults.extend(f"{scene}: {text!r} isn't shown" for text in among if text not in shown)
    faults.extend(f"{scene}: {text!r} has a contrast of {contrast:.1f}"
                  for text, contrast in found if contrast < LEAST_CONTRAST)


def expect_selection_plain(tab, scene, spot, neighbor):
    """Selects a spot, which looks plainly different from how it did with its neighbor selected."""
    tab.click(neighbor)
    before = tab.screenshot()
    tab.click(spot)
    width = measure(tab, "outlineWidth", before, tab.screenshot(), spot)
    if width < LEAST_OUTLINE:
        faults.append(f"{scene}: the outline of {spot} is {width:.1f} pixels wide")


def read_a_gauge_and_a_trial(scheme):
    with open_game(scheme, "haze-1") as tab:
        tab.click("Birch & 1st")
        tab.press("4")
        expect_selection_plain(tab, scheme, "Fog on Birch", "Birch & 4th")
        expect_readable(tab, scheme, ".street canvas", ["4", "2", "1 of 1", "2 of 3"])
        expect_readable(tab, scheme, ".board canvas", ["Birch"])
        for label in ["Dogwood Boulevard from the west", "Orders", "Try 3 1 2 4"]:
            tab.click(label)
        expect_readable(tab, f"{scheme} trial", ".street canvas", ["3", "1", "2", "4"])
        expect_readable(tab, f"{scheme} trial", ".order *", ["depth 0, 1 or 2"])


if not chromium.find():
    pathlib.Path(os.environ["SKIP_FILE"]).write_text("Chromium wasn't found.")
    sys.exit()

for scheme in ["light", "dark"]:
    read_a_gauge_and_a_trial(scheme)

sys.exit("\n".join(faults) or None)
