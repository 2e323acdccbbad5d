#!/usr/bin/env python3
"""Reads the built page from screenshots, under a light and a dark high-contrast theme.

This is a script because a page test can't force colors.
"""
import concurrent.futures
import contextlib
import json
import os
import pathlib
import sys

sys.dont_write_bytecode = True
from support import chromium

LEAST_CONTRAST = 4.5  # WCAG's minimum for small text.
LEAST_STATE_CONTRAST = 3  # WCAG's minimum for telling one state of a control from another.
LEAST_OUTLINE = 2  # In pixels.
MEASURES = (pathlib.Path(__file__).parent / "support/contrast.js").read_text()

faults = []


@contextlib.contextmanager
def open_game(scheme, code):
    with chromium.open_tab(os.environ["SITE"]) as tab:
        tab.send("Page.addScriptToEvaluateOnNewDocument", source=MEASURES)
        tab.resize(1280, 800, pixel_ratio=2)
        tab.set_media({
            "forced-colors": "active",
            "prefers-color-scheme": scheme,
            "prefers-reduced-motion": "reduce",
        })
        tab.visit(f"/?puzzle={code}")
        yield tab


def measure(tab, function, *arguments):
    return tab.run(f"{function}(...{json.dumps(arguments)})")


def expect_readable(tab, scene, selector, among):
    """All the text in these elements can be read, and it includes the texts in `among`."""
    found = measure(tab, "textContrasts", tab.screenshot(), selector)
    shown = {text for text, _ in found}
    faults.extend(f"{scene}: {text!r} isn't shown" for text in among if text not in shown)
    faults.extend(f"{scene}: {text!r} has a contrast of {contrast:.1f}"
                  for text, contrast in found if contrast < LEAST_CONTRAST)


def expect_selection_plain(tab, scene, spot, neighbor):
    """Selects a spot, which looks plainly different from how it did with its neighbor selected."""
    tab.click(neighbor)
    before = tab.screenshot()
    tab.click(spot)
    width = measure(tab, "outlineWidth", before, tab.screenshot(), spot)
    if width < LEAST_OUTLINE:
        faults.append(f"{scene}: the outline of {spot} is {width:.1f} pixels wide")


def read_a_gauge_and_a_trial(scheme):
    with open_game(scheme, "haze-1") as tab:
        tab.click("Birch & 1st")
        tab.press("4")
        expect_selection_plain(tab, scheme, "Fog on Birch", "Birch & 4th")
        expect_readable(tab, scheme, ".street canvas", ["4", "2", "1 of 1", "2 of 3"])
        expect_readable(tab, scheme, ".board canvas", ["Birch"])
        for label in ["Dogwood Boulevard from the west", "Orders", "Try 3 1 2 4"]:
            tab.click(label)
        expect_readable(tab, f"{scheme} trial", ".street canvas", ["3", "1", "2", "4"])
        expect_readable(tab, f"{scheme} trial", ".order *", ["depth 0, 1 or 2"])


def expect_screen_readable(tab, scene, among):
    """All text can be read, except on a button that's off, and it's plain which buttons are on."""
    expect_readable(tab, scene, "body :not(:disabled, :disabled *)", among)
    faults.extend(f"{scene}: {text!r} is on, with a contrast of {contrast:.1f}"
                  for text, contrast in measure(tab, "pressedContrasts", tab.screenshot())
                  if contrast < LEAST_STATE_CONTRAST)


def read_every_screen(scheme):
    with open_game(scheme, "haze-1-d1") as tab:
        expect_selection_plain(tab, scheme, "Dogwood & 1st", "Alder & 1st")
        tab.press("3")
        expect_screen_readable(tab, f"{scheme} mark", ["Haze", "4×4", "Put the sign back"])
        for label in ["Dogwood & 2nd", "Pencil", "1", "4", "Orders", "Cross out 3 4 1 2"]:
            tab.click(label)
        tab.click("Try 3 4 1 2, crossed out")
        expect_screen_readable(tab, f"{scheme} worksheet", ["Pencil", "3 4 1 2", "Trial"])
        for width, height in [(390, 700), (844, 390)]:
            tab.resize(width, height, pixel_ratio=2)
            tab.settle()
            expect_screen_readable(tab, f"{scheme} phone", ["Street", "Back to the list"])
        tab.resize(1280, 800, pixel_ratio=2)
        tab.click("How to play")
        expect_screen_readable(tab, f"{scheme} help", ["Into the fog", "from west"])
        tab.click("Into the fog")
        tab.click("Hint")
        expect_screen_readable(tab, f"{scheme} hint", ["Mark it", "4 2 3 1"])
        for _ in range(80):
            tab.run("document.querySelector('.advice:not(.won) button')?.click()")
            tab.settle()
        expect_screen_readable(tab, f"{scheme} win", ["Good morning!"])


if not chromium.find():
    pathlib.Path(os.environ["SKIP_FILE"]).write_text("Chromium wasn't found.")
    sys.exit()

with concurrent.futures.ThreadPoolExecutor() as pool:
    for run in [pool.submit(read, scheme)
                for read in [read_a_gauge_and_a_trial, read_every_screen]
                for scheme in ["light", "dark"]]:
        run.result()

sys.exit("\n".join(faults) or None)
