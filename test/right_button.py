#!/usr/bin/env python3
"""Drags a bank of fog with each mouse button, of which only the left may mark it.

This is a script because a page test can't drag with the right button.
"""
import os
import pathlib
import sys

sys.dont_write_bytecode = True
from support import chromium

STOREY = 49 / 300  # In a city of four, as a share of the street view's height.


def box(tab, selector):
    return tab.run(f"document.querySelector('{selector}').getBoundingClientRect().toJSON()")


def drag_first_grip_up(tab, button, storeys):
    grip = box(tab, ".grip")
    x, y = grip["x"] + grip["width"] / 2, grip["y"] + grip["height"] / 2
    top = y - storeys * STOREY * box(tab, ".picture")["height"]
    for kind, at in [("mousePressed", y), ("mouseMoved", top), ("mouseReleased", top)]:
        tab.send("Input.dispatchMouseEvent", type=kind, x=x, y=at, button=button, clickCount=1)
        tab.settle()


if not chromium.find():
    pathlib.Path(os.environ["SKIP_FILE"]).write_text("Chromium wasn't found.")
    sys.exit()

with chromium.open_tab(os.environ["SITE"]) as tab:
    tab.resize(1280, 800, pixel_ratio=1)
    tab.visit("/?puzzle=haze-1")
    tab.click("1st Avenue from the north")
    for button, expected in [("right", "unmarked"), ("left", "depth 2")]:
        drag_first_grip_up(tab, button, 2)
        found = tab.run("""document.querySelector('[aria-label="Fog on Alder"]').ariaDescription""")
        assert found == expected, f"after a drag with the {button} button, Alder's fog is {found!r}"
