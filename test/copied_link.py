#!/usr/bin/env python3
"""Sweeps a slider in the built page, on a real clock, and at once copies the link.

The address lags behind a sweep, which a page test doesn't show. It tries twice, or as often as its
argument says.
"""
import sys
import time

sys.dont_write_bytecode = True
from chromium import with_page

SLIDER = '[aria-label="Step 2 time limit"]'
THUMB = 16
TRIES = int(sys.argv[1]) if len(sys.argv) > 1 else 2


def box_of(page, selector):
    return page.run(f"document.querySelector({selector!r}).getBoundingClientRect().toJSON()")


def mouse(page, what, box, x):
    y = box["y"] + box["height"] / 2
    buttons = 0 if what == "mouseReleased" else 1
    page.call("Input.dispatchMouseEvent", type=what, x=x, y=y, button="left", buttons=buttons, clickCount=1)


def sweep_and_copy(page):
    page.call("Page.navigate", url=page.site)
    page.wait_for("document.querySelector('.lanes')")
    slider, button = box_of(page, SLIDER), box_of(page, '[aria-label="Copy a link to this search"]')

    def place_of(seconds):
        return slider["x"] + THUMB / 2 + (slider["width"] - THUMB) * (seconds - 1) / 29

    mouse(page, "mousePressed", slider, place_of(3))
    end, moves = time.monotonic() + 5, 0
    while time.monotonic() < end:
        moves += 1
        mouse(page, "mouseMoved", slider, place_of(1 + abs(moves % 58 - 29)))
    for what in ["mouseMoved", "mouseReleased"]:
        mouse(page, what, slider, place_of(11))
    for what in ["mousePressed", "mouseReleased"]:
        mouse(page, what, button, button["x"] + button["width"] / 2)
    page.wait_for("document.body.textContent.includes('Copied a link')")
    assert page.run(f"document.querySelector({SLIDER!r}).value") == "11"
    return page.run("navigator.clipboard.readText()")


def try_them_all(page):
    page.call("Browser.grantPermissions", permissions=["clipboardReadWrite", "clipboardSanitizedWrite"])
    links = [sweep_and_copy(page) for _ in range(TRIES)]
    print("\n".join(links))
    assert set(links) == {f"{page.site}/?steps=turn-5_slip-11-obstacle_stop-5-obstacle"}


if __name__ == "__main__":
    with_page(try_them_all)
