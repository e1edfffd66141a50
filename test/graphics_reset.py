#!/usr/bin/env python3
"""A browser wipes its canvases when its graphics are reset. This has Chromium draw on an emulated
GPU, and crashes that. Times are in milliseconds from the page's opening."""
import pathlib

from support.chromium import open_site

SUPPORT = pathlib.Path(__file__).parent / "support"
PRELOAD = (SUPPORT / "studio.js").read_text() + (SUPPORT / "resets.js").read_text()
GPU = [
    "--use-angle=swiftshader", "--enable-unsafe-swiftshader", "--ignore-gpu-blocklist",
    "--enable-gpu-rasterization",
]
PAUSE = "[aria-label=Pace] button:last-child"


def expect_pictures_back(tab, now):
    """The page is at `now`, and is given less than a second of frames after the browser recovers."""
    before = tab.run("resets.pictures")
    assert None not in before, "a picture is blank to begin with"
    tab.run("resets.watch")
    tab.send("Browser.crashGpuProcess")
    tab.wait_until(lambda: tab.run("resets.haveAllRecovered"), "every canvas is wiped and restored")
    tab.run("studio.runUntil", now + 500)
    after = tab.run("resets.pictures")
    assert after == before, f"the pictures were {before}, and are now {after}"


with open_site(1440, 880, preload=PRELOAD, flags=GPU) as tab:
    tab.wait_for(PAUSE)
    tab.run("studio.runUntil", 15_000)
    tab.click(PAUSE)
    tab.run("studio.runUntil", 15_100)
    assert len(tab.run("resets.pictures")) == 6
    expect_pictures_back(tab, 15_100)
