#!/usr/bin/env python3
"""A browser wipes its canvases when its graphics are reset. This has Chromium draw on an emulated
GPU, and crashes that. Times are in milliseconds from the page's opening."""
from support.chromium import open_site

PRELOAD = ["clock.js", "resets.js"]
GPU = [
    "--use-angle=swiftshader", "--enable-unsafe-swiftshader", "--ignore-gpu-blocklist",
    "--enable-gpu-rasterization",
]
PAUSE = "[aria-label=Pace] button:last-child"


def reset_graphics(tab):
    """Returns every picture as it was before. The page gets no frames meanwhile, as if hidden."""
    before = tab.run("resets.pictures")
    assert len(before) == 6 and None not in before, f"the lake and five strips are {before}"
    tab.run("resets.watch")
    tab.send("Browser.crashGpuProcess")
    tab.wait_until(lambda: tab.run("resets.haveAllRecovered"), "every canvas is wiped and restored")
    return before


def expect_pictures(tab, time, expected, when):
    tab.run_until(time)
    found = tab.run("resets.pictures")
    assert found == expected, f"{when}, the pictures should be {expected}, and are {found}"


# Chromium gives up on a GPU that keeps crashing, so each browser has only two resets.
with open_site(1440, 880, preload=PRELOAD, flags=GPU) as tab:
    tab.wait_for(PAUSE)
    tab.run_until(15_000)
    tab.click(PAUSE)
    tab.run_until(15_100)
    at_15_seconds = reset_graphics(tab)
    expect_pictures(tab, 15_600, at_15_seconds, "during a pause")

    tab.click("[aria-label='See photo 2']")
    tab.run_until(15_700)
    expect_pictures(tab, 16_200, reset_graphics(tab), "with a photo open")

with open_site(1440, 880, preload=PRELOAD, flags=GPU) as tab:
    tab.wait_for(PAUSE)
    tab.run_until(14_500)
    reset_graphics(tab)
    expect_pictures(tab, 15_000, at_15_seconds, "as the race runs")

    tab.click(PAUSE)
    tab.resize(390, 800, pixel_ratio=2)
    is_wide = "() => document.querySelector('article canvas').width > 700"
    tab.wait_until(lambda: tab.run(is_wide), "the strips are printed at the new size")
    tab.run_until(15_100)
    expect_pictures(tab, 15_600, reset_graphics(tab), "after a change of size")
