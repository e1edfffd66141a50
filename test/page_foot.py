#!/usr/bin/env python3
"""A page test's wheel stops short of the foot of a long margin, so this turns a real one. Times are
in milliseconds from the page's opening."""
from support.chromium import open_site

WIDTH, HEIGHT = 1440, 880


def scroll_to_foot(tab):
    def turn_wheel():
        tab.send("Input.dispatchMouseEvent", type="mouseWheel", x=300, y=300, deltaX=0, deltaY=5000)
        return abs(tab.box_of("html")["bottom"] - HEIGHT) < 1

    tab.wait_until(turn_wheel, "the wheel reaches the foot")


with open_site(WIDTH, HEIGHT, preload=["clock.js"]) as tab:
    tab.resize(WIDTH, HEIGHT)
    tab.wait_for("#column-title")
    tab.run_until(20_000)

    # The reader goes to the foot again midway, in case the page has grown.
    for start, end in [(20_000, 60_000), (60_000, 90_000)]:
        scroll_to_foot(tab)
        assert tab.box_of("article:last-child")["bottom"] <= HEIGHT, "a strip is out of reach"
        top = tab.box_of("#column-title")["top"]
        for time in range(start, end, 1000):
            tab.run_until(time + 1000)
            stray = tab.box_of("#column-title")["top"] - top
            assert abs(stray) <= 1, f"the column is {stray} pixels off at {time + 1000} ms"
