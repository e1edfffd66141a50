#!/usr/bin/env python3
"""A pen on a slider is held back as a finger is. A page test has no pen, so this uses Chromium's."""
from support.chromium import open_site

SLIDER = "[aria-label=Ice]"
TIP_LINE = ".tip [aria-live]"


def state(tab):
    return tab.text_of(".controls label:nth-child(2) span").split(" ping")[0], tab.text_of(TIP_LINE)


def rest(tab, milliseconds):
    """Lets the page's timers run for just this long, however slow the machine is."""
    before = tab.run("() => performance.now()")
    tab.send("Emulation.setVirtualTimePolicy", policy="advance", budget=milliseconds)
    has_rested = lambda: tab.run("() => performance.now()") >= before + milliseconds - 1
    tab.wait_until(has_rested, f"{milliseconds} ms have passed")


with open_site(1440, 880, preload=["clock.js"]) as tab:
    tab.resize(1440, 880)
    tab.wait_for(SLIDER)
    tab.run_until(1000)
    tab.click(".tip button")
    tab.run_until(1020)
    untouched = ("Ice 20 cm", "Tip taken Boom by 0.168 s at the Mountain End")
    assert state(tab) == untouched, state(tab)

    track = tab.box_of(SLIDER)
    tab.send("Emulation.setVirtualTimePolicy", policy="pause")
    tab.send(
        "Input.dispatchMouseEvent",
        type="mousePressed", pointerType="pen", button="left", clickCount=1,
        x=track["x"] + 0.8 * track["width"], y=track["y"] + track["height"] / 2,
    )
    rest(tab, 290)
    assert state(tab) == untouched, f"before the pen has rested: {state(tab)}"
    rest(tab, 20)
    assert state(tab) == ("Ice 34 cm", "Called off The ice was changed."), state(tab)
