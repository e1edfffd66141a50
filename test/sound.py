#!/usr/bin/env python3
"""A page test can't hear, so this records the browser's output. Times are in milliseconds from the
page's opening."""
from support.chromium import open_site

SOUND = ".controls > button"
ARRIVALS = [
    (577, "ping"), (887, "boom"), (1671, "boom"), (2908, "boom"), (2978, "ping"),
    (4584, "ping"), (4765, "boom"), (5580, "boom"), (6441, "ping"),
]
END = 6600


def record(presses_of_sound):
    """Returns a list of samples for each millisecond."""
    with open_site(600, 800, preload=["clock.js", "recorder.js"]) as tab:
        tab.wait_for(SOUND)
        for time in presses_of_sound:
            tab.run_until(time)
            tab.click(SOUND)
        tab.run_until(END)
        samples = tab.run("recorder.playBack", END)
    step = len(samples) // END
    return [samples[at : at + step] for at in range(0, len(samples), step)]


def loudness(tape, runner):
    """A ping swings to and fro within a millisecond, where a boom hardly moves."""
    if runner == "ping":
        return max(abs(a - 2 * b + c) for part in tape for a, b, c in zip(part, part[4:], part[8:]))
    return max(abs(sum(part)) / len(part) for part in tape)


def expect_heard(tape, arrivals):
    for time, runner in arrivals:
        before = loudness(tape[time - 50 : time], runner)
        after = loudness(tape[time : time + 50], runner)
        assert after > before + 0.05, f"the {runner} at {time} ms: {before:.3f}, then {after:.3f}"


def expect_silence(tape, start, end):
    noisy = [time for time in range(start, end) if any(tape[time])]
    assert not noisy, f"there's sound at {noisy[0]} ms"


tape = record([0])
expect_silence(tape, 0, 577)
expect_heard(tape, ARRIVALS)

# The boom that's sounding at 1 s dies away by itself, and nothing follows until Sound is on again.
tape = record([0, 1000, 5000])
expect_heard(tape, ARRIVALS[:2] + ARRIVALS[7:])
assert loudness(tape[1671:2000], "boom") < loudness(tape[1621:1671], "boom"), "a new boom started"
expect_silence(tape, 2000, 5580)
