#!/usr/bin/env python3
"""A browser may repaint the page in a dark theme of its own, but the dots stay black. A page test
can neither turn such a theme on nor see what's behind a canvas, so this looks at screenshots."""
from support.chromium import open_site

DARK = {"name": "prefers-color-scheme", "value": "dark"}
HIGH_CONTRAST = {"name": "forced-colors", "value": "active"}

# Each has its media features, and whether the browser darkens light pages, as phones' browsers do.
THEMES = {
    "the usual theme": ([], False),
    "dark mode": ([DARK], False),
    "automatic darkening": ([DARK], True),
    "light high contrast": ([HIGH_CONTRAST], False),
    "dark high contrast": ([DARK, HIGH_CONTRAST], False),
}

with open_site(1440, 2000) as tab:
    tab.wait_for(".margin canvas")

    # Pause, so that the strips stay where they are.
    tab.click("[aria-label=Pace] button:last-child")
    tab.wait_for("[aria-label=Pace] button:last-child[aria-pressed=true]")
    for theme, (features, is_darkened) in THEMES.items():
        tab.send("Emulation.setAutoDarkModeOverride", enabled=is_darkened)
        tab.send("Emulation.setEmulatedMedia", features=features)
        for paper, ink in tab.shades_of("canvas"):
            assert paper > 0.2 and ink > 0.05, f"{theme}: {paper:.0%} paper and {ink:.0%} ink"
