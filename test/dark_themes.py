#!/usr/bin/env python3
"""A browser may repaint the page in a dark theme of its own, but the dots stay black. A page test
can neither turn such a theme on nor see what's behind a canvas, so this looks at screenshots."""
from support.chromium import open_site

DARK = {"name": "prefers-color-scheme", "value": "dark"}
HIGH_CONTRAST = {"name": "forced-colors", "value": "active"}

with open_site(1440, 2000) as tab:
    tab.wait_for(".margin canvas")
    tab.send("Emulation.setEmulatedMedia", features=[DARK, HIGH_CONTRAST])
    [(paper, ink)] = tab.shades_of("#lake")
    assert paper > 0.2 and ink > 0.05, f"the lake is {paper:.0%} paper and {ink:.0%} ink"
