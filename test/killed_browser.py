#!/usr/bin/env python3
"""The sheet, the names and the absences outlast a browser that's killed.

A page test can't kill its browser, so this drives one of its own, through the DevTools pipe.
"""
import time

from browser import new_profile, open_sheet, serve_site, skip_without_chromium
from controls import FILL, member, name_box, obstacle

ALL_THAT_IS_ENTERED = """() =>
  [...document.querySelectorAll("[aria-checked=true], [aria-pressed=true]")].map(it => it.ariaLabel)
"""


def main():
    skip_without_chromium()
    address = serve_site()
    with new_profile() as profile:
        with open_sheet(address, profile) as tab:
            # Chromium puts a page's first save on disk after five seconds, and then one a minute.
            tab.press(obstacle(0))
            time.sleep(7)

            tab.press(FILL, member(0))
            tab.type(name_box(0), "Meg")
            time.sleep(5)
            entered = tab.call(ALL_THAT_IS_ENTERED)
            assert len(entered) == 2 + 15 + 1 and entered[-1] == "Mark Meg absent", entered
            tab.kill_browser()

        with open_sheet(address, profile) as tab:
            tab.expect(ALL_THAT_IS_ENTERED, returns=entered)


main()
