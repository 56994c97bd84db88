#!/usr/bin/env python3
"""The sheet, the names and the absences outlast a browser that's killed.

A page test can't kill its browser, so this drives one of its own, through the DevTools pipe.
"""
import tempfile
import time

from browser import serve_site, skip_without_chromium, tab_that_is_killed

ALL_THAT_IS_ENTERED = """
  [...document.querySelectorAll("[aria-checked=true], [aria-pressed=true]")].map(it => it.ariaLabel)
"""


def main():
    skip_without_chromium()
    address = serve_site()
    with tempfile.TemporaryDirectory(ignore_cleanup_errors=True) as profile:
        with tab_that_is_killed(profile, address) as tab:
            # Chromium puts a page's first save on disk after five seconds, and then one a minute.
            tab.evaluate('document.querySelector(".obstacle").click()')
            time.sleep(7)

            tab.evaluate('document.querySelector(".fill").click()')
            tab.evaluate('document.querySelector(".member").click()')
            tab.evaluate('document.querySelector("input").focus()')
            tab.send("Input.insertText", text="Meg")
            time.sleep(5)
            entered = tab.evaluate(ALL_THAT_IS_ENTERED)
            assert len(entered) == 2 + 15 + 1 and entered[-1] == "Mark Meg absent", entered

        with tab_that_is_killed(profile, address) as tab:
            tab.expect(ALL_THAT_IS_ENTERED, entered)


main()
