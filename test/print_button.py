#!/usr/bin/env python3
"""Print asks the browser to print, once, and gives Undo no step.

A page test can't see that request, so this listens for it in Chromium.
"""
from browser import new_sheet, serve_site, skip_without_chromium
from controls import PRINT, UNDO


def main():
    skip_without_chromium()
    with new_sheet(serve_site()) as tab:
        tab.call("() => { window.requests = 0; window.print = () => requests++ }")
        tab.press(PRINT)
        assert tab.call("() => requests") == 1
        assert tab.count(f"{UNDO}:disabled") == 1


main()
