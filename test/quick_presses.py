#!/usr/bin/env python3
"""No press takes over half a second, even on the sheets that are hardest to search.

This counts the page's own processor time. Other work on the machine can only add to that, so a sheet
gets the best of three tries, each in a new browser.
"""
from browser import Tab, new_sheet, serve_site, skip_without_chromium
from controls import FILL, UNDO, obstacle, option, write_in

SKILLS = dict(
    D="droving", G="grave_manners", H="herb_lore", L="lockpicking", Q="quillcraft",
    R="ropework", S="salt_warding", T="soft_tread", B="wallbreaking", W="wayfinding",
)

# These were found by changing sheets at random, and keeping whichever made the search longer. Each
# has the skills of six own obstacles, the places of the obstacles to tick, and the choices to make.
SHEETS = [
    ("ST GRB LQ QB HRT GHL", [8, 4, 2, 12, 10, 11, 7, 1, 3, 0, 5, 13, 9, 14, 15, 6], []),
    ("GHS RS LQ HLQ GSB QB", [8, 4, 1, 6, 5, 9, 12, 15, 3, 0, 14, 2, 13, 10, 7, 11], []),
    ("DQ GLT GLS DT R DTW", [2, 0, 13, 10, 3, 14, 4, 8, 5, 9, 1, 12, 6, 11, 15, 7], []),
    (
        "DG GLR DBW DTB GT DQT",
        [3, 10, 8, 7, 5, 12, 14, 1, 9, 13, 15, 2, 0, 11, 6, 4],
        [option(1, "wayfinding"), option(2, "wayfinding")],
    ),
]

OPEN_COPY = ".copy button:not([aria-disabled=true])"


class TimedTab(Tab):
    """Remembers which press took the longest."""

    slowest = (0,)

    def open(self, address):
        super().open(address)
        self.send("Performance.enable", timeDomain="threadTicks")

    def seconds_worked(self):
        metrics = self.send("Performance.getMetrics")["metrics"]
        return next(metric["value"] for metric in metrics if metric["name"] == "TaskDuration")

    def press(self, *selectors):
        for selector in selectors:
            before = self.seconds_worked()
            super().press(selector)
            seconds = self.seconds_worked() - before
            assert seconds > 0
            self.slowest = max(self.slowest, (seconds, selector))


def play(tab, own, order, choices):
    tab.press(obstacle(0), obstacle(1), obstacle(2), *choices)
    for at, letters in enumerate(own.split()):
        write_in(tab, letters, *(SKILLS[letter] for letter in letters))
        tab.press(obstacle(10 + at))

    # The clerk fills in each sheet that she can, and a character is copied. Both are undone.
    for place in order:
        tab.press(obstacle(place))
        if tab.count(f"{FILL}:enabled"):
            tab.press(FILL, UNDO)
        if tab.count(OPEN_COPY):
            tab.press(OPEN_COPY, UNDO)

    assert tab.count(".obstacle[aria-checked=true]") == 16


def slowest_press(address, sheet):
    with new_sheet(address, TimedTab) as tab:
        play(tab, *sheet)
        print(sheet[0], tab.slowest)
        return tab.slowest[0]


def main():
    skip_without_chromium()
    address = serve_site()
    for sheet in SHEETS:
        assert any(slowest_press(address, sheet) <= 0.5 for _ in range(3)), "a press is too slow"


main()
