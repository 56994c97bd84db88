#!/usr/bin/env python3
"""No press takes over half a second, even on the sheets that are hardest to search.

This counts the page's own processor time. Other work on the machine can only add to that, so a sheet
gets the best of three tries, each in a new browser.
"""
import json
import tempfile

from browser import serve_site, skip_without_chromium, tab_that_is_killed

SKILLS = dict(
    D="droving", G="grave_manners", H="herb_lore", L="lockpicking", Q="quillcraft",
    R="ropework", S="salt_warding", T="soft_tread", B="wallbreaking", W="wayfinding",
)

# These were found by changing sheets at random, and keeping whichever made the search longer. Each
# has the skills of six own obstacles, the places of the obstacles to tick, and the choices to make.
SHEETS = [
    ("ST GRB LQ QB HRT GHL", [8, 4, 2, 12, 10, 11, 7, 1, 3, 0, 5, 13, 9, 14, 15, 6], []),
    ("GHS RS LQ HLQ GSB QB", [8, 4, 1, 6, 5, 9, 12, 15, 3, 0, 14, 2, 13, 10, 7, 11], []),
    ("DQ GLT GLS DT R DTW", [2, 0, 13, 10, 3, 14, 4, 8, 5, 9, 1, 12, 6, 11, 15, 7], []),
    (
        "DG GLR DBW DTB GT DQT",
        [3, 10, 8, 7, 5, 12, 14, 1, 9, 13, 15, 2, 0, 11, 6, 4],
        ["Wayfinding for Odo", "Wayfinding for Isolde"],
    ),
]

OPEN_COPY = ".copy button:not([aria-disabled=true])"


def seconds_worked(tab):
    metrics = tab.send("Performance.getMetrics")["metrics"]
    return next(metric["value"] for metric in metrics if metric["name"] == "TaskDuration")


def press(tab, selector, place=0):
    before = seconds_worked(tab)
    was_pressed = tab.evaluate(
        f"""(async () => {{
          document.querySelectorAll({json.dumps(selector)})[{place}].click();
          await new Promise(done => setTimeout(done));
          return document.body.offsetHeight > 0;
        }})()"""
    )
    seconds = seconds_worked(tab) - before
    assert was_pressed is True, f"there's no {selector}"
    assert seconds > 0
    tab.slowest = max(tab.slowest, (seconds, selector, place))


def play(tab, own, order, choices):
    tab.slowest = (0,)
    tab.send("Performance.enable", timeDomain="threadTicks")
    for place in range(3):
        press(tab, ".obstacle", place)
    for choice in choices:
        press(tab, f'[aria-label="{choice}"]')

    for at, letters in enumerate(own.split()):
        press(tab, "#add-obstacle")
        tab.send("Input.insertText", text=letters)
        for letter in letters:
            press(tab, f"#own-{SKILLS[letter]}")
        press(tab, "dialog .primary")
        press(tab, ".obstacle", 10 + at)

    # The clerk fills in each sheet that she can, and a character is copied. Both are undone.
    for place in order:
        press(tab, ".obstacle", place)
        if not tab.evaluate('document.querySelector(".fill").disabled'):
            press(tab, ".fill")
            press(tab, "[aria-label=Undo]")
        if tab.evaluate(f"document.querySelector({json.dumps(OPEN_COPY)}) != null"):
            press(tab, OPEN_COPY)
            press(tab, "[aria-label=Undo]")

    tab.expect('document.querySelectorAll(".obstacle[aria-checked=true]").length', 16)


def slowest_press(address, sheet):
    with tempfile.TemporaryDirectory(ignore_cleanup_errors=True) as profile:
        with tab_that_is_killed(profile, address) as tab:
            play(tab, *sheet)
            print(sheet[0], tab.slowest)
            return tab.slowest[0]


def main():
    skip_without_chromium()
    address = serve_site()
    for sheet in SHEETS:
        assert any(slowest_press(address, sheet) <= 0.5 for _ in range(3)), "a press is too slow"


main()
