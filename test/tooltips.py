#!/usr/bin/env python3
"""A tooltip comes for the pointer and the keyboard, and takes no click from the sheet."""
from browser import new_sheet, serve_site, skip_without_chromium
from tour import tour

# Brings a control to the middle of the window, and waits, since a scroll hides a tooltip.
SCROLL_TO = """async place => {
  const control = document.querySelectorAll("[data-tip]:enabled")[place];
  document.activeElement.blur();
  control.scrollIntoView({ block: "center", behavior: "instant" });
  for (const _ of [1, 2]) await new Promise(requestAnimationFrame);
  const box = control.getBoundingClientRect();
  return [control.dataset.tip, box.x + box.width / 2, box.y + box.height / 2];
}"""

# Each point on or near the tooltip at which a click would go somewhere else without it.
POINTS_TAKEN = """() => {
  const tooltip = document.querySelector("[role=tooltip]").closest(".floating-panel");
  const box = tooltip.getBoundingClientRect(), points = [];
  for (let x = box.left - 20; x < box.right + 20; x += 12) {
    for (let y = box.top - 20; y < box.bottom + 20; y += 6) points.push([x, y]);
  }
  const hits = points.map(point => document.elementFromPoint(...point));
  tooltip.style.visibility = "hidden";
  const taken = points.filter((point, at) => document.elementFromPoint(...point) != hits[at]);
  tooltip.style.visibility = "";
  return taken.length;
}"""


def check_tooltip(tab, place, by_pointer):
    tip, x, y = tab.call(SCROLL_TO, place)
    if by_pointer:
        tab.send("Input.dispatchMouseEvent", type="mouseMoved", x=x, y=y)
    else:
        tab.send("Input.dispatchMouseEvent", type="mouseMoved", x=0, y=0)
        tab.send("Input.dispatchKeyEvent", type="keyDown", key="Shift")
        tab.call('place => document.querySelectorAll("[data-tip]:enabled")[place].focus()', place)

    tab.expect('document.querySelector("[role=tooltip]")?.textContent', tip)
    taken = tab.call(POINTS_TAKEN)
    assert taken == 0, f"“{tip}” takes the click at {taken} points"


def main():
    skip_without_chromium()
    with new_sheet(serve_site()) as tab:
        next(sight for sight in tour(tab) if sight == "options and copies that are closed")

        # Of the 80 options, three closed copies and Undo, this tries each kind and each column.
        tab.expect('document.querySelectorAll("[data-tip]:enabled").length', 84)
        for width in [1400, 390]:
            tab.resize(width, 950)
            for place in [0, 2, 16, 23, 50, 60, 75, 83]:
                for by_pointer in [True, False]:
                    check_tooltip(tab, place, by_pointer)


main()
