#!/usr/bin/env python3
"""A tooltip comes for the pointer and the keyboard, and takes no click from the sheet."""
from browser import new_sheet, serve_site, skip_without_chromium
from controls import UNDO, copy_button, option
from tour import tour

# Each kind of control that has a tooltip, and something from each column.
CONTROLS = [
    option(0, "barrow_clerk"),  # This is closed.
    option(0, "hedge_doctor"),  # This is chosen.
    copy_button(0),
    option(1, "droving"),
    copy_button(2),
    option(3, "lockpicking"),  # This is open.
    option(4, "herb_lore"),  # This is closed for the party's sake.
    UNDO,
]

# Brings a control to the middle of the window, and waits, since a scroll hides a tooltip.
SCROLL_TO = """async selector => {
  const control = document.querySelector(selector);
  document.activeElement.blur();
  control.scrollIntoView({ block: "center", behavior: "instant" });
  for (const _ of [1, 2]) await new Promise(requestAnimationFrame);
  const box = control.getBoundingClientRect();
  return [control.dataset.tip, box.x + box.width / 2, box.y + box.height / 2];
}"""

# Each point on or near the tooltip at which a click would go somewhere else without it.
POINTS_TAKEN = """() => {
  const tooltip = document.querySelector("[role=tooltip]").closest(".floating-panel");
  const box = tooltip.getBoundingClientRect(), points = [];
  for (let x = box.left - 20; x < box.right + 20; x += 12) {
    for (let y = box.top - 20; y < box.bottom + 20; y += 6) points.push([x, y]);
  }
  const hits = points.map(point => document.elementFromPoint(...point));
  tooltip.style.visibility = "hidden";
  const taken = points.filter((point, at) => document.elementFromPoint(...point) != hits[at]);
  tooltip.style.visibility = "";
  return taken.length;
}"""


def check_tooltip(tab, control, by_pointer):
    tip, x, y = tab.call(SCROLL_TO, control)
    assert tip, f"{control} has no tooltip"
    if by_pointer:
        tab.send("Input.dispatchMouseEvent", type="mouseMoved", x=x, y=y)
    else:
        tab.send("Input.dispatchMouseEvent", type="mouseMoved", x=0, y=0)
        tab.send("Input.dispatchKeyEvent", type="keyDown", key="Shift")
        tab.call("selector => document.querySelector(selector).focus()", control)

    tab.expect('() => document.querySelector("[role=tooltip]")?.textContent', returns=tip)
    taken = tab.call(POINTS_TAKEN)
    assert taken == 0, f"“{tip}” takes the click at {taken} points"


def main():
    skip_without_chromium()
    with new_sheet(serve_site()) as tab:
        next(sight for sight in tour(tab) if sight == "options and copies that are closed")

        # Only the 80 options, three closed copies and Undo have one, so no kind is left out.
        assert tab.count("[data-tip]:enabled") == 80 + 3 + 1
        for width in [1400, 390]:
            tab.resize(width, 950)
            for control in CONTROLS:
                for by_pointer in [True, False]:
                    check_tooltip(tab, control, by_pointer)


main()
