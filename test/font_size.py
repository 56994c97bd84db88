#!/usr/bin/env python3
"""All text grows with the browser's font size, and still fits.

A page test can't change that setting, so this has Chromium do it.
"""
from browser import new_sheet, serve_site, skip_without_chromium

FONT_SIZES = """selector => [...document.querySelectorAll(selector)]
  .map(it => parseFloat(getComputedStyle(it).fontSize))"""

# The labels of the clerk's buttons that are out of the window, or under something else.
TOOLS_OUT_OF_REACH = """() => [...document.querySelectorAll(".tools button")].filter(button => {
  const box = button.getBoundingClientRect();
  return !button.contains(document.elementFromPoint(box.x + box.width / 2, box.y + box.height / 2));
}).map(button => button.ariaLabel ?? button.textContent)"""

SCROLLS_SIDEWAYS = "() => document.documentElement.scrollWidth > document.documentElement.clientWidth"


def set_font_size(tab, size):
    tab.send("Page.setFontSizes", fontSizes={"standard": size})
    tab.expect("getComputedStyle(document.documentElement).fontSize", f"{size}px")


def check_new_sheet(address, width):
    with new_sheet(address) as tab:
        tab.resize(width, 800)
        lines = ".fill, #add-obstacle, .cover p, .bylaws b"
        usual = tab.call(FONT_SIZES, lines)
        set_font_size(tab, 24)
        assert tab.call(FONT_SIZES, ".option .title") == [24] * 80, "the options' names stay small"
        assert max(tab.call(FONT_SIZES, ".option small")) < 24
        assert len(usual) == 15 and tab.call(FONT_SIZES, lines) == [1.5 * it for it in usual]
        assert not tab.call(SCROLLS_SIDEWAYS)
        assert tab.call(TOOLS_OUT_OF_REACH) == []


def main():
    skip_without_chromium()
    address = serve_site()
    for width in [1400, 390]:
        check_new_sheet(address, width)


main()
