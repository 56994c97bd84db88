#!/usr/bin/env python3
"""A typed name reads in its own direction, and moves nothing around it.

A page test reads text in the order written, so this asks Chromium where each letter is drawn.
"""
from browser import new_sheet, serve_site, skip_without_chromium
from controls import copy_button, member, name_box, option

DANA, YOSSI, LAYLA, OMAR = "דנה", "יוסי", "ليلى", "عمر"

# Gives an element's visible characters as they're written, and as they're drawn from the left.
READ = r"""element => {
  const letters = [], range = new Range();
  const walker = document.createTreeWalker(element, NodeFilter.SHOW_TEXT);
  element.style.whiteSpace = "nowrap";
  while (walker.nextNode()) {
    for (const found of walker.currentNode.data.matchAll(/[\p{L}\p{N}\p{P}\p{S}]/gu)) {
      range.setStart(walker.currentNode, found.index);
      range.setEnd(walker.currentNode, found.index + found[0].length);
      const box = range.getBoundingClientRect();
      letters.push({ letter: found[0], x: box.x + box.width / 2 });
    }
  }
  element.style.whiteSpace = "";
  return [letters, letters.toSorted((a, b) => a.x - b.x)].map(it => it.map(it => it.letter).join(""));
}"""


def check_line_under_door(address, first, second, wanted):
    with new_sheet(address) as tab:
        tab.type(name_box(0), first)
        tab.type(name_box(1), second)
        tab.press(option(0, "lockpicking"), copy_button(0), copy_button(0), member(1))
        for media in ["screen", "print"]:
            tab.send("Emulation.setEmulatedMedia", media=media)
            _, drawn = tab.call(f"() => ({READ})(document.querySelector('#note-door'))")
            assert drawn == wanted.replace(" ", ""), f"{media}: {ascii(drawn)}"


def main():
    skip_without_chromium()
    address = serve_site()
    for first, second in [(DANA, YOSSI), (LAYLA, OMAR)]:
        wanted = f"{first[::-1]}, {second[::-1]} (absent) and Isolde"
        check_line_under_door(address, first, second, wanted)

    wanted = f"{DANA[::-1]} (1), {DANA[::-1]} (2) (absent) and Isolde"
    check_line_under_door(address, DANA, DANA, wanted)


main()
