#!/usr/bin/env python3
"""All text grows with the browser's font size, and still fits.

A page test can't change that setting, so this has Chromium do it.
"""
from browser import new_sheet, serve_site, skip_without_chromium
from tour import tour

FONT_SIZES = """selector => [...document.querySelectorAll(selector)]
  .map(it => parseFloat(getComputedStyle(it).fontSize))"""

# The labels of the clerk's buttons that are out of the window, or under something else.
TOOLS_OUT_OF_REACH = """() => [...document.querySelectorAll(".tools button")].filter(button => {
  const box = button.getBoundingClientRect();
  return !button.contains(document.elementFromPoint(box.x + box.width / 2, box.y + box.height / 2));
}).map(button => button.ariaLabel ?? button.textContent)"""

SCROLLS_SIDEWAYS = "() => document.documentElement.scrollWidth > document.documentElement.clientWidth"

# Each element that shows words of its own.
WORDED = """[...document.body.querySelectorAll("*")].filter(it => it.checkVisibility() &&
  (it.matches("input") || [...it.childNodes].some(it => it instanceof Text && it.data.trim())))"""

ALL_SIZES = f"""() => {WORDED}
  .map(it => [
    `${{it.textContent}} (${{it.tagName}} in ${{it.parentElement.className}})`,
    parseFloat(getComputedStyle(it).fontSize),
  ])"""

# Words that stick out of what they're in, or that lie over other words or over a drawing. What
# floats above the sheet, or stays put while it scrolls, is compared only with itself.
MISFITS = """() => {
  const found = [], pieces = [], range = new Range();
  const floating = ".clerk, .character > header, .toast, dialog";
  const worded = """ + WORDED + """;
  for (const element of [...worded, ...document.querySelectorAll(".tick-box, .pip")]) {
    const texts = [...element.childNodes].filter(it => it instanceof Text && it.data.trim());
    const lines = texts.flatMap(text => (range.selectNode(text), [...range.getClientRects()]));
    const holder = element.closest(`button, li, .character, .sheet, ${floating}`);
    const frame = holder.getBoundingClientRect(), layer = element.closest(floating);

    // A long reason is cut short on purpose.
    const reason = element.closest(".option small"), owner = reason ?? element;
    for (const box of texts.length && !reason ? lines : [owner.getBoundingClientRect()]) {
      const name = element.textContent || element.tagName;
      if (box.left < frame.left - 1 || box.right > frame.right + 1) found.push(`${name} sticks out`);
      if (box.width) pieces.push({ owner, layer, box, name });
    }
  }

  // A line's box is taller than its letters.
  const middle = box => box.y + box.height / 2;
  for (const [at, one] of pieces.entries()) {
    for (const other of pieces.slice(at + 1)) {
      const [a, b] = [one.box, other.box];
      if (one.owner != other.owner && one.layer == other.layer
          && Math.min(a.right, b.right) - Math.max(a.left, b.left) > 1
          && Math.abs(middle(a) - middle(b)) < 0.35 * (a.height + b.height)) {
        found.push(`${one.name} lies over ${other.name}`);
      }
    }
  }
  return found;
}"""

# The line through a closed option is drawn once in each of its title's boxes, so a title that
# takes two lines needs two.
LINES_NOT_STRUCK = """() => [...document.querySelectorAll(".option.closed .title")].filter(title => {
  const range = new Range();
  range.selectNodeContents(title);
  return range.getClientRects().length > title.getClientRects().length;
}).map(title => `${title.textContent} isn't struck out`)"""


def set_font_size(tab, size):
    tab.send("Page.setFontSizes", fontSizes={"standard": size})
    tab.expect("() => getComputedStyle(document.documentElement).fontSize", returns=f"{size}px")


def check_new_sheet(address, width):
    with new_sheet(address) as tab:
        tab.resize(width, 800)
        lines = ".fill, #add-obstacle, .cover p, .bylaws b"
        usual = tab.call(FONT_SIZES, lines)
        set_font_size(tab, 24)
        assert tab.call(FONT_SIZES, ".option .title") == [24] * 80, "the options' names stay small"
        assert max(tab.call(FONT_SIZES, ".option small")) < 24
        assert len(usual) == 15 and tab.call(FONT_SIZES, lines) == [1.5 * it for it in usual]
        assert not tab.call(SCROLLS_SIDEWAYS)
        assert tab.call(TOOLS_OUT_OF_REACH) == []


def check_every_sight(address, names):
    with new_sheet(address) as tab:
        features = [{"name": "prefers-reduced-motion", "value": "reduce"}]
        tab.send("Emulation.setEmulatedMedia", features=features)
        faults = set()
        for _ in tour(tab, names):
            for width in [320, 390, 500, 800, 1000, 1400, 1500, 1920]:
                tab.resize(width, 800)
                set_font_size(tab, 16)
                usual = dict(tab.call(ALL_SIZES))
                for size in [20, 24]:
                    set_font_size(tab, size)
                    found = tab.call(MISFITS) + tab.call(LINES_NOT_STRUCK)
                    if tab.call(SCROLLS_SIDEWAYS):
                        found.append("the page scrolls sideways")
                    for words, grown in dict(tab.call(ALL_SIZES)).items():
                        if words in usual and grown < 0.95 * usual[words] * size / 16:
                            found.append(f"{words} stays small")
                    faults.update(f"at {size} px and {width} wide, {fault}" for fault in found)

        assert not faults, "\n".join(sorted(faults))


def main():
    skip_without_chromium()
    address = serve_site()
    for width in [1400, 390]:
        check_new_sheet(address, width)
    for names in [[], ["W" * 20, "W" * 20, "Bartholomew the Bold", "Al", "Al"]]:
        check_every_sight(address, names)


main()
