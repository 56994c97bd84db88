#!/usr/bin/env python3
"""In a high-contrast theme, light or dark, every mark that says something is plain to see.

A page test can't force colors, so this has Chromium do it, and looks at the pixels.
"""
from browser import new_sheet, serve_site, skip_without_chromium
from controls import copy_button, member, option

# This is WCAG's least contrast for text.
PLAIN = 4.5

BRING_INTO_SIGHT = """selector => {
  const element = document.querySelector(selector);
  element.scrollIntoView({ block: "center", behavior: "instant" });
  const { x, y, width, height } = element.getBoundingClientRect();
  return { x: x + scrollX, y: y + scrollY, width, height, scale: 1 };
}"""

# Gives each row of a PNG, as its pixels' relative luminance.
DECODE = """async png => {
  const image = await createImageBitmap(new Blob([Uint8Array.from(atob(png), c => c.charCodeAt())]));
  const canvas = new OffscreenCanvas(image.width, image.height).getContext("2d");
  canvas.drawImage(image, 0, 0);
  const { data, width, height } = canvas.getImageData(0, 0, image.width, image.height);
  const light = at => ((data[at] / 255 + 0.055) / 1.055) ** 2.4;
  const luminance = at => 0.2126 * light(at) + 0.7152 * light(at + 1) + 0.0722 * light(at + 2);
  return Array.from({ length: height }, (_, y) =>
    Array.from({ length: width }, (_, x) => +luminance(4 * (y * width + x)).toFixed(3)));
}"""


def set_theme(tab, theme):
    features = {"prefers-reduced-motion": "reduce"}
    if theme:
        features |= {"forced-colors": "active", "prefers-color-scheme": theme}
    tab.send(
        "Emulation.setEmulatedMedia",
        features=[{"name": name, "value": value} for name, value in features.items()],
    )


def picture(tab, selector):
    clip = tab.call(BRING_INTO_SIGHT, selector)
    return tab.call(DECODE, tab.send("Page.captureScreenshot", clip=clip)["data"])


def contrast(one, other):
    return (max(one, other) + 0.05) / (min(one, other) + 0.05)


def ink_of(tab, theme, selector):
    """Whether each pixel stands out from the theme's background."""
    background = {"light": 1, "dark": 0}[theme]
    return [[contrast(it, background) >= PLAIN for it in row] for row in picture(tab, selector)]


def is_struck_out(tab, theme, selector):
    """Whether an unbroken line, longer than any word's letters make, runs through the middle."""
    rows = ink_of(tab, theme, selector)
    middle = rows[len(rows) // 4 : -len(rows) // 4]
    return any(bytes([True] * 50) in bytes(row) for row in middle)


def dots_filled(tab, theme):
    dots = [ink_of(tab, theme, f"#pips-door > :nth-child({place})") for place in [1, 2]]
    return sum(rows[len(rows) // 2][len(rows) // 2] for rows in dots)


def check_lockpickers(address, theme):
    with new_sheet(address) as tab:
        set_theme(tab, theme)
        tab.press(option(0, "lockpicking"))
        closed = ["barrow_clerk", "fen_pilot", "hedge_doctor", "well_digger"]
        for calling in closed + ["latchwright", "roofrunner"]:
            is_struck = is_struck_out(tab, theme, f"{option(0, calling)} .title")
            assert is_struck == (calling in closed), f"{theme}: the line through {calling}"

        assert dots_filled(tab, theme) == 1
        tab.press(copy_button(0))
        assert dots_filled(tab, theme) == 2
        tab.press(member(1))
        assert dots_filled(tab, theme) == 1
        assert sum(map(sum, ink_of(tab, theme, f"{member(1)} .name"))) >= 50

        # The tick's tail is outside its box.
        tick = ink_of(tab, theme, f"{option(0, 'lockpicking')} .tick-box")
        assert any(any(row[-3:]) for row in tick)


def check_closed_copy(address, theme):
    with new_sheet(address) as tab:
        set_theme(tab, theme)
        tab.press(option(0, "hedge_doctor"), copy_button(0))
        assert not is_struck_out(tab, theme, copy_button(0))
        tab.press(copy_button(0))
        assert is_struck_out(tab, theme, copy_button(0))
        lines = "[...document.querySelector('.copy').children].map(it => it.innerText)"
        tab.expect(lines, ["Copy to Bram", "Leaves the door short"])


def main():
    skip_without_chromium()
    address = serve_site()
    for theme in ["light", "dark"]:
        check_lockpickers(address, theme)
        check_closed_copy(address, theme)


main()
