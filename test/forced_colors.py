#!/usr/bin/env python3
"""In a high-contrast theme, light or dark, every mark that says something is plain to see.

A page test can't force colors, so this has Chromium do it, and looks at the pixels.
"""
from browser import new_sheet, serve_site, skip_without_chromium
from controls import copy_button, member, option
from tour import tour

# This is WCAG's least contrast for text.
PLAIN = 4.5

BRING_INTO_SIGHT = """selector => {
  const element = document.querySelector(selector);
  element.scrollIntoView({ block: "center", behavior: "instant" });
  const { x, y, width, height } = element.getBoundingClientRect();
  return { x: x + scrollX, y: y + scrollY, width, height, scale: 1 };
}"""

# Gives each row of a PNG, as its pixels' relative luminance.
DECODE = """async png => {
  const image = await createImageBitmap(new Blob([Uint8Array.from(atob(png), c => c.charCodeAt())]));
  const canvas = new OffscreenCanvas(image.width, image.height).getContext("2d");
  canvas.drawImage(image, 0, 0);
  const { data, width, height } = canvas.getImageData(0, 0, image.width, image.height);
  const light = at => ((data[at] / 255 + 0.055) / 1.055) ** 2.4;
  const luminance = at => 0.2126 * light(at) + 0.7152 * light(at + 1) + 0.0722 * light(at + 2);
  return Array.from({ length: height }, (_, y) =>
    Array.from({ length: width }, (_, x) => +luminance(4 * (y * width + x)).toFixed(3)));
}"""

# A class that comes or goes on an element is how the page shows a state.
WATCH_FOR_STATES = """() => {
  window.states = new Set();
  new MutationObserver(changes => {
    for (const { target, oldValue } of changes) {
      const before = new Set(oldValue?.split(" "));
      for (const state of before.symmetricDifference(new Set(target.classList))) states.add(state);
    }
  }).observe(document.body, { subtree: true, attributeFilter: ["class"], attributeOldValue: true });
}"""

# Lists each thing that draws words or lines, and each state that's shown, with a selector for it.
# Things are of one kind if they, and all that they're in, have the same tags, classes and states.
LIST_MARKS = """() => {
  const up = it => it == document.body ? [] : [...up(it.parentElement), it];
  const place = it => `:nth-child(${[...it.parentElement.children].indexOf(it) + 1})`;
  const sort = it => [it.tagName, ...it.classList, it.ariaChecked, it.ariaPressed, it.disabled];
  const has_words = it => [...it.childNodes].some(it => it instanceof Text && it.data.trim());
  const top = document.querySelector("dialog") ?? document.body;
  return [...top.querySelectorAll("*")].filter(it => it.checkVisibility()).flatMap(it => {
    const selector = ["body", ...up(it).map(place)].join(" > ");
    const kind = its => its.map(it => sort(it).filter(Boolean).join(".")).join(" ");
    const is_drawn = has_words(it) || it.matches("svg, .tick-box *, .pip, input");
    const shown = [...it.classList].filter(name => states.has(name));
    return [
      ...(is_drawn ? [[kind(up(it).slice(-3)), selector, null]] : []),
      ...shown.map(state => [`${state} on ${kind([it])}`, selector, state]),
    ];
  });
}"""

# Takes away a state, or else the whole element. A second call puts it back.
TOGGLE = """(selector, state) => {
  const element = document.querySelector(selector);
  if (state) element.classList.toggle(state);
  else element.style.visibility = element.style.visibility ? "" : "hidden";
}"""


def set_theme(tab, theme):
    features = {"prefers-reduced-motion": "reduce"}
    if theme:
        features |= {"forced-colors": "active", "prefers-color-scheme": theme}
    tab.send(
        "Emulation.setEmulatedMedia",
        features=[{"name": name, "value": value} for name, value in features.items()],
    )
    tab.expect('() => matchMedia("(forced-colors: active)").matches', returns=theme is not None)
    tab.call("async () => { for (const _ of [1, 2]) await new Promise(requestAnimationFrame) }")


def picture(tab, clip):
    return tab.call(DECODE, tab.send("Page.captureScreenshot", clip=clip)["data"])


def contrast(one, other):
    return (max(one, other) + 0.05) / (min(one, other) + 0.05)


def ink_in(rows, theme):
    """Whether each pixel stands out from the theme's background."""
    background = {"light": 1, "dark": 0}[theme]
    return [[contrast(it, background) >= PLAIN for it in row] for row in rows]


def ink_of(tab, theme, selector):
    return ink_in(picture(tab, tab.call(BRING_INTO_SIGHT, selector)), theme)


def is_struck_out(tab, theme, selector):
    """Whether an unbroken line, longer than any word's letters make, runs through the middle."""
    rows = ink_of(tab, theme, selector)
    middle = rows[len(rows) // 4 : -len(rows) // 4]
    return any(bytes([True] * 50) in bytes(row) for row in middle)


def dots_filled(tab, theme):
    dots = [ink_of(tab, theme, f"#pips-door > :nth-child({place})") for place in [1, 2]]
    return sum(rows[len(rows) // 2][len(rows) // 2] for rows in dots)


def check_lockpickers(address, theme):
    with new_sheet(address) as tab:
        set_theme(tab, theme)
        tab.press(option(0, "lockpicking"))
        closed = ["barrow_clerk", "fen_pilot", "hedge_doctor", "well_digger"]
        for calling in closed + ["latchwright", "roofrunner"]:
            is_struck = is_struck_out(tab, theme, f"{option(0, calling)} .title")
            assert is_struck == (calling in closed), f"{theme}: the line through {calling}"

        assert dots_filled(tab, theme) == 1
        tab.press(copy_button(0))
        assert dots_filled(tab, theme) == 2
        tab.press(member(1))
        assert dots_filled(tab, theme) == 1
        assert sum(map(sum, ink_of(tab, theme, f"{member(1)} .name"))) >= 50

        # The tick's tail is outside its box.
        tick = ink_of(tab, theme, f"{option(0, 'lockpicking')} .tick-box")
        assert any(any(row[-3:]) for row in tick)


def check_closed_copy(address, theme):
    with new_sheet(address) as tab:
        set_theme(tab, theme)
        tab.press(option(0, "hedge_doctor"), copy_button(0))
        assert not is_struck_out(tab, theme, copy_button(0))
        tab.press(copy_button(0))
        assert is_struck_out(tab, theme, copy_button(0))
        lines = "() => [...document.querySelector('.copy').children].map(it => it.innerText)"
        tab.expect(lines, returns=["Copy to Bram", "Leaves the door short"])


def without_and_with(tab, selector, state):
    """The mark's own picture is second, since until it's redrawn it may keep a color that it had."""
    clip = tab.call(BRING_INTO_SIGHT, selector)
    for _ in range(2):
        tab.call(TOGGLE, selector, state)
        yield picture(tab, clip)


def is_lost(tab, theme, selector, state):
    """Whether a mark shows in the usual colors, but adds no ink to speak of in the theme."""
    bare, marked = (ink_in(rows, theme) for rows in without_and_with(tab, selector, state))
    if sum(map(sum, marked)) - sum(map(sum, bare)) >= 4:
        return False

    set_theme(tab, None)
    bare, marked = without_and_with(tab, selector, state)
    set_theme(tab, theme)
    return marked != bare


def check_every_mark(address, theme):
    with new_sheet(address) as tab:
        set_theme(tab, theme)
        tab.call(WATCH_FOR_STATES)
        seen, faint = set(), []
        for _ in tour(tab):
            for kind, selector, state in tab.call(LIST_MARKS):
                if kind not in seen and is_lost(tab, theme, selector, state):
                    faint.append(kind)
                seen.add(kind)

        assert not faint, f"{theme}: these are hard to see:\n" + "\n".join(faint)
        for state in ["closed", "for-the-party", "circled", "blamed", "one-too-many", "filled"]:
            assert any(kind.startswith(f"{state} on ") for kind in seen), state


def main():
    skip_without_chromium()
    address = serve_site()
    for theme in ["light", "dark"]:
        check_lockpickers(address, theme)
        check_closed_copy(address, theme)
        check_every_mark(address, theme)


main()
