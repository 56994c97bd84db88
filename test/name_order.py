#!/usr/bin/env python3
"""A typed name reads in its own direction, and moves nothing around it.

A page test reads text in the order written, so this asks Chromium where each letter is drawn.
"""
import random
import re

from browser import new_sheet, serve_site, skip_without_chromium
from controls import copy_button, member, name_box, option
from tour import tour

DANA, YOSSI, LAYLA, OMAR = "דנה", "יוסי", "ليلى", "عمر"

BLOCK_OF = """function block_of(element) {
  return getComputedStyle(element).display == "inline" ? block_of(element.parentElement) : element;
}"""

# Gives a line's visible characters as they're written, and as they're drawn from the left.
READ = r"""element => {
  """ + BLOCK_OF + r"""
  const letters = [], range = new Range();
  const walker = document.createTreeWalker(element, NodeFilter.SHOW_TEXT);
  element.style.whiteSpace = "nowrap";
  while (walker.nextNode()) {
    const parent = walker.currentNode.parentElement;
    if (!parent.checkVisibility() || block_of(parent) != element) continue;
    for (const found of walker.currentNode.data.matchAll(/[\p{L}\p{N}\p{P}\p{S}]/gu)) {
      range.setStart(walker.currentNode, found.index);
      range.setEnd(walker.currentNode, found.index + found[0].length);
      const box = range.getBoundingClientRect();
      letters.push({ letter: found[0], x: box.x + box.width / 2 });
    }
  }
  element.style.whiteSpace = "";
  return [letters, letters.toSorted((a, b) => a.x - b.x)].map(it => it.map(it => it.letter).join(""));
}"""

# Reads some text that has a paragraph to itself, and says which way that runs.
READ_ALONE = f"""(text, dir) => {{
  const paragraph = document.createElement("p");
  document.body.append(Object.assign(paragraph, {{ dir, textContent: text }}));
  const found = [...({READ})(paragraph), getComputedStyle(paragraph).direction];
  paragraph.remove();
  return found;
}}"""

# Reads each line and each tooltip that has more than English in it.
READ_PAGE = f"""() => {{
  {BLOCK_OF}
  const is_foreign = text => /[^ -~“”’]/.test(text);
  const all = [...document.body.querySelectorAll("*")].filter(it => it.checkVisibility());
  const texts = all.flatMap(it => [...it.childNodes]).filter(it => it instanceof Text);
  const lines = texts.filter(it => is_foreign(it.data)).map(it => block_of(it.parentElement));
  const tips = all.map(it => it.dataset.tip ?? "").filter(is_foreign);
  return [
    ...[...new Set(lines)].map({READ}),
    ...[...new Set(tips)].map(tip => ({READ_ALONE})(tip, "ltr").slice(0, 2)),
  ];
}}"""

READ_BOXES = """() => [...document.querySelectorAll("input")]
  .map(box => [box.value, getComputedStyle(box).direction])"""

# Each name is built round a word of its own, by which it's found in a line.
WORDS = [DANA, YOSSI, LAYLA, OMAR, "שער", "جسر", "Zoë", "٤٢"]
TRIMMINGS = ["", "", "!", " 2", "7 ", " (x)", "Al ", " בן", "؟", "\u200f", "\u200e"]

# Pasted text may start a direction that it never ends, or end one that it never started.
STRAYS = "\u202a\u202b\u202c\u202d\u202e\u2066\u2067\u2068\u2069\u2029\x85\x1c"


def odd_names(seed):
    dice = random.Random(seed)
    names = []
    for word in dice.sample(WORDS, len(WORDS)):
        stray = dice.choice(STRAYS) if dice.random() < 0.6 else ""
        before, after = dice.choice(TRIMMINGS), dice.choice(TRIMMINGS)
        names.append(dice.choice([f"{before}{stray}{word}", f"{word}{stray} של"]).strip() + after)

    # Every other sheet has namesakes.
    names[4] = names[4 - seed % 2]
    return [name.strip() for name in names]


def as_one_run(name):
    return re.sub("[\u2029\x85\x1c]", " ", re.sub("[\u2066-\u2069]", "", name))


def check_every_line(address, names):
    """From the left, a line is as written, except that each name is drawn as it would be alone."""
    with new_sheet(address) as tab:
        alone = dict(tab.call(READ_ALONE, as_one_run(name), "auto")[:2] for name in names)
        any_name = re.compile("|".join(map(re.escape, sorted(alone, key=len, reverse=True))))
        seen = set()
        for sight in tour(tab, names[:5], names[5:]):
            for media in ["print", "screen"]:
                tab.send("Emulation.setEmulatedMedia", media=media)
                for written, drawn in tab.call(READ_PAGE):
                    wanted = any_name.sub(lambda found: alone[found[0]], written)
                    assert drawn == wanted, f"{sight}: {ascii(drawn)} isn't {ascii(wanted)}"
                    seen.update(any_name.findall(written))

            for name, direction in tab.call(READ_BOXES):
                assert direction == tab.call(READ_ALONE, name, "auto")[2], f"{sight}: {ascii(name)}"

        assert seen == set(alone)


def check_line_under_door(address, first, second, wanted):
    with new_sheet(address) as tab:
        tab.type(name_box(0), first)
        tab.type(name_box(1), second)
        tab.press(option(0, "lockpicking"), copy_button(0), copy_button(0), member(1))
        for media in ["screen", "print"]:
            tab.send("Emulation.setEmulatedMedia", media=media)
            _, drawn = tab.call(f"() => ({READ})(document.querySelector('#note-door'))")
            assert drawn == wanted.replace(" ", ""), f"{media}: {ascii(drawn)}"


def main():
    skip_without_chromium()
    address = serve_site()
    for first, second in [(DANA, YOSSI), (LAYLA, OMAR)]:
        wanted = f"{first[::-1]}, {second[::-1]} (absent) and Isolde"
        check_line_under_door(address, first, second, wanted)

    wanted = f"{DANA[::-1]} (1), {DANA[::-1]} (2) (absent) and Isolde"
    check_line_under_door(address, DANA, DANA, wanted)
    for seed in range(12):
        check_every_line(address, odd_names(seed))


main()
