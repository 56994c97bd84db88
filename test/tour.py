"""Takes a new sheet through each kind of thing that the page can show, for scripts that look at it."""
from controls import copy_button, member, name_box, option, write_in


def tour(tab, names=(), obstacles=("Toll bridge", "Vault lock", "Old wall")):
    """Yields the name of each sight, once the page shows it."""

    def sight(name, selector):
        tab.wait_for(selector)
        return name

    for seat, name in enumerate(names):
        tab.type(name_box(seat), name)
    for name, skill in zip(obstacles, ["lockpicking", "lockpicking", "wallbreaking"]):
        write_in(tab, name, skill)
    last_obstacle = ".obstacles li:last-child .obstacle"
    tab.press(last_obstacle)

    tab.press(".own-tools button", "#own-lockpicking", "dialog .primary")
    yield sight("the form, with a mistake", "#own-refusal:not(:empty)")
    tab.press("#own-ropework")
    yield sight("the form, with a tick", "dialog [aria-checked=true]")
    tab.press("dialog footer button")

    tab.press(*(option(0, it) for it in ["hedge_doctor", "droving", "grave_manners"]))
    tab.press(copy_button(0), copy_button(0))
    yield sight("options and copies that are closed", ".copy.for-the-party")
    tab.press(copy_button(0))

    # A toast stays for as long as it has the focus.
    tab.call('() => document.querySelector(".toast button").focus()')
    yield sight("a closed copy's whole reason", ".toast")
    tab.press(".toast button")

    tab.press(*(option(3, it) for it in ["latchwright", "lockpicking", "quillcraft"]))
    tab.press(copy_button(3), member(0), member(3))
    yield sight("a ready party with two absent", ".clerk.ready")
    tab.press(member(4))
    yield sight("a short-handed party", ".clerk.short-handed")
    tab.press(last_obstacle)
    yield sight("an impossible party", ".circled")
