"""Selectors for the sheet's controls, which don't depend on names, and how to fill in its form."""

FILL = ".fill"
UNDO = "[aria-label=Undo]"
PRINT = "nav button"


def obstacle(place):
    return f".obstacles li:nth-child({place + 1}) .obstacle"


def name_box(seat):
    return f"#character-{seat} input"


def option(seat, name):
    # A tooltip adds its own id to this attribute while it shows.
    return f"[aria-describedby~=note-{seat}-{name}]"


def copy_button(seat):
    return f"#character-{seat} .copy button"


def member(seat):
    return f".member:nth-child({seat + 1})"


def write_in(tab, name, *skills):
    tab.press("#add-obstacle", *(f"#own-{skill}" for skill in skills))
    tab.type("#own-name", name)
    tab.press("dialog .primary")
