"""Selectors for the sheet's controls, which don't depend on the characters' names."""


def name_box(seat):
    return f"#character-{seat} input"


def option(seat, name):
    return f"[aria-describedby=note-{seat}-{name}]"


def copy_button(seat):
    return f"#character-{seat} .copy button"


def member(seat):
    return f".member:nth-child({seat + 1})"
