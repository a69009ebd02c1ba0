#!/usr/bin/env python3
"""Drags each kind of handle with the mouse's right button, which a page test can't hold down."""
from chromium import open_page, wait_until

# Each is held at its middle, or for the slider at its thumb, which is this far across.
HANDLES = {".limit.ceiling": 0.5, ".limit.noise span": 0.5, "#point-2 .knob": 0.5, ".attack input": 0.36}

SHOWN = """[document.querySelector('polyline.curve').getAttribute('points'),
  ...[...document.querySelectorAll('.lag h2, .limit')].map(it => it.textContent)]"""


def can_undo(page):
    return page.run("!document.querySelector('[aria-label=Undo]').disabled")


def drag(page, selector, button):
    """Returns the settings that were showing just before the button was let go."""
    box = page.run(f"document.querySelector({selector!r}).getBoundingClientRect().toJSON()")
    x, y = box["x"] + HANDLES[selector] * box["width"], box["y"] + box["height"] / 2

    def send(kind, distance):
        page.call("Input.dispatchMouseEvent", type=kind, x=x + distance, y=y + distance,
                  button=button, clickCount=1)
        page.call("Runtime.evaluate", awaitPromise=True,
                  expression="new Promise(done => requestAnimationFrame(() => setTimeout(done)))")

    send("mousePressed", 0)
    send("mouseMoved", 15)
    send("mouseMoved", 30)
    shown = page.run(SHOWN)
    send("mouseReleased", 30)
    return shown


def main():
    with open_page() as page:
        at_first = page.run(SHOWN)
        for selector in HANDLES:
            assert drag(page, selector, "right") == at_first, f"{selector} followed the right button"
            assert page.run(SHOWN) == at_first and not can_undo(page), f"{selector} was changed"

            # The left button shows that the drag was aimed at the handle.
            assert drag(page, selector, "left") != at_first and can_undo(page), f"{selector} was missed"
            page.run("document.querySelector('[aria-label=Undo]').click()")
            wait_until(lambda: page.run(SHOWN) == at_first and not can_undo(page), "Undo")


main()
