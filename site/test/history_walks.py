#!/usr/bin/env python3
"""Drawn walks through the browser's history, with each step checked against a fresh load."""
import random
import sys
import time

sys.dont_write_bytecode = True
from chromium import Tab, open_browser

BUSY, QUIET = "/?crowd=busy&day=8", "/?crowd=quiet&day=3"


def screen(tab):
    chosen = tab.text("[aria-pressed=true], [aria-sort$=scending]")
    return tab.address(), chosen, tab.run("document.body.innerText")


def do_something(tab, draw):
    """Leaves the page with other moves, settings or sorting, or with its clock or a dialog going."""
    buttons = ".play, .undo, .segmented button, .top-bar .ghost, .book, .report button, th button"
    for _ in range(draw.randrange(4)):
        if tab.text("dialog"):
            tab.click_any("dialog .primary", draw.random())
        else:
            tab.click_any(buttons, draw.random())
    if draw.random() < 0.5 and not tab.text("dialog"):
        tab.click_any(".play", 0)
        time.sleep(0.4)


def any_step_through_the_history_shows_what_a_fresh_load_does(browser, seed):
    draw, arrivals = random.Random(seed), set()
    tab = Tab(browser, BUSY)
    for step in range(30):
        do_something(tab, draw)
        steps = draw.choice([-2, -1, -1, 1, 1])
        if not tab.entry(steps) or draw.random() < 0.2:
            fragment = f"{tab.address().partition('#')[0]}#{step}"
            tab.visit(draw.choice([BUSY, QUIET, "/", fragment]))
            continue

        arrivals.add(tab.go(steps))
        kept = tab.run("localStorage.day")
        time.sleep(0.4)
        fresh = Tab(browser, tab.address())
        shown, expected = screen(tab), screen(fresh)
        assert shown == expected, f"at step {step} it shows\n{shown}\nand not\n{expected}"
        assert tab.run("localStorage.day") == kept, f"step {step} changed the kept day"
        fresh.close()
    assert {"restored", "same"} <= arrivals, f"the pages only came as {arrivals}"


for seed in [1, 2]:
    print("a walk with seed", seed, flush=True)
    with open_browser() as browser:
        any_step_through_the_history_shows_what_a_fresh_load_does(browser, seed)
