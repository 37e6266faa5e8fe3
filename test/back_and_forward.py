#!/usr/bin/env python3
"""Back and Forward, whether Chromium loads the page afresh or brings back the one that it had."""
import random
import sys
import time

sys.dont_write_bytecode = True
from chromium import Tab, open_browser, serve_site, wait_until

BUSY, QUIET = "/?crowd=busy&day=8", "/?crowd=quiet&day=3"
KEPT_AT_10_20 = "Busy Saturday, day 8 | Your day was kept. | 10:20 | Resume | Otto"


def expect_heading(tab, expected):
    shown = tab.text(".top-bar hgroup p, .keeping span, .clock, .play, .away strong")
    assert shown == expected, f"it shows {shown!r}, and not {expected!r}"


def run_to_9_01(tab):
    tab.click("Start")
    wait_until(lambda: tab.text(".clock") != "9:00", "the clock to move")


def play_the_10_20_day(tab):
    tab.click("Ask me", "16×", tab.text(".play"))
    while True:
        wait_until(lambda: tab.text(".asking"), "a question")
        if tab.text(".clock") == "10:20":
            break
        tab.click("Empty now")
    tab.click("Pause", "Come back, Otto", "Book for 11:00")


def back_to_a_running_day_leaves_the_kept_one(browser, arrival):
    tab = Tab(browser, QUIET)
    run_to_9_01(tab)
    tab.visit(BUSY)
    play_the_10_20_day(tab)
    assert tab.go(-1) == arrival
    time.sleep(5)
    expect_heading(tab, "Quiet Tuesday, day 3 | 9:00 | Start")
    assert tab.go(1) == arrival
    expect_heading(tab, KEPT_AT_10_20)


def back_to_the_kept_day_shows_its_latest_moment(browser, arrival):
    tab = Tab(browser, BUSY)
    run_to_9_01(tab)
    tab.click("Pause")
    tab.visit("/")
    play_the_10_20_day(tab)
    assert tab.go(-1) == arrival
    expect_heading(tab, KEPT_AT_10_20)


def screen(tab):
    chosen = tab.text("[aria-pressed=true], [aria-sort$=scending]")
    return tab.address(), chosen, tab.run("document.body.innerText")


def do_something(tab, draw):
    """Leaves the page with other moves, settings or sorting, or with its clock or a dialog going."""
    buttons = ".play, .undo, .segmented button, .top-bar .ghost, .book, .report button, th button"
    for _ in range(draw.randrange(4)):
        if tab.text("dialog"):
            tab.click_any("dialog .primary", draw.random())
        else:
            tab.click_any(buttons, draw.random())
    if draw.random() < 0.5 and not tab.text("dialog"):
        tab.click_any(".play", 0)
        time.sleep(0.4)


def any_step_through_the_history_shows_what_a_fresh_load_does(browser, seed):
    draw, arrivals = random.Random(seed), set()
    tab = Tab(browser, BUSY)
    for step in range(30):
        do_something(tab, draw)
        steps = draw.choice([-2, -1, -1, 1, 1])
        if not tab.entry(steps) or draw.random() < 0.2:
            fragment = f"{tab.address().partition('#')[0]}#{step}"
            tab.visit(draw.choice([BUSY, QUIET, "/", fragment]))
            continue

        arrivals.add(tab.go(steps))
        kept = tab.run("localStorage.day")
        time.sleep(0.4)
        fresh = Tab(browser, tab.address())
        shown, expected = screen(tab), screen(fresh)
        assert shown == expected, f"at step {step} it shows\n{shown}\nand not\n{expected}"
        assert tab.run("localStorage.day") == kept, f"step {step} changed the kept day"
        fresh.close()
    assert {"restored", "same"} <= arrivals, f"the pages only came as {arrivals}"


serve_site()
for case in [back_to_a_running_day_leaves_the_kept_one, back_to_the_kept_day_shows_its_latest_moment]:
    for arrival in ["loaded", "restored"]:
        print(case.__name__, arrival, flush=True)
        with open_browser(keeps_pages=arrival == "restored") as browser:
            case(browser, arrival)

for seed in [1, 2]:
    print("a walk with seed", seed, flush=True)
    with open_browser() as browser:
        any_step_through_the_history_shows_what_a_fresh_load_does(browser, seed)
