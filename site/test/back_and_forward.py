#!/usr/bin/env python3
"""Back and Forward, when Chromium brings back the page that it had. address.tests has fresh loads."""
import sys
import time

sys.dont_write_bytecode = True
from chromium import Tab, open_browser, wait_until

BUSY, QUIET = "/?crowd=busy&day=8", "/?crowd=quiet&day=3"
DIFFERENT = "A different day is kept. Playing here will replace it."
KEPT_AT_10_20 = "Busy Saturday, day 8 | Your day was kept. | 10:20 | Resume | Otto"


def expect_heading(tab, expected):
    shown = tab.text(".top-bar hgroup p, .keeping span, .clock, .play, .away strong")
    assert shown == expected, f"it shows {shown!r}, and not {expected!r}"


def run_to_9_01(tab):
    tab.click("Start")
    wait_until(lambda: tab.text(".clock") != "9:00", "the clock to move")


def play_the_10_20_day(tab):
    tab.click("Ask me", "16×", tab.text(".play"))
    while True:
        wait_until(lambda: tab.text(".asking"), "a question")
        if tab.text(".clock") == "10:20":
            break
        tab.click("Empty now")
    tab.click("Pause", "Come back, Otto", "Book for 11:00")


def back_to_a_running_day_leaves_the_kept_one(browser):
    tab = Tab(browser, QUIET)
    run_to_9_01(tab)
    tab.visit(BUSY)
    play_the_10_20_day(tab)
    assert tab.go(-1) == "restored"
    time.sleep(5)
    expect_heading(tab, f"Quiet Tuesday, day 3 | {DIFFERENT} | 9:00 | Start")
    assert tab.go(1) == "restored"
    expect_heading(tab, KEPT_AT_10_20)


def back_to_the_kept_day_shows_its_latest_moment(browser):
    tab = Tab(browser, BUSY)
    run_to_9_01(tab)
    tab.click("Pause")
    tab.visit("/")
    play_the_10_20_day(tab)
    assert tab.go(-1) == "restored"
    expect_heading(tab, KEPT_AT_10_20)


for case in [back_to_a_running_day_leaves_the_kept_one, back_to_the_kept_day_shows_its_latest_moment]:
    print(case.__name__, flush=True)
    with open_browser() as browser:
        case(browser)
