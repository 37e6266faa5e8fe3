#!/usr/bin/env python3
"""A tab follows another's saves through a long day, and doesn't replay it from 9:00 for each."""
import sys

sys.dont_write_bytecode = True
from chromium import Tab, open_browser

SAVE_EACH = """(moments => {
    const began = performance.now()
    for (const times of moments) {
        localStorage.day = JSON.stringify({
            plan: {crowd: 'festival', number: 82}, speed: 'fastest', control: 'console',
            history: [{move: {tick: 'console'}, times}],
        })
        dispatchEvent(new StorageEvent('storage', {key: 'day'}))
    }
    return performance.now() - began
})"""


def time_to_follow(tab, ticks):
    """Saves festival day 82 at each tick, as another tab would, and times the quickest 50 saves."""
    return min(tab.run(f"{SAVE_EACH}({list(ticks[at:at + 50])})") for at in range(0, len(ticks), 50))


with open_browser() as browser:
    tab = Tab(browser, "/?crowd=quiet&day=3")
    onward = time_to_follow(tab, range(2200, 2450))

    # A day that has gone back a tick has to be replayed, so this is the cost without the shortcut.
    afresh = time_to_follow(tab, range(2448, 2198, -1))

    tab.settle()
    assert tab.text(".keeping span") == "A different day is kept. Playing here will replace it."
    print(f"50 saves took {onward:.0f} ms to follow, and {afresh:.0f} ms to replay")
    assert onward * 4 < afresh, "following a save is about as slow as replaying the day"
