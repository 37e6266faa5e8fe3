# Reviews

Both bugs below have since been fixed. Of the questions, the owner has answered all but two: whether
Come back should warn that a booking ends Undo, and the charts in high contrast.

## 2027-01-09, second review, of commit 8270384

I found one more bug, which can lose a played day. The code hasn't changed since the review below,
so its bug and its three questions are still open.

### Bug: the browser's Back button brings up an old day, which then replaces the kept one

**Input.** All in one tab of Chromium, on the built page:

1. Open `?crowd=quiet&day=3` and press **Start**. With the clock running, go to `?crowd=busy&day=8`.
2. Play that to the 10:20 question with **Ask me**, press **Pause**, and book Otto for 11:00.
3. Press the browser's Back button once, and touch nothing on the page.
4. Open `?crowd=busy&day=8` again.

**Right answer.** Busy day 8 at 10:20, with Otto away. README.md says that an address that names
another day "opens it at 9:00", and that "the kept day stays until you play the new one".

**What it did.** Back showed quiet day 3 with its clock already running, and that became the kept
day within a second. Busy day 8 then opened at 9:00, with no decisions, no booking and no notice.
Forward, in place of step 4, still showed 10:20, but a reload there gave 9:00 too.

Two more ways to see it. README.md says that the kept day's address "brings it back as you left it,
with the clock stopped, and says so", and neither does:

- **With the clock paused, and just one day.** Pause busy day 8 at 9:01. Open the page with no day in
  the address, play on to 10:20, and book Otto. Back shows 9:01 at the kept day's own address, with
  no notice. Press **Resume**, and the 10:20 day is gone, though a booking can't be dropped.
- **With any other page.** Press **Start**, go to another page, and press Back. The clock is running,
  and nothing says that the day was kept.

### For the owner to decide

1. **A question can go away unanswered, and the clock then starts by itself.** On busy day 8 with
   **Ask me**, the 9:08 question says "The clock is stopped until you answer". Without pausing, book
   Nell. The bar falls from 2.8 to 1.1, the advice becomes "Keep squeezing", and the clock runs on to
   a new question at 9:12. Undo can't go back, because of the booking. Should the clock stay stopped?
2. **Just looking at a forgotten tab can replace your day.** This adds to question 2 below. Start
   quiet day 3, leave it running, and play busy day 8 to 10:20 in a new tab. Switch to the first tab
   for a second, and press nothing. Its clock goes on, so it's now the kept day. Should a tab pause
   when it's hidden?
3. **High contrast hides parts of the charts.** With forced colors on a light theme, the flow chart's
   measured dots are cream on white, and the timeline's legend loses all five of its colors.

### What I tried, and found right

- **Days kept by older versions,** from before bookings and from before Undo. One of each came back
  with the same report and receipts, and its Skip to closing could be undone.
- **Days 1,001 to 9,999 of each crowd, left to the console,** with its headline at every tick. None
  panicked, each closed by 15:52, and everyone who gave up was marked as likely to.
- **The names in Come back,** on 3,000 days of random play. For each of 284,784 times offered, I made
  that booking in a copy, and just the growers named became likely to give up. On each of those
  days, the closing chart had room to label you, the console and the best timer.
- **Screens that the last review left:** 320 pixels wide, a phone on its side, tablets and dark mode.
  On a phone with its processor slowed six times, a festival day took 48 s at 16×, and under 2 s to
  reload.
- **Odd input:** 14 ways to write a day's number, keys with Ctrl, Alt, Meta or Caps Lock, and drags
  that change nothing, which leave nothing to undo. I tried no browser but Chromium.

## 2027-01-09, of commit 6e2e794

I found one bug, which is in what the console says. No juice is lost by it.

### Bug: the console promises extra time past the 20-minute limit

**Input.** Open `?crowd=quiet&day=64`, leave the press to the **Console**, and pause at 9:35. It says
"About 10 min to go" of Nell's load, which has had 10 minutes. Press **2 min longer** once, and resume.

**Right answer.** The console shouldn't promise time past the advice, since the advice itself comes
at the limit. README.md, as reviewed, says that its words never "offer time past the 20 minutes".

**What it did.** It said "On your word, this load has 2 min to run past the advice", which makes 22
minutes. It emptied the load at 9:45, after 20, and the score showed 0 min past the advice.

Any load shows it, given enough presses before the advice. On busy day 8 at 9:05, eight presses give
"About 3 min 30 s to go" and "16 min to run past the advice". Ximena's load gets 14 min 20 s past it.

### For the owner to decide

These work as README.md says, but each can cost you something with no warning.

1. **A booking ends Undo for everything before it.** On busy day 8, press **Empty now** after
   Ximena's first ten seconds, and then book Nell. Undo is disabled, and Ximena keeps 5.2 L in place
   of 56.6 L. The ticket doesn't mention bookings. Should the Come back dialog warn of this?
2. **A forgotten tab can replace your day.** Open busy day 8 in two tabs. In one, play to 10:20 and
   book Otto. In the other, press **Start** and **Pause**. The first tab shows no notice, and on a
   reload it says "Your day was kept" at 9:00, without the booking. Should it say that it's no
   longer the kept one?
3. **New day doesn't always warn that it drops a day.** There's no warning at 9:00, even with two
   bookings made, or at another day's address while a half-played day is kept. **Next day** never
   asks, and on a phone it can appear just where **Finish the day** was. A quick double tap did no
   harm, but a second tap 0.6 s later dropped the day, and its Undo with it. Should these ask first?

### What I tried, and found right

- **The built page in Chromium,** 360 to 1,920 pixels wide, by mouse, touch and keys: double presses,
  a held Enter, keys behind each dialog, Undo in the middle of a move, dragging while the line
  changes, Undo's tooltip, and sorting the receipts.
- **Random play on that page,** with 42 presses of Undo and 33 reloads. Each showed the day that it
  should. I also tried odd addresses, damaged and very long kept days, and full or blocked storage.
- **The rules alone, on 1,500 days of random play,** with 2,723 bookings and 6,184 undos. Each undo
  matched a copy from before the decision, each receipt added up and was bagged at 72 °C or more,
  every grower was accounted for, and each day came back from its kept text. Nothing panicked.
- **Days 1 to 1,000 of each crowd, left to the console.** README.md's figures for those days are
  right, the best timer always has a label, and everyone who gave up was marked as likely to.
